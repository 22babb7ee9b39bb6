// Reads a CSV file of portions.
import ./entries { Entries }
import ./faults { Fault, entry_message, layout_message }
import ./portion_rules { are_portions_of, are_right }
import ./portions { Portion, Portions }
import ./problems { Problem, Refused }
import ./row_checks { check_names }
import ./sheet_layout { Row, is_well_formed, lists, rows_of }
import ./sizes { FoodSize, WrittenSize, size_of_unit }

// Returns a portion for every row of `file`, or fails with Refused.
pub fn read(file: Str) -> Portions {
  claim succeeds == portion_rules.is_valid(file)
  claim if succeeds { portion_rules.is_read_as(file, result.list) }

  var portions = Portions.new()
  var problems = List<Problem>(), seen = Set<(Text, Text)>()

  {
    var unread = Entries.of(file, :portions)
    spec var done: List<Row> = []
    spec var has_no_slips = true
    while unread.next() is some(found) {
      invariant (has_no_slips and unread.is_rest_well_formed()) == is_well_formed(file, :portions)
      invariant if has_no_slips { done + unread.remaining() == rows_of(file, :portions) }

      invariant every key: (Text, Text) { seen.has(key) == lists(done, key.0, key.1) }
      invariant problems.is_empty() == (has_no_slips and are_right(done))
      invariant if problems.is_empty() { are_portions_of(done, portions.list) }

      if not found.faults.is_empty() {
        spec has_no_slips = false
        problems.push(Problem { line: found.line, message: layout_message(found.faults) })
      }

      entry = found.entry else continue
      (food, name, size_text) = (entry.food(), entry.name(), entry.size())
      if found.faults.is_empty() {
        {
          check_names(entry, is_repeat: seen.has((food, name)))
          check_size(food, size_text, seen)
        } catch fault {
          problems.push(Problem { line: found.line, message: entry_message(entry, fault) })
        }
      }

      // A wrong row still names its portion, so that the rows measured in it aren't listed too.
      seen.add((food, name))
      spec done += [entry.row()]
      if problems.is_empty() {
        size = portions.read_size(food, size_text) else panic("every row so far is right")

        // Otherwise the digits would pile up where each portion is measured in the one before it.
        simplest = FoodSize { ..size, quantity: size.quantity.simplified() }
        portions.add(Portion { food, name, size: simplest })
      }
    }
  } catch problem {
    problems.push(problem)
  }

  prove problems.is_empty() == portion_rules.is_valid(file)
  if not problems.is_empty() { fail Refused { problems } }
  portions
}

// `earlier` has the food and the portion of each row above this one.
fn check_size(food: Str, size: Str, earlier: Set<(Text, Text)>) fails Fault {
  written = WrittenSize.read(size) else fail :invalid_size(size)
  if size_of_unit(written.measure) is none and not earlier.has((food, written.measure)) {
    fail :unknown_measure(written.measure)
  }
}
