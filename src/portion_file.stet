// Reads a CSV file of portions.
import ./faults { Fault }
import ./portion_rules { are_portions_of, are_right }
import ./portions { Portion, Portions }
import ./sheet_reader { SheetReader }
import ./sizes { FoodSize, WrittenSize, size_of_unit }
import ./sheet_kinds

// Returns a portion for every row of `file`, or fails with Refused.
pub fn read(file: Str) -> Portions {
  claim succeeds == portion_rules.is_valid(file)
  claim if succeeds { portion_rules.is_read_as(file, result.list) }

  var portions = Portions.new()
  var reader = SheetReader.of(file, :portions)
  while reader.next() is some(entry) {
    invariant reader.reads(file, :portions)
    invariant if reader.is_refused() {
      not portion_rules.is_valid(file)
    } else {
      are_right(reader.done) and are_portions_of(reader.done, portions.list)
    }

    {
      written = WrittenSize.read(entry.size()) else fail Fault.invalid_size(entry.size())
      if reader.is_refused() {
        check_measure(reader, entry, written.measure)
      } else {
        portions.add(portion_for(entry, written, portions))
      }
    } catch fault {
      reader.refuse(entry, fault)
    }
  }

  reader.finish()
  portions
}

fn portion_for(entry: sheet_kinds.Entry, written: WrittenSize, earlier: Portions) -> Portion
    fails Fault {
  size = earlier.size_of(entry.food(), written) else fail :unknown_measure(written.measure)

  // Otherwise the digits would pile up where each portion is measured in the one before it.
  simplest = FoodSize { ..size, quantity: size.quantity.simplified() }
  Portion { food: entry.food(), name: entry.name(), size: simplest }
}

// Once a row is wrong, sizes can't be worked out. But that row still names its portion, so that the
// rows measured in it aren't listed too.
fn check_measure(reader: SheetReader, entry: sheet_kinds.Entry, measure: Str) fails Fault {
  if size_of_unit(measure) is none and not reader.has_earlier(entry, measure) {
    fail :unknown_measure(measure)
  }
}
