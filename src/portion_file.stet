// Reads a CSV file of portions.
import ./faults { Fault }
import ./portion_rules { are_portions_of, are_right, is_right_after }
import ./portions { Portion, Portions }
import ./sheet_kinds { Entry }
import ./sheet_layout { Row, has_right_names, lists }
import ./sheet_reader { SheetReader }
import ./sizes { FoodSize, WrittenSize, size_of_unit }

// Returns a portion for every row of `file`, or fails with Refused.
pub fn read(file: Str) -> Portions {
  claim succeeds == portion_rules.is_valid(file)
  claim if succeeds { portion_rules.is_read_as(file, result.list) }

  var portions = Portions.new()
  var reader = SheetReader.of(file, :portions)
  while reader.next() is some(entry) {
    invariant reader.reads(file, :portions)
    invariant if reader.is_refused() {
      not portion_rules.is_valid(file)
    } else {
      are_right(reader.done) and are_portions_of(reader.done, portions.list)
    }

    {
      if reader.is_refused() {
        check_size(reader, entry)
      } else {
        spec earlier = reader.done[..reader.done.size - 1]
        prove are_portions_of(earlier, portions.list)
        add_portion(edit portions, entry, proof_only(earlier))
        prove are_right(reader.done)
      }
    } catch fault {
      reader.refuse(entry, fault)
    }
  }

  reader.finish()
  portions
}

// `earlier` are the rows above the entry, which `portions` were read from.
fn add_portion(edit portions: Portions, entry: Entry, earlier: ProofOnly<List<Row>>) fails Fault {
  spec row = entry.row()

  proved require entry.kind == :portions and are_portions_of(earlier, portions.list)
  proved require has_right_names(row, :portions) and not lists(earlier, row.food(), row.name())
  claim succeeds == is_right_after(earlier, row)
  claim if succeeds { are_portions_of(earlier + [row], portions.list) }

  written = written_size(entry)
  size = portions.size_of(entry.food(), written) else fail :unknown_measure(written.measure)

  // Otherwise the digits would pile up where each portion is measured in the one before it.
  simplest = FoodSize { ..size, quantity: size.quantity.simplified() }
  portions.add(Portion { food: entry.food(), name: entry.name(), size: simplest })
}

// Once a row is wrong, sizes can't be worked out. But that row still names its portion, so that the
// rows measured in it aren't listed too.
fn check_size(reader: SheetReader, entry: Entry) fails Fault {
  proved require entry.kind == :portions

  measure = written_size(entry).measure
  if size_of_unit(measure) is none and not reader.has_earlier(entry, measure) {
    fail :unknown_measure(measure)
  }
}

fn written_size(entry: Entry) -> WrittenSize fails Fault {
  proved require entry.kind == :portions

  WrittenSize.read(entry.size()) else fail :invalid_size(entry.size())
}
