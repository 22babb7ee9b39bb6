// Writes CSV, and keeps a record of its rows for claims.
import csv
import ./sheet_layout { bytes_of, table_of }

pub type SheetWriter { writer: csv.Writer, written: ProofOnly<List<List<Text>>> = proof_only([]) }
  claim @writer.separator_byte() == ',' and not @writer.escapes_formulas()
  claim csv.has_valid_row_sizes(@written)
  claim csv.is_written_table(@writer.pending_text(), @written, ',', false)

pub spec fn SheetWriter.rows(self) -> List<List<List<u8>>> {
  @written.map(cells => bytes_of(cells))
}

pub fn SheetWriter.new() -> SheetWriter {
  claim result.rows().size == 0

  SheetWriter { writer: csv.Writer.for_programs(',', line_ending: :lf) }
}

pub fn SheetWriter.add(edit self, cells: [Text]) {
  proved require cells.size > 0
  claim @rows() == (old self).rows() + [bytes_of(cells)]

  spec before = @writer
  spec table = @written + [cells]
  @writer.write_row(cells)
  proof csv.written_table_grows(
    @writer.pending_text(),
    before.pending_text(),
    table,
    @written.size,
    @writer,
  )
  @written = proof_only(table)
}

pub fn SheetWriter.into_text(take self) -> Text {
  // Whatever is in a cell, it reads back unchanged and in its own place.
  claim table_of(result) == (old self).rows()

  proof csv.written_table_reads_back(@writer.pending_text(), @written, ',', false)
  var writer = take @writer
  writer.take_text()
}
