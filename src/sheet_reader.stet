// Walks through a sheet of any kind, and lists its wrong rows. The caller only gets the entries
// that pass row_checks.stet, and may refuse those for reasons of its own.
import ./entries { Entries }
import ./faults { Fault, entry_message, layout_message }
import ./problems { Problem, Refused }
import ./row_checks { check_names }
import ./sheet_kinds { Entry, SheetKind }
import ./sheet_layout { Row, are_named_rightly, is_well_formed, lists, passes_checks, rows_of }

// `seen` has the food and the name of each row so far, even a wrong one, if its cells lined up.
pub type SheetReader {
  entries: Entries,
  seen: Set<(Text, Text)> = Set(),
  problems: List<Problem> = [],
  pub readonly sheet: ProofOnly<List<u8>>,
  pub readonly done: ProofOnly<List<Row>> = proof_only([]),
}
  // Until a row is wrong, none is skipped or read twice.
  claim if not @is_refused() {
    @done + @entries.remaining() == rows_of(@sheet, @kind())
      and @entries.is_rest_well_formed() == is_well_formed(@sheet, @kind())
      and are_named_rightly(@done, @kind())
      and every key: (Text, Text) { @seen.has(key) == lists(@done, key.0, key.1) }
  }

pub spec fn SheetReader.kind(self) -> SheetKind { @entries.kind }

pub spec fn SheetReader.reads(self, sheet: [u8], kind: SheetKind) -> Bool {
  @sheet == sheet and @kind() == kind
}

pub fn SheetReader.of(sheet: Str, kind: SheetKind) -> SheetReader fails Refused {
  claim if succeeds {
    result.reads(sheet, kind) and not result.is_refused() and result.done.size == 0
  } else {
    not is_well_formed(sheet, kind)
  }

  entries = Entries.of(sheet, kind) catch problem { fail Refused { problems: [problem] } }
  SheetReader { entries, sheet: proof_only(sheet.bytes) }
}

// Whether any row so far is wrong.
pub fn SheetReader.is_refused(self) -> Bool { not @problems.is_empty() }

// Returns the next entry that passes the checks, and lists the wrong rows before it. Returns none
// at the end of the sheet, or if the rest can't be read.
pub fn SheetReader.next(edit self) -> Entry? {
  claim @reads(old @sheet, (old self).kind())
  claim if result is some(entry) { entry.kind == @kind() }
  claim if (old self).is_refused() {
    @is_refused()
  } else if @is_refused() {
    not passes_checks(@sheet, @kind())
  } else if result is some(entry) {
    @done == old @done + [entry.row()]
  } else {
    @done == old @done and @done == rows_of(@sheet, @kind()) and passes_checks(@sheet, @kind())
  }

  loop {
    invariant @reads(old @sheet, (old self).kind())
    invariant if @is_refused() {
      (old self).is_refused() or not passes_checks(@sheet, @kind())
    } else {
      identical(self, old self)
    }

    next = @entries.next() catch problem {
      @problems.push(problem)
      return none
    }

    found = try take next
    if not found.faults.is_empty() {
      @problems.push(Problem { line: found.line, message: layout_message(found.faults) })
    }

    // A row with a wrong layout is listed just once, but a later row can still repeat it.
    entry = take found.entry else continue
    is_new = @seen.add((entry.food(), entry.name()))
    if not found.faults.is_empty() { continue }
    check_names(entry, is_repeat: not is_new) catch fault {
      @problems.push(Problem { line: entry.line, message: entry_message(entry, fault) })
      continue
    }

    @done = proof_only(@done + [entry.row()])
    return entry
  }
}

// Whether a row above `latest`, which `next` has just returned, has its food and this name.
pub fn SheetReader.has_earlier(self, latest: Entry, name: Str) -> Bool {
  name != latest.name() and @seen.has((latest.food(), name))
}

// Lists `latest`, which `next` has just returned, as wrong.
pub fn SheetReader.refuse(edit self, latest: Entry, fault: Fault) {
  claim @reads(old @sheet, (old self).kind()) and @is_refused()

  @problems.push(Problem { line: latest.line, message: entry_message(latest, fault) })
}

// Fails with every row that was wrong.
pub fn SheetReader.finish(take self) fails Refused {
  claim fails == (old self).is_refused()

  if @is_refused() { fail Refused { problems: take @problems } }
}
