// What's wrong with a sheet.
import printf

pub data Problem { line: Int, message: Text }

pub Problem is Shown {
  fn text(self) -> Text { "line {@line}: {@message}" }
}

// Every row that's wrong, in order. A wrong header, a quote that isn't valid CSV or a lone CR is
// the last one, since the rows after it can't be read.
pub data Refused { problems: List<Problem> }

pub Refused is Shown {
  // A message may quote a cell that has a line break in it.
  fn text(self) -> Text {
    @problems.map(problem => printf.replace_control_chars("{problem}")).join("\n")
  }
}
