// What's wrong with a sheet.
import printf
import ./sizes { size_advice }

pub data Problem { line: Int, message: Text }

pub Problem is Shown {
  fn text(self) -> Text { "line {@line}: {@message}" }
}

// Every row that's wrong, in order. A wrong header, a quote that isn't valid CSV or a lone CR is
// the last one, since the rows after it can't be read.
pub data Refused { problems: List<Problem> }

pub Refused is Shown {
  // A message may quote a cell that has a line break in it.
  fn text(self) -> Text {
    @problems.map(problem => printf.replace_control_chars("{problem}")).join("\n")
  }
}

// What can be wrong with an amount's row, besides a slip or a missing rule.
pub type BadEntry =
  | repeated
  | not_a_number(Text)
  | no_portion(food: Text)
  | not_a_size(Text)
  | in_portion(name: Text, reason: Text)

pub BadEntry is Shown {
  fn text(self) -> Text {
    match self {
      :repeated => "this food already has an amount for it"
      :not_a_number(text) => "expected an amount such as 2.5, 10/3 or <0.1, but found \"{text}\""
      :no_portion(food) => "the food \"{food}\" has no portion"
      :not_a_size(text) =>
        "expected per to be a size of this food, such as 100 g or 1 serving, but found \"{text}\""
          + size_advice(text)
      :in_portion(name, reason) => "{reason} (portion \"{name}\")"
    }
  }
}
