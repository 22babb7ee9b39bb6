// The versions of a user's tables. Each one is complete, and borrows no rule from another.
import ./amounts { Amount }
import ./declarations { Declaration }
import ./nutrients { MissingRule, Nutrient }

pub type Tables { internal versions: Map<Text, Version> = Map() }

pub type Version { internal nutrients: Map<Text, Nutrient> = Map() }

pub data UnknownVersion { name: Text, known: List<Text> }

pub UnknownVersion is Shown {
  fn text(self) -> Text { "there's no version \"{@name}\", only: {@known.join(", ")}" }
}

pub fn Tables.version(self, name: Str) -> read Version fails UnknownVersion {
  claim succeeds == @versions.has(name)
  claim if succeeds { identical(result, @versions[name]) }

  @versions.get(name) else fail UnknownVersion { name, known: @versions.keys() }
}

// Returns the values to print for an exact amount of a nutrient, or the ones that all amounts below
// a limit share. Fails with a MissingRule if there are none.
pub fn Version.declare(self, nutrient: Str, amount: Amount) -> Declaration fails MissingRule {
  claim succeeds == (@nutrients.has(nutrient) and @nutrients[nutrient].can_declare(amount))
  claim if succeeds { @nutrients[nutrient].gives(amount, result) }

  rules = @nutrients.get(nutrient) else fail MissingRule.for_nutrient
  rules.declare(amount)
}
