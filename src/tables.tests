import ./amounts { Amount }
import ./helpers { fraction, nearest, tier, scale_of }

fn rounded_to(step: Str) -> Nutrient {
  Nutrient { unit: "g", amounts: scale_of([tier("0", "100", nearest(step))]), daily_value: none }
}

fn declared(version: Str, nutrient: Str) -> Text {
  older = Version { nutrients: Map.of_pairs([("fat", rounded_to("1")), ("salt", rounded_to("1"))]) }
  newer = Version { nutrients: Map.of_pairs([("fat", rounded_to("0.5"))]) }
  tables = Tables { versions: Map.of_pairs([("2010", older), ("2020", newer)]) }
  amount = Amount { quantity: fraction("2.4"), unit: "g" }
  tables.version(version).declare(nutrient, amount).amount_text()
}

test "each version has its own rules" {
  expect declared("2010", "fat") == "2 g"
  expect declared("2020", "fat") == "2.5 g"
}

test "a nutrient isn't taken from another version" {
  expect declared("2010", "salt") == "2 g"
  expect declared("2020", "salt") fails MissingRule.for_nutrient
}

test "a nutrient has to be named exactly" {
  expect declared("2010", each("Fat", "fa", "fats", " fat", "")) fails MissingRule.for_nutrient
}

test "a version has to be named exactly" {
  expect declared(each("2015", "202", "2020 ", ""), "fat") fails UnknownVersion { .. }
}
