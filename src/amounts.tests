import ./helpers { food_size, fraction, grams }

test "an amount is scaled to a portion with no digit lost" {
  (per, portion) = each(("300 g", "0.1 kg"), ("1 l", "1000/3 mL"))
  scaled = grams("2.5").in_portion(food_size(per), food_size(portion))
  expect scaled.quantity.compare(fraction("5/6")) == 0 and scaled.unit == "g"
}

test "a weight is never taken for a volume, or the reverse" {
  (weight, volume) = (food_size("100 g"), food_size("100 ml"))
  expect grams("0").in_portion(weight, volume) fails MixedSizes { per: :weight, portion: :volume }
  expect grams("1").in_portion(volume, weight) fails MixedSizes { per: :volume, portion: :weight }
}

test "a limit is <, any ordinary spaces and a number above 0" {
  number = each("0.25", ".25", "1/4")
  expect Amount.read("<{each("", " ", "   ")}{number}", "g")
    == Amount { ..grams(number), is_limit: true }
  expect Amount.read(number, "g") == grams(number)
}

test "nothing else is a limit" {
  text = each(
    "<0",
    "<0.00",
    "<0/3",
    "<",
    "< ",
    "<=1",
    ">1",
    "ND",
    "trace",
    "<<1",
    "<-1",
    "<1/0",
    "1<",
    "1/<4",
    "<\t1",
    "<\u{a0}1",
    "<1 g",
    "\u{ff1c}1",
  )
  expect Amount.read(text, "g") is none
}
