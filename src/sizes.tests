import ./helpers { is_size }

test "a size is read exactly, in grams or milliliters" {
  weight = each("40 g", "40   g", "0.04 kg", ".04 kg", "1/25 kg", "4/0.1 g")
  volume = each("1000/3 ml", "1000/3 mL", "1/3 l", "1/3 L")
  expect is_size(FoodSize.read(weight), "40", :weight)
  expect is_size(FoodSize.read(volume), "1000/3", :volume)
}

test "a size needs a number above 0" {
  expect FoodSize.read("{each("", "0", "0.00", "0/3", "1/0", "-1", "1,5", "1e3", "1 1/2", "<1")} g")
    is none
}

test "a size needs a space, and then a unit in its own case" {
  text = each("", "g", "40", "40 ", "40g", "40\tg", "40\u{a0}g", "40 G", "40 ML", "40 mg", "40 g g")
  expect FoodSize.read(text) is none
}
