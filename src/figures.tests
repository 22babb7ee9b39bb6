import ./helpers { numeral }

fn printed(number: Str, zeros: Zeros) -> Text { Figure.number(numeral(number), zeros).text(" g") }

test printed {
  "2.50", :kept     => "2.50 g"
  "2.50", :trimmed  => "2.5 g"
  "0.05", :trimmed  => "0.05 g"
  "0.0", :trimmed   => "0 g"
  "100.0", :trimmed => "100 g"
  "100", :trimmed   => "100 g"
  "0", :trimmed     => "0 g"
}

test "wording gets no suffix" {
  expect Figure.wording(Wording { text: "less than 1 g" }).text(" g") == "less than 1 g"
}
