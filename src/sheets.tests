import csv
import ./helpers { joined_message, problems, split_message }
import ./table_file

const sample: Str = embed "../examples/tables.txt"
const header = "food,nutrient,amount,unit\n"
const output_header = "food,nutrient,declared,percent\n"

fn declared(sheet: Str) -> Text { declare(table_file.read(sample).version("2020"), sheet) }

test "each row gets its values, in the same order" {
  expect declared("{header}bar,sugars,10/3,g\n\"soup, hot\",fat,7.5,g\nbar,fat,0.49,g")
    == "{output_header}bar,sugars,3.4 g,\n\"soup, hot\",fat,8 g,10%\nbar,fat,0 g,1%\n"
  expect declared(header) == output_header
}

test "a sheet may be laid out as a spreadsheet saves it" {
  expect declared("\u{feff}Unit, Amount,Note,Nutrient,Food\r\n,,,,\r\n\r\ng, 7.5 ,new,fat,bar\r\n")
    == "{output_header}bar,fat,8 g,10%\n"
}

test "a blank row is ignored above the header too, and whatever its length" {
  blank = each(",,,\n", " \n", ",\n", ",,,,,\n")
  row = "bar,fat,7.5,g\n"
  expect declared(each("{blank}{header}{row}", "{header}{blank}{row}", "{header}{row}{blank}"))
    == "{output_header}bar,fat,8 g,10%\n"
}

test "blank headings aren't repeats of each other" {
  expect declared("food, nutrient, amount, unit, , \nbar, fat, 7.5, g, , \n")
    == "{output_header}bar,fat,8 g,10%\n"
}

test "every wrong row is reported" {
  rows = ["a,fat,1,g", "a,salt,1,g", "a,fiber,1,IU", "a,fat,1,g", "b,fat,-1,g", "c,fat,,g"]
  expect problems(() => declared("{header}{rows.join("\n")}")) == [
    "line 3: salt: this version has no rules for the nutrient",
    "line 4: fiber: the amount has to be in g",
    "line 5: fat: this food already has an amount for it",
    `line 6: fat: expected an amount such as 2.5, 10/3 or <0.1, but found "-1"`,
    `line 7: fat: expected an amount such as 2.5, 10/3 or <0.1, but found ""`,
  ]
}

test "a row with too few cells doesn't hide the wrong rows after it" {
  expect problems(() => declared("{header}a,fat,1\nb,salt,1,g\n")) == [
    "line 2: {csv.ErrorKind.wrong_cell_count.message()}",
    "line 3: salt: this version has no rules for the nutrient",
  ]
}

test "a wrong row is reported at its line of the file" {
  expect problems(() => declared("{header}\n,,,\n\"two\nlines\",fat,1,g\na,salt,1,g\n"))
    == ["line 6: salt: this version has no rules for the nutrient"]
}

test "a missing column is reported, even with no rows" {
  expect problems(() => declared("")) == ["line 1: there's no food column"]
  expect problems(() => declared("food,nutrient,amount\n")) == ["line 1: there's no unit column"]
}

test "a wrong header is reported at its own line, below any blank rows" {
  expect problems(() => declared(",,\n\nfood,nutrient,amount\n"))
    == ["line 3: there's no unit column"]
  expect problems(() => declared(" \nfood,nutrient,amount,unit,Unit\n"))
    == ["line 2: {csv.ErrorKind.duplicate_column.message()}"]
}

test "a per column is refused at the header's line, whatever the rows hold" {
  rows = each("", "bar,fat,12,g,100 g\n", "bar,fat,12,g,\n", "bar,salt,x,g,1 serving\n")
  expect problems(() => declared(",,\n\nfood,nutrient,amount,unit,{each("per", " PER ")}\n{rows}"))
    == ["line 3: per needs portions, but none were given"]
}

test "a quote that's out of place is refused, and ends the list of wrong rows" {
  expect problems(() => declared("{header}a,salt,1,g\na, \"vitamin C\",1,mg\nb,salt,1,g\n")) == [
    "line 2: salt: this version has no rules for the nutrient",
    "line 3: {csv.ErrorKind.bare_quote.message()}",
  ]
}

const noted_header = "food,nutrient,amount,unit,note\n"

test "a cell with a line feed and a row's commas is wrong, wherever the line feed is" {
  note = each("\n,,,,", ",,,,\n", "a,b\r\nc,d,e,f", ",,,,,,\n\n,")
  expect problems(() => declared("{noted_header}bar,fat,2,g,\"{note}\"\n"))
    == ["line 2: {joined_message}"]
  expect problems(() => declared("\nfood,nutrient,amount,unit,\"{note}\"\nbar,salt,2,g,\n"))
    == ["line 2: {joined_message}"]
}

test "other cells may have several lines, or many commas" {
  note = each("lots 1, 2, 3\nretested, agreed", "lots 1, 2, 3, 4, 5", "1,2,3\r4,5,6", "\n")
  expect declared("{noted_header}\"oat,\nbar\",fat,2,g,\"{note}\"\n")
    == "{output_header}\"oat,\nbar\",fat,2 g,3%\n"
}

test "a file of blank rows has no header to be joined" {
  expect problems(() => declared("\"\n\"")) == ["line 1: there's no food column"]
}

test "joined rows are listed once and in order, at the line where they begin" {
  rows = ["a,salt,1,g", `",fiber,3,g`, `",salt,4,g`, `b,fat,"2,g`, `b,fiber,3,g"`, "c,salt,1,g"]
  expect problems(() => declared("{header}{rows.join("\n")}")) == [
    "line 2: salt: this version has no rules for the nutrient",
    "line 3: {joined_message}",
    "line 5: {csv.ErrorKind.wrong_cell_count.message()}; {joined_message}",
    "line 7: salt: this version has no rules for the nutrient",
  ]
}

test "a column can't be given twice, in any case" {
  expect problems(
    () => declared("food,nutrient,amount,unit,{each("amount", " Amount")}\na,fat,1,g,2\n")
  ) == ["line 1: {csv.ErrorKind.duplicate_column.message()}"]
}

test "a row with only a note isn't skipped as blank" {
  expect problems(() => declared("food,nutrient,amount,unit,note\n,,,,1 g of fat\n"))
    == ["line 2: the food is missing"]
}

test "a decimal comma doesn't pass for a smaller amount" {
  expect problems(() => declared("food,nutrient,unit,amount\na,salt,g,1\na,fat,g,1,5\n")) == [
    "line 2: salt: this version has no rules for the nutrient",
    "line 3: {csv.ErrorKind.wrong_cell_count.message()}",
  ]
}

test "a comma doesn't cut an amount short under a header that ends in a blank heading" {
  expect problems(
    () => declared("food,nutrient,unit,amount,\nbar,fat,g,2,\nsoup,vitamin C,mg,1,200\n")
  ) == ["line 3: {split_message}"]
  expect problems(() => declared("food,nutrient,unit,amount,\nbar,fat,g,1,5\n"))
    == ["line 2: {split_message}"]
  expect problems(() => declared("Amount, ,unit,nutrient,food\n1,5,g,fat,bar\n"))
    == ["line 2: {split_message}"]
}

test "a heading or a cell of only spaces is blank, whichever spaces they are" {
  blank_header = "food,nutrient,unit,amount,{each("", " ", "\u{a0}")}\n"
  expect problems(() => declared("{blank_header}bar,fat,g,1,5\n")) == ["line 2: {split_message}"]
  expect declared("{blank_header}bar,fat,g,1.5,{each("", " ", "\u{a0}")}\n")
    == "{output_header}bar,fat,1.5 g,2%\n"
}

test "every other extra column is ignored, with or without a heading" {
  sheet = each(
    ",food,nutrient,unit,amount,note,\n0,bar,fat,g,1.5,second test,checked\n",
    ",food,nutrient,unit,amount\n5,bar,fat,g,1.5\n",
    "food,nutrient,unit,amount,,\nbar,fat,g,1.5,,checked\n",
    "food,nutrient,amount,unit,\nbar,fat,1.5,g,checked\n",
  )
  expect declared(sheet) == "{output_header}bar,fat,1.5 g,2%\n"
}

test "a split amount is listed once and in order, whatever else is wrong with its row" {
  rows = [
    "a,fat,g,1,5", "a,fat,g,1.5,", "a,fat,g,2,5", "a,salt,g,x,y", "b,fat,g,1,200,", "c,fat,g,1",
  ]
  count_message = "{csv.ErrorKind.wrong_cell_count.message()}"
  expect problems(() => declared("food,nutrient,unit,amount,\n{rows.join("\n")}")) == [
    "line 2: {split_message}",
    "line 3: fat: this food already has an amount for it",
    "line 4: {split_message}",
    "line 5: {split_message}",
    "line 6: {count_message}; {split_message}",
    "line 7: {count_message}",
  ]
}

test "a row with no food is refused, and doesn't take the name from the row above" {
  expect problems(() => declared("{header}bar,fat,2,g\n,vitamin C,100,mg\n"))
    == ["line 3: the food is missing"]
  expect problems(() => declared("{header},,,\nbar,fat,x,g\n\" \",fat,3,g\n")) == [
    `line 3: fat: expected an amount such as 2.5, 10/3 or <0.1, but found "x"`,
    "line 4: the food is missing",
  ]
}

test "rows with no food aren't repeats of each other, and blank rows are still ignored" {
  food = each("", " ", "\t", "\u{a0}", "\u{3000}")
  expect problems(() => declared("{header}{food},fat,1,g\n , ,,\n{food},fat,2,g\nbar,fat,3,g\n"))
    == ["line 2: the food is missing", "line 4: the food is missing"]
}

test "a row with no food and another slip is listed once, with both" {
  expect problems(() => declared("food,nutrient,unit,amount,\n,fat,g,1,5\n,fat,g\n")) == [
    "line 2: the food is missing; {split_message}",
    "line 3: {csv.ErrorKind.wrong_cell_count.message()}; the food is missing",
  ]
}

test "an amount just under a boundary may print as the boundary" {
  rules = table_file.read(sample)
  expect declare(rules.version("2010"), "{header} , ,,\nbar,fat,4.9,g\n")
    == "{output_header}bar,fat,5 g,8%\n"
}

test "a table is followed as written, even where its ranges disagree" {
  text = """
    version 1
      nutrient fat in g
        amount below 5 -> up to 2
        amount from 5  -> down to 1
        reference none
      nutrient fiber in g
        amount any -> say trace#checked
        reference none
    """
  rules = table_file.read(text)
  expect declare(rules.version("1"), "{header}a,fat,4.9,g\nb,fat,5,g\nb,fiber,50,g\n")
    == "{output_header}a,fat,6 g,\nb,fat,5 g,\nb,fiber,trace#checked,\n"
}
