import csv
import ./helpers { invisible_message, lab_tables, problems, split_message }
import ./portion_file
import ./table_file

const header = "food,nutrient,amount,unit,per\n"
const output_header = "food,portion,nutrient,declared,percent\n"
const bar = "bar,serving,40 g\nbar,box,6 serving\n"

fn declared(portions: Str, sheet: Str) -> Text {
  tables = table_file.read(lab_tables)
  declare(tables.version("1"), portion_file.read("food,portion,size\n{portions}"), sheet)
}

test "a box's figures aren't six times a serving's, however the result is written" {
  fat = each("1.2,g,100 g", "12000,mg,1 kg", "0.48,g,1 serving", "960000,mcg,1/3   box")
  expect declared(bar, "{header}bar,fat,{fat}\n")
    == "{output_header}bar,serving,fat,0 g,0%\nbar,box,fat,3 g,4%\n"
}

test "the output follows the portions, and then the sheet" {
  portions = "pie,whole pie,0.9 kg\nmilk,cup,240 mL\nsoup,can,400 g\npie,slice,1/3 whole pie\n"
  rows = [
    "milk,vitamin D,1.25,\u{b5}g,100 ml",
    "pie,sodium,142.5,mg,1 slice",
    "milk,fat,10,g,1 L",
    "pie,fat,6750,mg,1 whole pie",
  ]
  expect declared("{portions}milk,jug,2 l\n", "{header}{rows.join("\n")}") == """
    food,portion,nutrient,declared,percent
    pie,whole pie,sodium,430 mg,19%
    pie,whole pie,fat,7 g,9%
    milk,cup,vitamin D,3.0 mcg,
    milk,cup,fat,2.5 g,3%
    pie,slice,sodium,140 mg,6%
    pie,slice,fat,2.5 g,3%
    milk,jug,vitamin D,25.0 mcg,
    milk,jug,fat,20 g,26%

    """
  expect declared(each("", bar), header) == output_header
}

test "the sheet needs a per column" {
  expect problems(() => declared(bar, "food,nutrient,amount,unit\n"))
    == ["line 1: there's no per column"]
}

test "every wrong row is listed once, in order" {
  rows = [
    "bar,fat,1.2,g,100 g",
    "bar,fat,1,g,1 box",
    "Bar,sodium,360,mg,100 g",
    "bar,sodium,x,mg,100 g",
    "bar,vitamin D,40,IU,100 g",
    "bar,salt,1,g,100 g",
    ",fat,1,g,100 g",
    "bar,iron,1,200,mg,100 g",
  ]
  expect problems(() => declared(bar, "{header}{rows.join("\n")}")) == [
    "line 3: fat: this food already has an amount for it",
    `line 4: sodium: the food "Bar" has no portion`,
    `line 5: sodium: expected an amount such as 2.5, 10/3 or <0.1, but found "x"`,
    `line 6: vitamin D: the amount has to be in mcg (portion "serving")`,
    `line 7: salt: this version has no rules for the nutrient (portion "serving")`,
    "line 8: the food is missing",
    "line 9: {csv.ErrorKind.wrong_cell_count.message()}",
  ]
}

test "a food with an invisible end is listed for that, and not as a repeat or for having no portion" {
  row = "bar\u{a0},fat,1,g,100 g\n"
  message = "fat: {invisible_message("food", "00A0")}"
  expect problems(() => declared(bar, "{header}{row}{row}"))
    == ["line 2: {message}", "line 3: {message}"]
}

test "per is a size above 0, in a unit or one of this food's portions" {
  per = each("", "100", "100g", "0 g", "serving", "1 Serving", "1 slice", "100 mg")
  expect problems(() => declared("{bar}pie,slice,90 g\n", "{header}bar,fat,1,g,{per}\n")) == [
    "line 2: fat: expected per to be a size of this food, such as 100 g or 1 serving, "
      + "but found \"{per}\"",
  ]
}

test "a comma doesn't cut a result short" {
  expect problems(
    () => declared(bar, "food,nutrient,unit,per,amount,\nbar,sodium,mg,100 g,1,200\n")
  ) == ["line 2: {split_message}"]
}

test "a weight isn't taken for a volume, or the reverse" {
  oil = "oil,sachet,10 g\noil,spoon,15 ml\noil,cup,16 spoon\noil,box,9 sachet\n"
  expect problems(() => declared(oil, "{header}oil,fat,100,g,100 g\noil,sodium,0,mg,1 cup\n")) == [
    `line 2: fat: the amount is per weight, but the portion is a volume (portion "spoon")`,
    `line 3: sodium: the amount is per volume, but the portion is a weight (portion "sachet")`,
  ]
}

test "the first portion that lacks a rule is named" {
  milk = "milk,cup,240 ml\nmilk,churn,4 l\nmilk,tank,9 churn\nmilk,block,1 kg\n"
  expect problems(() => declared(milk, "{header}milk,vitamin D,1.25,mcg,100 ml\n"))
    == [`line 2: vitamin D: no range covers the amount (portion "churn")`]
}

test "a limit that suits a serving may be too high for a box" {
  expect problems(() => declared(bar, "{header}bar,fat,<0.5,g,100 g\n")) == [
    "line 2: fat: amounts below the limit get different labels, "
      + `such as 0 g (0%) and 0.5 g (1%) (portion "box")`,
  ]
}
