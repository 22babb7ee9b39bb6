import csv
import ./helpers {
  food_size, invisible_message, is_size, joined_message, one_number_advice, problems,
}

const header = "food,portion,size\n"

fn unknown(measure: Str) -> Text {
  "\"{measure}\" isn't g, kg, ml, mL, l, L or an earlier portion of this food"
}

test "portions keep their order, and are measured in their own food's earlier ones" {
  rows = "pie,whole pie,0.9 kg\nsoup,whole pie,2 l\npie,slice,1/7  whole pie\npie,mg,3.5 slice\n"
  portions = read("{header}{rows}")
  expect portions.list.map(portion => "{portion.food}: {portion.name}")
    == ["pie: whole pie", "soup: whole pie", "pie: slice", "pie: mg"]
  expect is_size(portions.list[0].size, "900", :weight)
  expect is_size(portions.list[1].size, "2000", :volume)
  expect is_size(portions.list[2].size, "900/7", :weight)
  expect is_size(portions.list[3].size, "450", :weight)

  expect is_size(portions.read_size("soup", "0.25 whole pie"), "500", :volume)
  expect is_size(portions.read_size("cake", "100 g"), "100", :weight)
  expect portions.read_size("soup", each("1 slice", "1 Whole pie", "1 whole  pie")) is none
}

test "the file is laid out as a sheet of amounts is" {
  portions = read("\u{feff},\r\n Size,,Amount,,PORTION,Food\r\n\r\n 40 g ,a,b,c, serving ,bar\r\n")
  expect portions.list.size == 1 and is_size(portions.read_size("bar", "1 serving"), "40", :weight)
  expect read(header).list.is_empty()
  expect problems(() => read("\nfood,portion\n")) == ["line 2: there's no size column"]
  expect problems(() => read("food,portion,size,Size\n"))
    == ["line 1: {csv.ErrorKind.duplicate_column.message()}"]
}

test "every wrong row is listed once, in order" {
  rows = [
    "bar,serving,40 g",
    ",serving,40 g",
    "bar,\u{a0},40 g",
    "bar,serving,x",
    "bar,L,1 l",
    "bar,crumb,0 g",
    "bar,bite,1,5 g",
    "bar,box,6 Serving",
    "bar,a\"b,1 g",
    "bar,,",
  ]
  expect problems(() => read("{header}{rows.join("\n")}")) == [
    "line 3: the food is missing",
    "line 4: the portion is missing",
    "line 5: serving: this food already has this portion",
    "line 6: L: a portion can't have the name of a unit",
    `line 7: crumb: expected a size above 0, such as 40 g or 6 serving, but found "0 g"`,
    "line 8: {csv.ErrorKind.wrong_cell_count.message()}",
    "line 9: box: {unknown("Serving")}",
    "line 10: {csv.ErrorKind.bare_quote.message()}",
  ]
}

test "a portion isn't measured in itself, in a later one or in another food's" {
  rows = each("bar,box,6 box", "bar,box,6 bite\nbar,bite,4 g", "bar,box,6 slice")
  found = problems(() => read("{header}pie,slice,90 g\n{rows}"))
  expect found.size == 1 and found[0].starts_with("line 3: box: ")
}

test "a wrong row still names its portion" {
  expect problems(
    () => read("{header}bar,serving,40 oz\nbar,box,6 serving\nbar,case,2 box\nbar,serving,40 g")
  ) == ["line 2: serving: {unknown("oz")}", "line 5: serving: this food already has this portion"]
}

test "a portion isn't measured in itself or in a later one after a wrong row either" {
  rows = "bar,crumb,0 g\nbar,box,6 box\nbar,case,2 bite\nbar,bite,4 g\n"
  expect problems(() => read("{header}{rows}"))[1..]
    == ["line 3: box: {unknown("box")}", "line 4: case: {unknown("bite")}"]
}

test "a portion with the name of a unit is listed for that, and not as a repeat" {
  message = "kg: a portion can't have the name of a unit"
  expect problems(() => read("{header}bar,kg,1 kg\nbar,kg,x\n"))
    == ["line 2: {message}", "line 3: {message}"]
}

test "a comma in a size doesn't pass for a smaller one" {
  expect problems(() => read("food,portion,size,\nbar,serving,1,5 g\n"))
    == [`line 2: serving: expected a size above 0, such as 40 g or 6 serving, but found "1"`]
}

test "a measure can't begin with a number, whether or not a portion has that name" {
  size =
    each("4 6-pack", "1 100 g", "0 1/2 cup", "1  .5 g", "1 0", "1 9", "1 ¼", "1 ¾", "1 ⅐", "1 ⅞")
  expect problems(() => read("{header}cola,6-pack,2 l\ncola,case,{size}\n")) == [
    "line 3: case: expected a size above 0, such as 40 g or 6 serving, "
      + "but found \"{size}\"; {one_number_advice}",
  ]
}

test "a measure may begin with any other character, and have a number later" {
  name = "{each("-", "/", ":", "»", "¿", "\u{214f}", "\u{215f}", "no. ")}6 pack"
  expect is_size(
    read("{header}cola,{name},2 l\ncola,case,4 {name}\n").list[1].size,
    "8000",
    :volume,
  )
}

test "ditto marks don't swallow a portion" {
  expect problems(() => read("food,portion,size,note\nbar,serving,40 g,\"\nbar,box,240 g,\"\n"))
    == ["line 2: {joined_message}"]
}

test "a name with an invisible end is listed once, and a blank one is just missing" {
  rows = [
    "bar, box\u{200b} ,1 g",
    "bar\u{a0},\u{200e}box,x",
    "bar\u{a0},\u{a0},1 g",
    "\u{a0},box\u{200e},1 g",
    "bar,\u{a0}\u{ad},1 g",
    "oat\u{a0}bar,big\u{200e}box,1 g",
    "oat\u{a0}bar,case,2 bigbox",
  ]
  expect problems(() => read("{header}{rows.join("\n")}")) == [
    "line 2: {invisible_message("portion", "200B")}",
    "line 3: {invisible_message("food", "00A0")}",
    "line 4: the portion is missing",
    "line 5: the food is missing",
    "line 6: {invisible_message("portion", "00A0")}",
    "line 8: case: {unknown("bigbox")}",
  ]
}

test "a chain of portions doesn't pile up digits" {
  rows =
    List.filled_by(500, at => "bar,p{at + 1},{if at % 2 == 0 { "0.5" } else { "2.0" }} p{at}\n")
  expect read("{header}bar,p0,30 g\n{rows.join("")}").list[500].size == food_size("30 g")
}
