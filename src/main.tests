// These tests run the real main on a simulated machine.
import server/scenarios { CommandResult, run_command, start_command, write_file }
import ./helpers { invisible_message, joined_message, lab_tables, one_number_advice, split_message }

const sample_tables: Str = embed "../examples/tables.txt"
const sample_amounts: Str = embed "../examples/amounts.csv"
const header = "food,nutrient,amount,unit\n"
const lab_header = "food,nutrient,amount,unit,per\n"

fn with_tool(scene: fn()) {
  files = [("tables", sample_tables), ("amounts", sample_amounts)]
  scenarios.run(main, autostart: false, files: files.map(x => (x.0, x.1.bytes)), scene)
}

// Runs the command on these tables, and on these rows of each sheet, below its usual header.
fn run_on(tables: Str, version: Str, rows: Str, portions: Str? = none) -> CommandResult {
  write_file("tables.txt", tables)
  portion_rows = portions else return run_command("tables.txt {version}", input: "{header}{rows}")
  write_file("portions.csv", "food,portion,size\n{portion_rows}")
  run_command("--portions portions.csv tables.txt {version}", input: "{lab_header}{rows}")
}

fn printed(rows: Str) -> CommandResult {
  CommandResult { stdout: "food,nutrient,declared,percent\n{rows}" }
}

fn refusal(exit_code: u8, messages: [Str]) -> CommandResult {
  CommandResult { exit_code, stderr: messages.map(message => "labelround: {message}\n").join("") }
}

test "the sample, by each version" with scenarios {
  by_2010 = """
    food,nutrient,declared,percent
    oat bar,fat,2.5 g,4%
    oat bar,fiber,less than 1 g,4%
    oat bar,sugars,3 g,
    oat bar,vitamin C,1 mg,5%
    soup,fat,0 g,0%

    """
  by_2020 = """
    food,nutrient,declared,percent
    oat bar,fat,2 g,3%
    oat bar,fiber,less than 1 g,4%
    oat bar,sugars,3.4 g,
    oat bar,vitamin C,1.8 mg,less than 2%
    soup,fat,0 g,1%

    """
  with_tool(() => {
    expect run_command("tables 2010 amounts") == CommandResult { stdout: by_2010 }
    expect run_command("tables 2020", input: sample_amounts) == CommandResult { stdout: by_2020 }
  })
}

test "one missing rule means no label at all" with scenarios {
  with_tool(() => {
    expect run_command("tables 2020", input: "{sample_amounts}soup,salt,1,g\nsoup,fiber,1,IU\n")
      == refusal(1, [
        "standard input: line 7: salt: this version has no rules for the nutrient",
        "standard input: line 8: fiber: the amount has to be in g",
      ])
  })
}

test "a split amount or a row with no food means no label at all" with scenarios {
  with_tool(() => {
    sheet = "food,nutrient,unit,amount,\nbar,fat,g,2,\n,fiber,g,1,\nbar,salt,g,1,\nsoup,fat,g,1,5\n"
    expect run_command("tables 2020", input: sheet) == refusal(1, [
      "standard input: line 3: the food is missing",
      "standard input: line 4: salt: this version has no rules for the nutrient",
      "standard input: line 5: {split_message}",
    ])
  })
}

test "ditto marks don't swallow a row" with scenarios {
  sheet = "food,nutrient,amount,unit,note\nbar,fat,2,g,\"\nbar,fiber,3,g,\"\nbar,sugars,4,g,\n"
  with_tool(() => {
    expect run_command("tables 2020", input: sheet)
      == refusal(1, ["standard input: line 2: {joined_message}"])
  })
}

test "a mistake in the tables or the version is reported" with scenarios {
  with_tool(() => {
    expect run_command("tables 2015 amounts")
      == refusal(1, [`tables: there's no version "2015", only: 2010, 2020`])
    write_file("broken", "\nversion")
    expect run_command("broken 2020 amounts")
      == refusal(1, ["broken: line 2: expected version NAME"])
  })
}

// Each name here differs from another only in its case, and has other rules.
const cased_tables = """
  version Draft
    nutrient Iron in mg
      amount any -> up to 1
      reference none
    nutrient iron in Mg
      amount any -> down to 1
      reference none
    nutrient "vitamin D" in IU
      amount any -> up to 10
      reference 50 IU basis declared
      percent any -> say "High"
  version draft
    nutrient Iron in mg
      amount any -> up to 5
      reference none
  """

test "a version is named with its exact case" with scenarios {
  with_tool(() => {
    expect run_on(cased_tables, "Draft", "bar,Iron,1.5,mg") == printed("bar,Iron,2 mg,\n")
    expect run_on(cased_tables, "draft", "bar,Iron,1.5,mg") == printed("bar,Iron,5 mg,\n")
    expect run_on(cased_tables, "DRAFT", "bar,Iron,1.5,mg")
      == refusal(1, [`tables.txt: there's no version "DRAFT", only: Draft, draft`])
  })
}

test "foods, nutrients, units and wording keep their case" with scenarios {
  with_tool(() => {
    expect run_on(
      cased_tables,
      "Draft",
      "bar,Iron,1.5,mg\nbar,iron,1.5,Mg\nBar,iron,3,Mg\nBar,vitamin D,4,IU",
    ) == printed("bar,Iron,2 mg,\nbar,iron,1 Mg,\nBar,iron,3 Mg,\nBar,vitamin D,10 IU,High\n")
  })
}

test "a nutrient or a unit in another case is refused" with scenarios {
  with_tool(() => {
    expect run_on(
      cased_tables,
      "Draft",
      "a,IRON,1,mg\na,vitamin d,1,IU\nb,Iron,1,Mg\nb,vitamin D,1,iu",
    )
      == refusal(1, [
        "standard input: line 2: IRON: this version has no rules for the nutrient",
        "standard input: line 3: vitamin d: this version has no rules for the nutrient",
        "standard input: line 4: Iron: the amount has to be in mg",
        "standard input: line 5: vitamin D: the amount has to be in IU",
      ])
  })
}

test "with no portions, units are converted" with scenarios {
  with_tool(() => {
    rows = "bar,fat,499.99,mg\nbar,sodium,0.1375,g\nbar,vitamin D,0.00245,mg\n"
    expect run_on(lab_tables, "1", rows)
      == printed("bar,fat,0 g,0%\nbar,sodium,140 mg,6%\nbar,vitamin D,2.5 mcg,\n")
  })
}

test "with no portions, a per column means no label at all" with scenarios {
  rows = "bar,fat,499.99,mg,100 g\nbar,sodium,0.1375,g,anything\nbar,vitamin D,0.00245,mg,\n"
  sheet = each("food, Per ,nutrient,amount,unit\nbar,100 g,fat,12,g\n", "{lab_header}{rows}")
  with_tool(() => {
    write_file("lab", lab_tables)
    expect run_command("lab 1", input: sheet)
      == refusal(1, ["standard input: line 1: per needs portions, but none were given"])
  })
}

test "lab results become a label for each portion" with scenarios {
  labels = """
    food,portion,nutrient,declared,percent
    bar,serving,fat,0 g,0%
    bar,serving,sodium,140 mg,6%
    bar,box,fat,3 g,4%
    bar,box,sodium,860 mg,38%

    """
  with_tool(() => {
    rows = "bar,fat,1.2,g,100 g\nbar,sodium,0.36,g,100 g\n"
    expect run_on(lab_tables, "1", rows, "bar,serving,40 g\nbar,box,6 serving\n")
      == CommandResult { stdout: labels }
  })
}

test "a wrong lab result means no label at all" with scenarios {
  with_tool(() => {
    expect run_on(
      lab_tables,
      "1",
      "bar,fat,1.2,g,100 g\nBar,sodium,360,mg,100 g\n",
      "bar,serving,40 g\n",
    ) == refusal(1, [`standard input: line 3: sodium: the food "Bar" has no portion`])
  })
}

test "a cup and a half isn't taken for half a cup" with scenarios {
  with_tool(() => {
    rice = "rice,cup,180 g\nrice,1/2 cup,90 g\nrice,bowl,1 1/2 cup\n"
    expect run_on(lab_tables, "1", "rice,fat,10,g,100 g\n", rice) == refusal(1, [
      "portions.csv: line 4: bowl: expected a size above 0, such as 40 g or 6 serving, "
        + "but found \"1 1/2 cup\"; {one_number_advice}",
    ])

    rows = "rice,sodium,100,mg,100 g\nrice,fat,27,g,1 ½ cup\n"
    expect run_on(lab_tables, "1", rows, "rice,cup,180 g\nrice,½ cup,90 g\n") == refusal(1, [
      "standard input: line 3: fat: expected per to be a size of this food, "
        + "such as 100 g or 1 serving, but found \"1 ½ cup\"; {one_number_advice}",
    ])
  })
}

test "a portion whose name begins with a number gets its label" with scenarios {
  labels = """
    food,portion,nutrient,declared,percent
    rice,100 g,fat,10 g,13%
    rice,cup,fat,18 g,23%
    rice,1/2 cup,fat,9 g,12%
    rice,bowl,fat,27 g,35%

    """
  rice = "rice,100 g,100 g\nrice,cup,180 g\nrice,1/2 cup,1/2 cup\nrice,bowl,3/2 cup\n"
  with_tool(() => {
    expect run_on(lab_tables, "1", "rice,fat,27,g,1.5 cup\n", "{rice}soup,can,400 g\n")
      == CommandResult { stdout: labels }
  })
}

test "an invisible character doesn't make another food" with scenarios {
  no_break = invisible_message("food", "00A0")
  with_tool(() => {
    expect run_command("tables 2020", input: "{header}bar,fat,2,g\nbar\u{a0},fat,3,g\n")
      == refusal(1, ["standard input: line 3: fat: {no_break}"])
    expect run_on(
      lab_tables,
      "1",
      "bar,fat,12,g,100 g\n",
      "bar,serving,40 g\nbar\u{a0},box,240 g\n",
    ) == refusal(1, ["portions.csv: line 3: {no_break}"])
    expect run_on(lab_tables, "1", "bar,fat,2,g\n\u{200e},sodium,100,mg\n")
      == refusal(1, ["standard input: line 3: sodium: {invisible_message("food", "200E")}"])
  })
}

test "a sheet that only comes close to a slip keeps its values" with scenarios {
  food = "oat\u{a0}bar"
  sheet = "food,nutrient,amount,unit,per lab\n"
    + "{food},fat,499.99,mg,\"lots 1, 2, 3\nretested, agreed\"\n"
    + "{food},sodium,0.1375,g,\"lots 1, 2, 3, 4, 5\"\n{food},vitamin D,0.00245,mg,\n"
  with_tool(() => {
    write_file("lab", lab_tables)
    expect run_command("lab 1", input: sheet)
      == printed("{food},fat,0 g,0%\n{food},sodium,140 mg,6%\n{food},vitamin D,2.5 mcg,\n")
  })
}

const limit_tables = """
  {lab_tables}
    nutrient "fiber" in g
      amount below 1 -> say "less than 1 g" counts as 1
      amount from 1 -> nearest 1 ties up
      reference 28 g basis declared
      percent any -> nearest 1 ties up
  """

test "a result below a limit gets what the table gives for so small an amount" with scenarios {
  with_tool(() => {
    expect run_on(limit_tables, "1", "juice,fat,<0.1,g\njuice,sodium,<1,mg\nbar,fat,2.3,g\n")
      == printed("juice,fat,0 g,0%\njuice,sodium,0 mg,0%\nbar,fat,2.5 g,3%\n")
    expect run_on(limit_tables, "1", "tea,fat,<0.5,g\ntea,fiber,< 1/4,g\nmilk,fat,0.5,g\n")
      == printed("tea,fat,0 g,0%\ntea,fiber,less than 1 g,4%\nmilk,fat,0.5 g,1%\n")
    expect run_on(
      limit_tables,
      "1",
      "tea,fat,<200,mg\ntea,sodium,<0.002,g\ntea,vitamin D,<0.01,\u{b5}g\n",
    ) == printed("tea,fat,0 g,0%\ntea,sodium,0 mg,0%\ntea,vitamin D,0.0 mcg,\n")
  })
}

test "a limit that's invalid or too high for one label means no label at all" with scenarios {
  not_amount = "sodium: expected an amount such as 2.5, 10/3 or <0.1, but found"
  with_tool(() => {
    expect run_on(limit_tables, "1", "tea,fat,<0.1,g\ntea,sodium,<0,mg\n")
      == refusal(1, ["standard input: line 3: {not_amount} \"<0\""])
    expect run_on(limit_tables, "1", "tea,fat,<0.1,g\ntea,fiber,<0.1,g\ntea,sodium,<=1,mg\n")
      == refusal(1, ["standard input: line 4: {not_amount} \"<=1\""])
    expect run_on(limit_tables, "1", "tea,fat,<0.6,g\n") == refusal(1, [
      "standard input: line 2: fat: amounts below the limit get different labels, "
        + "such as 0 g (0%) and 0.5 g (1%)",
    ])
  })
}

test "a limit is scaled to each portion, and per can't be one" with scenarios {
  labels = """
    food,portion,nutrient,declared,percent
    bar,serving,fat,0 g,0%
    bar,serving,sodium,140 mg,6%
    bar,box,fat,0 g,0%
    bar,box,sodium,860 mg,38%
    juice,glass,sodium,0 mg,0%
    juice,glass,fiber,less than 1 g,4%

    """
  rows = "bar,fat,<0.1,g,100 g\nbar,sodium,0.36,g,100 g\n"
    + "juice,sodium,<10,mg,1 L\njuice,fiber,<0.2,g,100 mL\n"
  sizes = "bar,serving,40 g\nbar,box,6 serving\njuice,glass,240 mL\n"
  with_tool(() => {
    expect run_on(limit_tables, "1", rows, sizes) == CommandResult { stdout: labels }
    expect run_on(limit_tables, "1", "bar,fat,<0.1,g,100 g\nbar,sodium,1,mg,<100 g\n", sizes)
      == refusal(1, [
        "standard input: line 3: sodium: expected per to be a size of this food, "
          + `such as 100 g or 1 serving, but found "<100 g"`,
      ])
  })
}

test "wrong portions are listed under their file's name, and the amounts aren't read"
    with scenarios {
  refused = refusal(1, [
    `portions.csv: line 2: box: "serving" isn't g, kg, ml, mL, l, L or an earlier portion of this food`,
  ])
  with_tool(() => {
    expect run_on(lab_tables, "1", "bar,salt,x,g,\n", "bar,box,6 serving\nbar,serving,40 g\n")
      == refused
    expect run_command("tables.txt 1 missing --portions portions.csv") == refused
  })
}

test "a wrong command line or an unreadable file exits with 2" with scenarios {
  with_tool(() => {
    expect run_command("tables").exit_code == 2
    expect run_command("x 2020 amounts") == refusal(2, ["x: no such file or folder"])
    expect run_command("tables 2020 x") == refusal(2, ["x: no such file or folder"])
    expect run_command("tables 2020", input: [0xb5])
      == refusal(2, ["standard input: it isn't UTF-8 text"])
    expect run_command("tables 2020 amounts --portions").exit_code == 2
    expect run_command("--portions x tables 2020") == refusal(2, ["x: no such file or folder"])
    write_file("latin1", [0xb5])
    expect run_command("--portions latin1 tables 2020").exit_code == 2
    expect run_command("--help").stdout.contains("usage")
  })
}

test "lost output exits with 3" with scenarios {
  with_tool(() => {
    process = start_command("tables 2020 amounts")
    process.close_output()
    expect process.wait_for_exit(1m) == 3
  })
}

// These versions differ in their ties, their basis and their nutrients.
const old_and_new = """
  version old
    nutrient fat in g
      amount below 0.5 -> fixed 0
      amount from 0.5 -> nearest 0.5 ties down
      reference 50 g basis declared
      percent any -> down to 1
    nutrient fiber in g
      amount below 1 -> say "less than 1 g"
      amount from 1 -> up to 1
      reference 25 g basis declared
      percent any -> nearest 1 ties up
  version new
    nutrient fat in g
      amount below 0.5 -> fixed 0
      amount from 0.5 -> nearest 0.5 ties even trim
      reference 50 g basis exact
      percent below 2 -> say "less than 2%"
      percent from 2 -> nearest 1 ties even

  """

test "each version has its own ties and basis, however the sheet was saved" with scenarios {
  rows = "b,fat,2.75,g\nc,fat,10/3,g\nd,fat,0.49,g\n"
  soup = `"soup, ""hot"""`
  saved = "\u{feff}{header}{soup},fat,2.25,g\n{rows}".replace("\n", "\r\n")
  with_tool(() => {
    write_file("tables.txt", old_and_new)
    write_file("amounts.csv", "{header}a,fat,2.25,g\n{rows}")
    expect run_command("tables.txt old amounts.csv")
      == printed("a,fat,2.0 g,4%\nb,fat,2.5 g,5%\nc,fat,3.5 g,7%\nd,fat,0 g,0%\n")
    expect run_command("tables.txt new", input: saved)
      == printed("{soup},fat,2 g,4%\nb,fat,3 g,6%\nc,fat,3.5 g,7%\nd,fat,0 g,less than 2%\n")
  })
}

test "wording with no number has no percentage on the declared basis" with scenarios {
  with_tool(() => {
    expect run_on(old_and_new, "old", "bar,fat,2,g\nbar,fiber,0.7,g\n") == refusal(1, [
      "standard input: line 3: fiber: the percentage is based on the declared amount, "
        + "but its wording has no number",
    ])
  })
}

test "a mistake in another version refuses the tables" with scenarios {
  with_tool(() => {
    expect run_on("{old_and_new}    percent through 2 -> fixed 0\n", "old", "bar,fat,2,g\n")
      == refusal(1, ["tables.txt: line 19: this range overlaps an earlier one"])
  })
}

test "a limit that's too high for one portion names that portion" with scenarios {
  portions = "bar,serving,40 g\nbar,box,6 serving\n"
  with_tool(() => {
    expect run_on(old_and_new, "old", "bar,fat,<0.25,g,100 g\n", portions) == refusal(1, [
      "standard input: line 2: fat: amounts below the limit get different labels, "
        + `such as 0 g (0%) and 0.5 g (1%) (portion "box")`,
    ])
  })
}

test "a lab result can repeat one whose amount was split" with scenarios {
  sheet = "food,nutrient,unit,per,amount,\nbar,fat,g,100 g,1,5\nbar,fat,g,100 g,1.5,\n"
  with_tool(() => {
    write_file("tables.txt", old_and_new)
    write_file("portions.csv", "food,portion,size\nbar,serving,40 g\n")
    expect run_command("--portions portions.csv tables.txt old", input: sheet) == refusal(1, [
      "standard input: line 2: {split_message}",
      "standard input: line 3: fat: this food already has an amount for it",
    ])
  })
}

test "the rules for per and split amounts don't apply to a portions file" with scenarios {
  sheet = "{lab_header}bar,fat,12,g,100 g\n"
  labels = "food,portion,nutrient,declared,percent\nbar,serving,fat,5.0 g,10%\n"
  with_tool(() => {
    write_file("tables.txt", old_and_new)
    write_file("portions.csv", "food,portion,size,amount,,per\nbar,serving,40 g,1,200,100 g\n")
    expect run_command("--portions portions.csv tables.txt old", input: sheet)
      == CommandResult { stdout: labels }
  })
}

test "a wrong portion can be repeated, and is listed before the amounts are opened" with scenarios {
  portions = "food,portion,size\nbar,serving,40 oz\nbar,box,6 serving\nbar,serving,40 g\n"
  with_tool(() => {
    write_file("tables.txt", old_and_new)
    write_file("portions.csv", portions)
    expect run_command("--portions portions.csv tables.txt old missing.csv") == refusal(1, [
      `portions.csv: line 2: serving: "oz" isn't g, kg, ml, mL, l, L `
        + "or an earlier portion of this food",
      "portions.csv: line 4: serving: this food already has this portion",
    ])
  })
}
