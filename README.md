# Label value rounding

Food labels show rounded figures, and the rules for rounding them change over time. This Stet library
turns exact nutrient amounts into the values and percentages that a label prints, by versioned tables
that you write. A small command runs it on files. It knows no country's rules, and the tables here and
in examples/ are made up.

## From a table to a label

First write your rules in a table file. This one is examples/first_table.txt:

    version 2020
      nutrient fat in g
        amount below 0.5 -> fixed 0
        amount from 0.5  -> nearest 0.5 ties up trim
        reference 78 g basis declared
        percent any -> nearest 1 ties up

It says that less than 0.5 g of fat prints as 0 g, and that any more is rounded to the nearest 0.5 g.
The percentage is the rounded amount's share of 78 g a day.

Then list the amounts per serving in a CSV file. This one is examples/first_amounts.csv:

    food,nutrient,amount,unit
    oat bar,fat,2.25,g
    soup,fat,499,mg

In this folder, build the command, and give it the table file, the version to use and the amounts:

    stet build -o tmp/labelround
    tmp/labelround examples/first_table.txt 2020 examples/first_amounts.csv

It prints the values for the label:

    food,nutrient,declared,percent
    oat bar,fat,2.5 g,3%
    soup,fat,0 g,0%

If any row is wrong or lacks a rule, it lists those rows and prints no values, as
[What's refused](#whats-refused) explains. For a larger example with two versions, use
examples/tables.txt and examples/amounts.csv.

## The table format

    version 2020
      nutrient "dietary fiber" in g
        amount below 0.5        -> fixed 0
        amount from 0.5 below 1 -> say "less than 1 g" counts as 1
        amount from 1           -> nearest 1 ties up
        reference 28 g basis declared
        percent any -> nearest 1 ties even

A file has one or more versions, and each has its own nutrients. Indentation is optional, and a
name or wording with spaces goes in straight double quotes. A `#` starts a comment, unless it's
between quotes or joined to the word before it, as in `Rev#2`.

A nutrient has one or more `amount` lines, and one `reference` line. That gives the daily reference
amount, and whether the percentage is worked out from the `exact` amount or the `declared` one.
`percent` lines then say how to print the percentage, with the same ranges and rules as amounts. For
a nutrient with no percentage, write `reference none`.

| Range | The unrounded number is |
|-|-|
| `from 5`, `above 5` | 5 or more, more than 5 |
| `through 5`, `below 5` | 5 or less, less than 5 |
| `from 2 below 5` | between two ends, the lower first |
| `any` | anything |

Ranges may not overlap. They may leave a gap, and a number that falls in it is an error.

| Rule | It prints |
|-|-|
| `nearest 0.5 ties up` | the nearest multiple of 0.5, or the larger one in a tie |
| `nearest 0.5 ties down` | the same, but the smaller one in a tie |
| `nearest 0.5 ties even` | the same, but in a tie the one that's an even number of steps |
| `up to 0.5`, `down to 0.5` | the multiple of 0.5 at or above the number, or at or below it |
| `fixed 0` | that number |
| `say "less than 1 g"` | those words, with no unit added |
| `say "less than 1 g" counts as 1` | the same, and a percentage on the declared basis uses 1 |

There's no default for ties or for the basis. A rounded number has as many decimal places as its
step, so a step of 0.5 prints `2.0 g`. End the rule with `trim` to get `2 g`.

A table is followed as written, even where its wording is untrue or its ranges disagree with each
other. `amount any -> say "less than 0.1 g"` prints that for 50 g. With `below 5 -> up to 2` and
`from 5 -> down to 1`, 4.9 g prints as 6 g and 5 g as 5 g.

## The sheet of amounts

The command reads the sheet from standard input if you name no file. It needs the columns `food`,
`nutrient`, `amount` and `unit`, and other columns are ignored, apart from `per`. An amount is a decimal
of any length, such as `2.25`, or a fraction, such as `10/3`.

An amount in `g`, `mg`, `mcg` or `µg` (with either Unicode µ) is converted exactly to its nutrient's
unit, if that's also one of these. Ranges and steps apply to the converted amount, and the label shows
the table's unit. Any other unit, such as `kg`, `IU` or `MG`, has to match exactly. So does the unit of
a table's reference, which is never converted.

## From lab results to a label

Labs report nutrients per 100 g, and often in other units than the label's. Give their results as they
come, with a `per` column that says how much of the food has each amount:

    food,nutrient,amount,unit,per
    oat bar,fat,1.2,g,100 g
    oat bar,vitamin C,1790,µg,1 serving
    soup,fiber,850,mg,100 mL

List the portions to label in a second CSV file:

    food,portion,size
    oat bar,serving,40 g
    oat bar,box,6 serving
    soup,can,0.4 L

Then

    tmp/labelround --portions examples/portions.csv examples/tables.txt 2020 examples/results.csv

prints each portion in order, with its food's nutrients in the order of the results:

    food,portion,nutrient,declared,percent
    oat bar,serving,fat,0 g,1%
    oat bar,serving,vitamin C,1.8 mg,less than 2%
    oat bar,box,fat,3 g,4%
    oat bar,box,vitamin C,10.7 mg,10%
    soup,can,fiber,3 g,12%

A portion's amount is exactly amount × the portion's size ÷ per, and it gets its own range, rounding
and percentage. So the box has 3 g of fat, though each of its servings shows 0 g.

A size is a number above 0, written as an amount is, then spaces, then a measure. That's a weight (`g`,
`kg`), a volume (`ml`, `mL`, `l`, `L`) or the exact name of one of the food's portions, which in the
portions file has to be on an earlier row. `per` is a size too. A food with no amounts prints nothing.

100,000 results with 20,000 portions take about a second. Nothing is rounded early, so very long
numbers are slow. If thousands of portions are each 1.001 of the one before, their sizes have tens of
thousands of digits, and results that are given per one of those can take minutes.

## Results below a limit

If a lab finds too little to measure, give its result as it comes, with or without `--portions`:

    food,nutrient,amount,unit
    tea,fat,<0.1,g
    tea,sugars,< 1/4,g

By version 2020 of examples/tables.txt, that prints

    food,nutrient,declared,percent
    tea,fat,0 g,0%
    tea,sugars,trace,

A limit is `<`, any spaces and a number above 0. It says that the food has less than that, and perhaps
none, and it's converted and scaled to each portion as any amount is. `<0`, `<=1`, `>1`, `ND` and
`trace` aren't amounts, and `per`, a portion's size and a table's numbers can't have a `<`.

The row gets the label that your table gives to every amount below the limit, including 0. **If those
amounts don't all print the same, or one of them lacks a rule, the row is wrong,** since any label would
be a guess. So with `below 0.5 -> fixed 0` and steps of 0.5 after it, `<0.5` g is 0 g, but `<0.6` g is
refused. The percentage has to be settled too. On the exact basis of 78 g, `<0.5` g is refused, as it
may be 0% or 1%. A limit that suits a serving may be too high for a box.

## The library

In your own project, run `stet add PATH/TO/THIS/FOLDER labels/label_rounding`. The library reads no
files itself. This example does, so it needs `may read tables.txt` in your package.stet's limits.

```stet
import io
import labels/label_rounding { Amount, Fraction, read_tables }

fn main() {
  rules = read_tables(io.read_text("tables.txt"))
  quantity = Fraction.read("2.25") else panic("that's a number")
  values = rules.version("2010").declare("fat", Amount { quantity, unit: "g" })
  Console.print(values.amount_text())  // 2.5 g
  if values.percent_text() is some(percent) { Console.print(percent) }  // 4%
}
```

`read_tables` fails with a `TableError`, `version` with an `UnknownVersion`, and `declare` with a
`MissingRule`. `declare_sheet` fails with `Refused`, whose text is its problems in order, one to a
line. label_rounding.stet lists all that's public.

For lab results, `read_portions(text)` reads a portions file, and
`declare_portions(version, portions, sheet)` declares a whole sheet. Both fail with `Refused`. For a
single amount, import `FoodSize` too, read the two sizes and scale it:

```stet
portions = read_portions(io.read_text("portions.csv"))
per = FoodSize.read("100 g") else panic("that's a weight")
box = portions.read_size("oat bar", "1 box") else panic("the bar has a box")
amount = Amount { quantity: Fraction.whole(1200), unit: "mg" }
values = rules.version("2020").declare("fat", amount.in_portion(per, box))  // 3 g and 4%
```

`in_portion` fails with `MixedSizes` if one size is a weight and the other is a volume.

`Amount.read` takes an amount or a limit as a sheet has it, and returns none for other text. A limit
can also be built as `Amount { quantity, unit, is_limit: true }`, which panics if the quantity is 0.

```stet
result = Amount.read("<0.1", "g") else panic("that's a limit")
values = rules.version("2020").declare("fat", result)  // 0 g and 0%
```

If the amounts below a limit get different labels, `declare` fails with `MissingRule.for_limit`.

## What's refused

| Exit code | Meaning |
|-|-|
| 0 | The values were printed. |
| 1 | There's a mistake in the tables, the version, the portions or the amounts. |
| 2 | The command line is wrong, or a file can't be read as UTF-8 text. |
| 3 | The output was lost. |

Wrong rows are listed on standard error, under their file's name. The list ends at a wrong header, a
quote that isn't valid CSV or a lone CR, since the rows after it can't be read. If the portions file is
wrong, the amounts aren't checked. Blank rows are skipped.

A header is wrong if it lacks a column or gives a heading twice. Without `--portions`, it's also wrong
if it has a `per` column, in any case, whatever its rows hold.

| In | A row is wrong if |
|-|-|
| Any CSV file | It has too many or too few cells, or may hold joined rows. |
| | Its food is blank. A food is never taken from the row above, so unmerge merged cells. |
| | Its food or portion begins or ends with an invisible character. |
| | An earlier row has the same food, and the same nutrient or portion. |
| Amounts or lab results | It may have a split amount, or its amount is invalid. |
| | The version lacks its nutrient, or its unit can't be converted. |
| | No range covers its amount or its percentage, or its wording needs a `counts as` and has none. |
| | It's a limit, and the amounts below it don't all get one label. |
| Lab results | Its `per` is invalid, or its food has no portion. |
| | One of the food's portions can't be labeled, or is a volume while `per` is a weight, or the reverse. The message names the first such portion. |
| Portions | Its portion is blank or has the name of a size's unit, or its size is invalid. |

Five of these checks guard against slips that would spoil a label without warning, and each has a limit.

**Split amounts.** A comma in an amount, as in `1,200` or `1,5`, splits it into two cells. So if the
heading directly after `amount` is blank, a row with text in that column is wrong. If a named column
follows `amount`, the sheet can't show this slip. Under `food,nutrient,unit,amount,note`, the row
`soup,sodium,mg,1,200` is read as 1 mg, with the note 200.

**Joined rows.** Two stray quotes, such as hand-typed ditto marks, make one cell of all that's between
them. So in a file with N headings, a row is wrong if any one cell has both a line feed and at least
N − 1 commas. That includes ignored columns and the header, and a real note of that shape. Other cells
of several lines are accepted, so quotes can still hide a row if they take in fewer commas. That can
happen if the row lacks some cells, or if a quote opens in the header and closes in an earlier column of
the only row, whose other cells then become headings.

**Invisible characters.** The ends of a name are checked once the ordinary spaces, tabs and line breaks
around it are dropped, and the message gives the character's code, such as `U+00A0`. The invisible
characters are Unicode's white space, the zero-width U+200B to U+200D, U+2060 and U+FEFF, the soft hyphen
U+00AD, and the direction marks U+061C, U+200E, U+200F, U+202A to U+202E and U+2066 to U+2069. No others
count, and inside a name they have to match exactly. So `oat bar` with a no-break space is still another
food than `oat bar` with an ordinary one.

**Sizes with two numbers.** A measure can't begin with a digit from 0 to 9, a point or a fraction
character (U+00BC to U+00BE and U+2150 to U+215E). So `1 1/2 cup`, `1 ½ cup` and `1 100 g` are invalid.
Write one number, as in `1.5 cup` or `3/2 cup`. A portion may have such a name, and gets its label, but
can't be a measure, so `4 6-pack` is invalid too. Any other character can begin a measure, even a
superscript or a full-width digit.

**`per` without portions.** Only that heading counts. A column such as `per 100 g` or `basis` is
ignored, and the amounts are then taken for a serving's.

## What's proved, and what's tested

These rules are proved for every amount, every sheet and all tables:

- **Numbers.** An amount, a limit or a size is read as exactly what it says, and other text is refused.
  Converting it and scaling it to a portion are exact, and never take a weight for a volume, or the
  reverse.
- **Rounding.** An amount or a percentage gets the rule of the one range that its unrounded value is in.
  It's rounded once, with your step and your ties, and is printed as exactly that figure. The percentage
  comes from the basis that your version names.
- **Limits.** A limit is accepted just if every amount below it gets one label, and it gets that label.
- **Equal amounts.** One quantity gets the same values however it's written, as with 1/2 g and 500 mg.
- **Sheets.** The output has the values for each of your rows, or for each portion and each of its
  food's rows, in order, and no others. A sheet or a portions file is refused if it has a fault from
  [What's refused](#whats-refused) or isn't valid CSV, and never otherwise.
- **The command.** It prints at most one sheet, and only from the files and the version that you named.
  Apart from `--help`, it exits with 0 only after writing that sheet.

The proofs stop at these points:

- They start from the tables in memory.
- They go by what each cell says, so they can't catch a slip that leaves a sheet valid, such as a
  misspelled food in a portions file.
- Putting a size's fraction in lowest terms is checked on every call instead, and would stop the program
  if it went wrong.
- They don't rule out a crash, such as running out of memory.
- They rely on what Stet's own libraries claim, including their definition of CSV.

The rest is only tested:

- **Reading a table file.** No proof says that the rules in memory are the ones that you wrote, under
  the version and the nutrient that you wrote them for, or that a file is accepted just if it's valid.
- **Errors.** That covers their words and line numbers, which wrong rows are listed, which portion is
  named, which two labels are shown for a limit, and which of 1, 2 and 3 the command exits with.
- **That a limit is settled quickly.** No proof says that the search below a limit ends. A test tries
  one with 100 digits.
- **The command line.** That covers which argument is which, and that the command does print a sheet
  when nothing is wrong.

The tests compare the library with a separate, slow model, from the text of generated tables to the
printed sheet. They try amounts on and beside each boundary and tie up to 16 units or 16%, with up to
four ranges, as well as converted units, limits, portions and wrong rows. Scripts run the built command
on a million rows, on an amount with a million decimal places, and on 100,000 lab results with 20,000
portions. To check it all, run `stet prove --thorough` and then `stet test --thorough --scripts`.
