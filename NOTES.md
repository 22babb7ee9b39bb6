# Notes

## Rules that must always hold
1. My amount gets the rule of the one range that it's in before any rounding, however close it is to
   a boundary.
2. Each figure is rounded once, to my step and with ties going my way. No digit is lost before that.
3. A percentage comes from the basis that my version names, and never from the other one.
4. Only the version that I name is used.
5. If a rule is missing, I get an error, and never a guess or a part of a label.
6. The same quantity gets the same label, whichever of the convertible units and sizes I write it in.
   It's converted exactly first, and is never rounded by the rules for another unit.
7. If I have text under a blank heading directly after the amount, I get an error and no values.
8. Every value that's printed belongs to a food that I named on its own row.
9. If my sheet has a `per` column, its amounts are scaled by it, or I get an error. Each portion's
   figures come from the exact amount in that portion, never from another portion's rounded figures.
10. A weight is never taken for a volume, or the reverse.
11. A result below a limit is labeled by my tables alone, as any other amount is. So it gets a label
    only if every amount from 0 up to the limit, but not the limit itself, would get that same label.
12. The second part of a number in a size is never taken for the start of a portion's name.

## Other rules
- SPEC.md's "stays under it" is about which range applies. With steps of 0.5 below 5 g, 4.9 g gets
  that range's rule and prints as 5 g. It's never looked up or rounded again.
- Names of versions, nutrients, foods, portions and units have to match exactly, including their case.
- A number has no sign, exponent or thousands separator, and its decimal mark is a point. A table's
  numbers may not be fractions.
- The spaces after a result's `<`, or between a size's number and its measure, are ordinary ones, and
  not tabs or no-break spaces.
- Two labels are the same if their amounts and their percentages print the same. So a limit may reach
  over several ranges, but `0 g` and `0.0 g` differ.
- If a limit has no one label, the message gives the first trouble that's met going up from 0: a missing
  rule, or a second label, which is shown beside the label for 0.
- One mistake anywhere in a table file refuses the whole file, even if it's in another version. Only
  the first is reported. A repeated version, nutrient or reference line is a mistake.
- A table file's lines end in LF or CR LF. Any other line break, such as a lone CR, is a mistake, even
  in a comment or between quotes.
- An amount that's declared as 0 can still have a percentage above 0 on the exact basis.
- Without portions, rows come out in the order that they went in. A food needn't list every nutrient
  of the version.
- A sheet's columns may be in any order, and its headings in any case. The spaces around a cell's text
  are ignored, so a row of empty cells is blank.
- A food, a portion, the heading after `amount` or a cell under that heading is blank if it has only
  spaces of any kind, such as no-break spaces.
- A wrong row is listed once. If it has the wrong number of cells, a cell that may have joined rows, no
  food or text under that blank heading, its message gives each of those that applies, and nothing else.
- Blank headings count toward the N headings of the rule for joined rows.
- For invisible characters, the message gives the first of the food's start, the food's end, the
  portion's start and the portion's end, whatever the order of the columns. If either name is blank, the
  row is listed for that instead.
- In the text of `Refused`, a line break or other control character from a cell is shown as U+FFFD.
- The header is the first row that isn't blank.
- A space outside a cell's quotes, as in `bar, "vitamin C"`, isn't valid CSV, and refuses the sheet.
- Output cells are written as they are, so a spreadsheet may take one that starts with = for a formula.
- The rules for `per` and for split amounts don't apply to a portions file.
- A wrong row of a portions file still names its portion, unless it has the wrong number of cells. So
  a later row isn't listed just for being measured in that portion, but is listed for repeating it.
- A food may have both weights and volumes among its portions, but then every amount for it is wrong.
- If the version lacks a lab result's nutrient or unit, the message names the food's first portion.
- The command reads the tables, then the portions, then the amounts, and stops at the first of them
  that's wrong or can't be read.
