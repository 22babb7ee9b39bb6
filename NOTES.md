# Notes

## Open questions
None.

## Rules that must always hold
1. My amount gets the rule of the one range that it's in before any rounding, however close it is to
   a boundary.
2. Each figure is rounded once, to my step and with ties going my way. No digit is lost before that.
3. A percentage comes from the basis that my version names, and never from the other one.
4. Only the version that I name is used.
5. If a rule is missing, I get an error, and never a guess or a part of a label.
6. An amount in one unit is never rounded by the rules for another, unless it has first been
   converted exactly to that unit.
7. If I have text under a blank heading directly after the amount, I get an error and no values.
8. Every value that's printed belongs to a food that I named on its own row.
9. Each portion's figures come from the exact amount in that portion, never from another portion's
   rounded figures.
10. The same quantity gets the same label, whichever of the convertible units and sizes I write it in.
11. A weight is never taken for a volume, or the reverse.
12. A result below a limit is labeled by my tables alone, as any other amount is. So it gets a label
    only if every amount from 0 up to the limit, but not the limit itself, would get that same label.
13. Files that were once accepted keep their values, unless they have one of four slips: `per` without
    portions, a measure that begins with a number, a cell that may have joined rows, or a name with an
    invisible end.
14. If my sheet has a `per` column, its amounts are scaled by it, or I get an error.
15. The second part of a number in a size is never taken for the start of a portion's name.

## Other rules
- SPEC.md's "stays under it" is about which range applies. With steps of 0.5 below 5 g, 4.9 g gets
  that range's rule and prints as 5 g. It's never looked up or rounded again.
- Wording on the declared basis needs `counts as`, or the percentage is a missing rule.
- A table is followed as written, even where its wording is untrue or its ranges disagree with each
  other.
- A `#` that's joined to a word is part of that word, so `say trace#checked` prints `trace#checked`.
- Names of versions, nutrients, foods, portions and units have to match exactly, including their case.
- An amount is converted only among `g`, `mg`, `mcg` and `µg`, with either Unicode µ. Any other unit,
  even `kg`, has to be its nutrient's own. A reference is never converted, even from `µg` to `mcg`.
- A number has no sign, exponent or thousands separator, and its decimal mark is a point. A table's
  numbers may not be fractions.
- The spaces after a result's `<` are ordinary ones, and not tabs or no-break spaces.
- Two labels are the same if their amounts and their percentages print the same. So a limit may reach
  over several ranges, but `0 g` and `0.0 g` differ.
- A limit is refused even if only the percentage differs below it, or only the label for 0. So a range
  that starts at 0 with `up to 0.1` takes no limit, and nor does a table whose first range is `above 0`.
- If a limit has no one label, the message gives the first trouble that's met going up from 0: a missing
  rule, or a second label, which is shown beside the label for 0.
- One mistake anywhere in a table file refuses the whole file, even if it's in another version. Only
  the first is reported. A repeated version, nutrient or reference line is a mistake.
- A table file's lines end in LF or CR LF. Any other line break, such as a lone CR, is a mistake, even
  in a comment or between quotes.
- An amount that's declared as 0 can still have a percentage above 0 on the exact basis.
- Without portions, rows come out in the order that they went in. A food needn't list every nutrient
  of the version, but may not list one twice, even with a different `per`.
- A sheet's columns may be in any order and in any case. Rows of empty cells and the spaces around a
  cell's text are ignored. So are other columns, with or without a heading, except as the rules above
  say. A heading that's given twice, in any case, refuses the sheet.
- A food, a portion, the heading after `amount` or a cell under that heading is blank if it has only
  spaces of any kind, such as no-break spaces.
- A wrong row is listed once. If it has the wrong number of cells, a cell that may have joined rows, no
  food or text under that blank heading, its message gives each of those that applies, and nothing else.
- Blank headings count toward the N headings of the rule for joined rows.
- For invisible characters, the message gives the first of the food's start, the food's end, the
  portion's start and the portion's end, whatever the order of the columns. If either name is blank, the
  row is listed for that instead.
- In the text of `Refused`, a line break or other control character from a cell is shown as U+FFFD.
- The header is the first row that isn't blank. Every other row that isn't blank has to have as many
  cells as it has.
- A space outside a cell's quotes, as in `bar, "vitamin C"`, isn't valid CSV, and refuses the sheet.
- Output cells are written as they are, so a spreadsheet may take one that starts with = for a formula.
- The spaces between a size's number and its measure are ordinary ones, and not tabs or no-break
  spaces.
- Every extra column of a portions file is ignored, even `per` or a blank one after `size`. A comma in
  a size's number leaves it with no measure, so that row is wrong anyway.
- A wrong row of a portions file still names its portion, unless it has the wrong number of cells. So
  a later row isn't listed just for being measured in that portion, but is listed for repeating it.
- A food may have both weights and volumes among its portions, but then every amount for it is wrong.
- A wrong amount's message names the food's first portion that can't be declared, for either reason.
  If the version lacks the nutrient or the unit, that's the food's first portion.
- The command reads the tables, then the portions, then the amounts, and stops at the first of them
  that's wrong or can't be read.
