# Reviews

## 2027-01-06, at cf3b84b

**No bug was found.**

### What was tried
- A separate model in exact fractions, against the built command: 30,000 rows under 500 random table
  files, with gaps, ties, both bases, converted units, limits and portions. It agreed on the labels of
  all 19,074 good rows, 4,119 of them limits, and on the line of every wrong row.
- Odd numbers, names and table lines, quoted line breaks, CR LF, a BOM, UTF-16, Latin-1, a sheet given
  twice, files cut short, links, pipes, a full disk, wrong command lines, and the output as input.
- README.md's library examples, from a project of their own.
- A million limits took 2 s, and a million wrong rows 4 s. 300 MB of notes, 16,384 columns, 100,000
  nutrients, 3,000 ranges, a million digits and 100,000 results with 20,000 portions each took under
  1 s. README.md's warning about chains is true: 5,000 portions, each 1.001 of the one before, took
  26 s for 20 results. No real food should need that.

### For the owner to decide
Each of these follows a ticket, README.md or NOTES.md, but could hurt a user. The worst is first. The
tables are version 2020 of examples/tables.txt, unless another rule is given.

1. **Should a size such as `1 1/2 cup` be refused?** Take the portions `rice,cup,180 g`,
   `rice,1/2 cup,90 g` and `rice,bowl,1 1/2 cup`, and 10 g of fat per 100 g. The bowl is read as one of
   the portion `1/2 cup`, so it prints 9 g and 12%, with exit code 0. A cup and a half has 27 g and 35%.
   `per` is read the same way. The size is refused if no portion is named `1/2 cup`.
2. **Should a `per` column without `--portions` be refused?** If the option is forgotten,
   `bar,fat,12,g,100 g` prints 12 g and 15% as the serving's values, with exit code 0. A 40 g serving
   has 5 g and 6%. The ticket on portions asked for `per` to be ignored.
3. **Should a portion whose food has no amounts be reported?** With `bar,serving,40 g` and
   `Bar,box,240 g`, the box gets no label, and the exit code is 0. The same happens if the second `bar`
   ends in a no-break space, which can't be seen. Such a space also hides a repeated nutrient, so one
   food seems to get two values for fat. The ticket asked for such a food to print nothing.
4. **What should a limit print if the amounts below it get different labels?** This is the open
   question in NOTES.md. The ticket says that `<0.5` g of fat prints `0 g` where fat below 0.5 g is
   `fixed 0`. On the exact basis of 78 g it refuses the whole sheet, since it may be 0% or 1%. So do
   `<0.2` g of fiber and `<0.1` mg of vitamin C. The user is then back to editing the lab's figures.
5. **Should a cell that a spreadsheet would run be escaped?** The food `=1+1` is printed as it is.

These were seen too, and the owner has already chosen to keep them:
- Under `food,nutrient,unit,amount,note`, the row `soup,fat,g,1,200` prints 1 g.
- A table is followed as written, so `amount any -> say "less than 0.1 g"` prints that for 50 g, and
  for `<50` g.

## 2027-01-06, second review, at 1fe6f4d

**No bug was found.** This review looked where the one above didn't.

### What was tried
The first three compared a separate reader and exact model with both the built and the released
command, and found no difference.

- 15,000 damaged copies of examples/tables.txt, with lines and words moved, lost, repeated or cut short.
  They agreed on the line of the mistake in 12,902, and on 212,132 labels from the other 2,098.
- 20,000 damaged sheets with stray quotes, commas, line breaks and invisible spaces. They agreed on the
  lines listed for 16,424, and on the output of the other 3,576.
- 24,000 portion labels whose amounts, sizes, steps and references sit around 2^64, 2^512 and other
  such edges, with ties and large common factors. The unproved step to lowest terms never panicked.
- The library, from a project of its own: odd single amounts, the text of its errors, scaling there and
  back, and 16 tasks that share one set of tables.
- `--portions` in each position, empty or twice (the last one is used), file names that aren't UTF-8,
  closed standard streams, non-blocking pipes, and a slow reader of 50,000 errors, which lost none.
- A million blank rows, an unclosed quote before a million rows, 2,000 versions, and 100,000 limits
  against a step of 0.000000001 each took under 1 s. Two million portion labels took 3 s and 670 MB.

### For the owner to decide
The five questions above still stand. Each of these also follows the documented format, but could hurt
a user. The worst is first. The tables are version 2020 of examples/tables.txt.

1. **Should a quoted cell that holds what looks like a whole row be refused?** Two hand-typed ditto
   marks are valid CSV for one cell, so this prints fat and sugars with exit code 0. The fiber, which is
   3 g and 11%, is left out with no warning:

       food,nutrient,amount,unit,note
       bar,fat,2,g,"
       bar,fiber,3,g,"
       bar,sugars,4,g,

   So is every row between an unclosed `"see lab` and a later note such as `pan 9"`. In the food column,
   `",fiber,3,g` and then `",sugars,4,g` print the sugars for a food named `,fiber,3,g`. A sheet that's
   saved by a spreadsheet escapes its quotes, and is safe.
2. **Should a size such as `1 100 g` be refused?** This is the `1 1/2 cup` question again, with a
   likelier portion. Take `bar,100 g,100 g` and `bar,tub,1 100 g`, and 10 g of fat per 100 g. The tub is
   read as one of the portion `100 g`, and prints 10 g and 13%. If 1100 g was meant, it has 110 g and 141%.
3. **Should a food that can't be seen count as missing?** A food that's only a direction mark (U+200E) or
   a soft hyphen (U+00AD) is accepted, so its values seem to be printed for no food. Only spaces, including
   zero-width ones, count as blank.

## The owner's answers to both reviews
No question above is still open.
- These are now refused: sizes such as `1 1/2 cup` and `1 100 g`, `per` without portions, a cell that
  may hold other rows, and a name with an invisible end. README.md has the rules.
- These stay: a limit whose amounts get different labels is refused, a food with portions and no amounts
  prints nothing, and output cells aren't escaped.
