# Sample tables that show the format. They're made up, and aren't any country's regulations.

version 2010
  nutrient fat in g
    amount below 0.5        -> fixed 0
    amount from 0.5 below 5 -> nearest 0.5 ties up trim
    amount from 5           -> nearest 1 ties up
    reference 65 g basis declared
    percent any -> nearest 1 ties up

  nutrient fiber in g
    amount below 0.5        -> fixed 0
    amount from 0.5 below 1 -> say "less than 1 g" counts as 1
    amount from 1           -> nearest 1 ties up
    reference 25 g basis declared
    percent any -> nearest 1 ties up

  nutrient sugars in g
    amount any -> nearest 1 ties up
    reference none

  nutrient "vitamin C" in mg
    amount any -> down to 1
    reference 60 mg basis exact
    percent any -> nearest 5 ties down

version 2020
  nutrient fat in g
    amount below 0.5        -> fixed 0
    amount from 0.5 below 5 -> nearest 0.5 ties even trim
    amount from 5           -> nearest 1 ties even
    reference 78 g basis exact
    percent any -> nearest 1 ties even

  nutrient fiber in g
    amount below 0.5        -> fixed 0
    amount from 0.5 below 1 -> say "less than 1 g"
    amount from 1           -> nearest 1 ties even
    reference 28 g basis exact
    percent any -> nearest 1 ties even

  nutrient sugars in g
    amount through 0.5 -> say "trace"
    amount above 0.5   -> up to 0.1
    reference none

  nutrient "vitamin C" in mg
    amount any -> nearest 0.1 ties even
    reference 90 mg basis exact
    percent below 2           -> say "less than 2%"
    percent from 2 through 10 -> nearest 2 ties up
    percent above 10          -> nearest 5 ties up
