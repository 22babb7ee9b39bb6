version 2020
  nutrient fat in g
    amount below 0.5 -> fixed 0
    amount from 0.5  -> nearest 0.5 ties up trim
    reference 78 g basis declared
    percent any -> nearest 1 ties up
