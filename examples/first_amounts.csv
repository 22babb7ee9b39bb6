food,nutrient,amount,unit
oat bar,fat,2.25,g
soup,fat,499,mg
