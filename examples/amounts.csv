food,nutrient,amount,unit
oat bar,fat,2.25,g
oat bar,fiber,0.99,g
oat bar,sugars,10/3,g
oat bar,vitamin C,1.79,mg
soup,fat,0.4999,g
