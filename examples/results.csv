food,nutrient,amount,unit,per
oat bar,fat,1.2,g,100 g
oat bar,vitamin C,1790,µg,1 serving
soup,fiber,850,mg,100 mL
