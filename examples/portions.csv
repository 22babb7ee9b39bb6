food,portion,size
oat bar,serving,40 g
oat bar,box,6 serving
soup,can,0.4 L
