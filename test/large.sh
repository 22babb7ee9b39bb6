#!/bin/sh
# Runs the built program on a million rows, and on an amount with a million decimal places.
# It does so for exact amounts, and then for limits.
set -eu

cat > tables <<'END'
version 1
  nutrient fat in g
    amount any -> nearest 1 ties up
    reference 50 g basis exact
    percent any -> nearest 1 ties down
END

# Each amount is a tie, and each percentage is exact.
awk 'BEGIN {
  print "food,nutrient,amount,unit" > "amounts"
  print "food,nutrient,declared,percent" > "expected"
  for (n = 0; n < 1000000; n++) {
    printf "food %d,fat,%d.5,g\n", n, n > "amounts"
    printf "food %d,fat,%d g,%d%%\n", n, n + 1, 2 * n + 1 > "expected"
  }
}'

nines=$(head -c 1000000 /dev/zero | tr '\0' 9)
printf 'long,fat,2.4%s,g\n' "$nines" >> amounts
echo 'long,fat,2 g,5%' >> expected

"$PROGRAM" tables 1 amounts > out
cmp expected out

# The same sizes as limits. Below 0.25 g, the percentage is 0 too.
awk 'BEGIN {
  print "food,nutrient,amount,unit" > "amounts"
  print "food,nutrient,declared,percent" > "expected"
  for (n = 1; n <= 1000000; n++) {
    printf "food %d,fat,<%d/4000,mg\n", n, n > "amounts"
    printf "food %d,fat,0 g,0%%\n", n > "expected"
  }
}'

printf 'long,fat,<0.24%s,g\n' "$nines" >> amounts
echo 'long,fat,0 g,0%' >> expected

"$PROGRAM" tables 1 amounts > out
cmp expected out
