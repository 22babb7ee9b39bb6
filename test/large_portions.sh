#!/bin/sh
# Runs the built program on 100,000 lab results and 20,000 portions, in three shapes.
set -eu

awk 'BEGIN {
  print "version 1"
  for (n = 0; n < 20; n++) {
    printf "nutrient n%d in mg\namount any -> nearest 1 ties up\n", n
    print "reference 50 mg basis exact\npercent any -> nearest 1 ties down"
  }
}' > tables

start() {
  echo 'food,portion,size' > portions
  echo 'food,nutrient,amount,unit,per' > results
  echo 'food,portion,nutrient,declared,percent' > expected
}

check() {
  "$PROGRAM" --portions portions tables 1 results > out
  cmp expected out
}

# Many foods, whose rows are mixed together. Portion p is p + 1 times 50 g.
start
awk 'BEGIN {
  for (p = 0; p < 4; p++) for (f = 0; f < 5000; f++) {
    printf "food %d,p%d,%s\n", f, p, (p == 0 ? "0.05 kg" : (p + 1) " p0") >> "portions"
    for (n = 0; n < 20; n++) {
      twice = (f + n) * (p + 1)
      printf "food %d,p%d,n%d,%d mg,%d%%\n", f, p, n, int((twice + 1) / 2), twice >> "expected"
    }
  }
  for (n = 0; n < 20; n++) for (f = 0; f < 5000; f++) {
    printf "food %d,n%d,%d/1000,g,100 g\n", f, n, f + n >> "results"
  }
}'
check

# One food, each of whose portions is measured in the one before it. They're 30 g and 10 g in turn.
start
awk 'BEGIN {
  for (p = 0; p < 20000; p++) {
    size = p == 0 ? "30 g" : (p % 2 ? "1/3" : "3") " p" (p - 1)
    printf "bar,p%d,%s\n", p, size >> "portions"
    for (n = 0; n < 5; n++) {
      mg = p % 2 ? n : 3 * n
      printf "bar,p%d,n%d,%d mg,%d%%\n", p, n, mg, 2 * mg >> "expected"
    }
  }
  for (n = 0; n < 5; n++) printf "bar,n%d,%d,mg,1 p19999\n", n, n >> "results"
}'
check

# Every result is a limit. The highest comes to 0.25 mg in the largest portion, which is just 0%.
start
awk 'BEGIN {
  for (f = 0; f < 5000; f++) {
    for (p = 1; p <= 4; p++) {
      printf "food %d,p%d,%d g\n", f, p, 25 * p >> "portions"
      for (n = 0; n < 20; n++) printf "food %d,p%d,n%d,0 mg,0%%\n", f, p, n >> "expected"
    }
    for (n = 0; n < 20; n++) printf "food %d,n%d,<%d/20,mcg,100 g\n", f, n, f + 1 >> "results"
  }
}'
check
