#!/bin/sh
# Tests the output and exit codes of the built program, $PROGRAM. It runs in an empty folder.
set -eu

# Runs a command, saves what it prints in the files out and err, and checks its exit code.
expect_exit() {
  expected_code=$1
  shift
  code=0
  "$@" > out 2> err || code=$?
  if [ "$code" != "$expected_code" ]; then
    echo "$*: expected exit code $expected_code, but got $code: $(cat err)"
    exit 1
  fi
}

expect_text() {
  grep -qF -- "$2" "$1" || { echo "expected '$2' in $1, but got: $(cat "$1")"; exit 1; }
}

cat > tables <<'END'
version 1
  nutrient fat in g
    amount below 100 -> nearest 0.5 ties up
    reference 78 g basis declared
    percent any -> nearest 1 ties up
END

printf 'food,nutrient,amount,unit\nbar,fat,7.25,g\n' > amounts
printf 'food,nutrient,declared,percent\nbar,fat,7.5 g,10%%\n' > expected
expect_exit 0 "$PROGRAM" tables 1 amounts
diff expected out
expect_exit 0 "$PROGRAM" tables 1 < amounts
diff expected out

echo 'butter,fat,100,g' >> amounts
expect_exit 1 "$PROGRAM" tables 1 amounts
expect_text err 'amounts: line 3: fat: no range covers the amount'
test ! -s out

expect_exit 2 "$PROGRAM" missing 1 amounts
expect_text err 'no such file or folder'

printf 'food,portion,size\nbar,serving,40 g\nbar,box,6 serving\n' > portions
printf 'food,nutrient,amount,unit,per\nbar,fat,1200,mg,100 g\n' > results
printf 'food,portion,nutrient,declared,percent\nbar,serving,fat,0.5 g,1%%\nbar,box,fat,3.0 g,4%%\n' > expected
expect_exit 0 "$PROGRAM" --portions portions tables 1 results
diff expected out
