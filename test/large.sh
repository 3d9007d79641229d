#!/bin/sh
# Restates ten years of 10,000 accounts, far more than a town has. Every year, each department is
# renumbered and each account grows by one cent.
set -eu

for year in $(seq 2018 2027); do
  awk -v age=$((year - 2018)) 'BEGIN {
    print "Account,Description,Amount"
    for (department = 1001 + age; department <= 1500 + age; department++) {
      printf "01-%d-000,Department %d,\n", department, department
      for (object = 101; object <= 120; object++) printf "01-%d-%d,Item,%d.%02d\n", department, object, object, age
      printf ",Subtotal,%.2f\n", 2210 + age * 0.2
    }
  }' > "$year.csv"
done

awk 'BEGIN {
  print "Year,From,To"
  for (age = 0; age < 9; age++)
    for (department = 1001 + age; department <= 1500 + age; department++)
      printf "%d,01-%d,01-%d\n", 2019 + age, department, department + 1
}' > changes.csv

"$PROGRAM" --changes changes.csv 20*.csv > report
grep '^Total' report | tail -n 1 | tr -s ' ' > total
echo 'Total 1,105,000.00 1,105,000.00 1,105,900.00 +900.00 0.00 +900.00 +0.1%' | diff - total

"$PROGRAM" --changes changes.csv --csv 2018.csv 2027.csv > sheet
test "$(cut -d, -f12 sheet | grep -cxF '"0.09"')" = 10000
