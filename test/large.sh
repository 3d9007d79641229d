#!/bin/sh
# Runs the built program on exports of about 10,000 accounts, far more than a town has. There are
# five scenarios, each described above its function. Each runs in a folder of its own.
set -eu

# From 2019 to 2027, each of 500 departments takes the next one's number every year.
write_renumbering() {
  awk 'BEGIN {
    print "Year,From,To"
    for (age = 0; age < 9; age++)
      for (department = 1001 + age; department <= 1500 + age; department++)
        printf "%d,01-%d,01-%d\n", 2019 + age, department, department + 1
  }' > changes.csv
}

# Runs with no changes, expects warnings, and saves the output in the files report and warnings.
run_with_warnings() {
  echo 'Year,From,To' > changes.csv
  code=0
  "$PROGRAM" --changes changes.csv "$@" > report 2> warnings || code=$?
  test "$code" = 1
}

expect_last_total() {
  grep '^Total' report | tail -n 1 | tr -s ' ' > total
  echo "$1" | diff - total
}

# In each of ten years, every department is renumbered and every account grows by one cent.
renumbered_departments() {
  for year in $(seq 2018 2027); do
    awk -v age=$((year - 2018)) 'BEGIN {
      print "Account,Description,Amount"
      for (department = 1001 + age; department <= 1500 + age; department++) {
        printf "01-%d-000,Department %d,\n", department, department
        for (object = 101; object <= 120; object++) printf "01-%d-%d,Item,%d.%02d\n", department, object, object, age
        printf ",Subtotal,%.2f\n", 2210 + age * 0.2
      }
    }' > "$year.csv"
  done

  write_renumbering

  "$PROGRAM" --changes changes.csv 20*.csv > report
  expect_last_total 'Total 1,105,000.00 1,105,000.00 1,105,900.00 +900.00 0.00 +900.00 +0.1%'

  "$PROGRAM" --changes changes.csv --csv 2018.csv 2027.csv > sheet
  test "$(cut -d, -f12 sheet | grep -cxF '"0.09"')" = 10000
}

# Half of the accounts are lines in question, and one warning has to list them all.
lines_in_question() {
  for year in 2026 2027; do
    awk 'BEGIN {
      print "Account,Description,Amount"
      for (department = 1001; department <= 1500; department++) {
        for (object = 111; object <= 201; object += 10) {
          printf "01-%d-%d-000,Wages,100\n", department, object
          printf "01-%d-%d-001,Grant wages,7\n", department, object
        }
        print ",Subtotal,1070"
      }
    }' > "$year.csv"
  done

  run_with_warnings 2026.csv 2027.csv
  expect_last_total 'Total 535,000.00 535,000.00 535,000.00 0.00 0.00 0.00 0.0%'
  test "$(wc -l < warnings)" -eq 2
  rows=$(awk '/-000,/ { printf "%s%d", separator, NR; separator = ", " }' 2027.csv)
  grep -qF "2027 export, rows $rows: taken for spending" warnings
}

# Each department has a page break, two subtotals on part of a code, and a line that equals the rest
# of it.
pages_and_partial_codes() {
  for year in 2026 2027; do
    awk 'BEGIN {
      print "Account,Description,Amount"
      for (department = 1001; department <= 1500; department++) {
        printf ",Office %d,\n01-%d1XX,Payroll,18\n01-%d,Office,36\n", department, department, department
        for (object = 11; object <= 28; object++) {
          printf "01-%d111-%d1,Item,1\n", department, object
          if (object == 20) printf ",Office %d,\n", department
        }
        printf "01-%d211-111,Fuel,4\n01-%d211-121,Oil,5\n01-%d211-998,Tools,9\n", department, department, department
        printf ",Total Office %d,36\n", department
      }
    }' > "$year.csv"
  done

  run_with_warnings 2026.csv 2027.csv
  expect_last_total 'Total 18,000.00 18,000.00 18,000.00 0.00 0.00 0.00 0.0%'
  test "$(grep -c 'was taken for a subtotal' warnings)" -eq 2000
  test "$(grep -c '"Tools" was taken for spending' warnings)" -eq 1000
  test "$(wc -l < warnings)" -eq 3000
}

# Ten years have 5,000 accounts on each side, revenue is written as credits, and each department has
# a net. Every year, each department is renumbered and each fee grows by one cent.
revenue_and_folding() {
  for year in $(seq 2018 2027); do
    awk -v age=$((year - 2018)) 'BEGIN {
      print "Account,Description,Amount"
      for (department = 1001 + age; department <= 1500 + age; department++) {
        printf ",Fees of %d,\n", department
        for (object = 311; object <= 320; object++) printf "01-%d-%d,Fee,-%d.%02d\n", department, object, object, age
        printf ",Costs of %d,\n", department
        for (object = 111; object <= 120; object++) printf "01-%d-%d,Item,%d\n", department, object, object
        printf ",Net,%.2f\n", 2000 + age * 0.1
      }
    }' > "$year.csv"
  done

  write_renumbering
  "$PROGRAM" --revenue '*-*-3*' --changes changes.csv 20*.csv > report
  tr -s ' ' < report > squeezed
  grep '^Net' squeezed | tail -n 1 > total
  echo 'Net 1,000,000.00 1,000,000.00 1,000,450.00 +450.00 0.00 +450.00' | diff - total
  test "$(grep -c '^01-1509 Fees of 1509 ' squeezed)" -eq 9
  test "$(grep -c ' 10000 500 of 500$' squeezed)" -eq 10
  test "$(grep -c 'its signs were reversed' squeezed)" -eq 10

  "$PROGRAM" --revenue '*-*-3*' --changes changes.csv --csv 2018.csv 2027.csv > sheet 2> notes
  test "$(cut -d, -f12,14 sheet | grep -c '^"0.09","revenue"')" = 5000

  # By 2027, nine of 2018's departments have left their codes empty on each side.
  "$PROGRAM" --revenue '*-*-3*' --changes changes.csv --fold-old 20*.csv > report
  tr -s ' ' < report > folded
  grep '^Old' folded | tail -n 4 > old
  diff - old <<'END'
Old 9 groups 28,395.00 0.00 0.00 -28,395.00 -28,395.00 0.00
Old 9 groups 10,395.00 0.00 0.00 -10,395.00 -10,395.00 0.00
Old 90 accounts 28,395.00 0.00 0.00 -28,395.00 -28,395.00 0.00
Old 90 accounts 10,395.00 0.00 0.00 -10,395.00 -10,395.00 0.00
END
  grep '^Total' squeezed > totals
  grep '^Total' folded | diff totals -
}

# Ten years have each department in two sections under a heading with a code, with a blank account
# and one that has a longer code. A short round code is a dollar out.
headings_with_codes() {
  for year in $(seq 2018 2027); do
    awk 'BEGIN {
      print "Account,Description,Amount"
      for (section = 1; section <= 7; section += 6) {
        for (department = 1001; department <= 1500; department++) {
          printf "01-%d1-000,Office %d,\n", department, department
          for (object = 1; object <= 9; object++) printf "01-%d1-%d1%d,Item,1\n", department, section, object
          if (section == 1) printf "01-%d1-191,Salary,\n,Total Office %d,9\n", department, department
          else printf "01-%d1-791-1,Bridge,2\n01-%d1,Total Office %d,11\n", department, department, department
        }
      }
      print "01-10010,Area,21"
    }' > "$year.csv"
  done

  run_with_warnings --level 2 20*.csv
  tr -s ' ' < report > squeezed
  test "$(grep -c ' 10001 1000 of 1000$' squeezed)" -eq 10
  test "$(grep -c '"Area" was taken for spending' warnings)" -eq 10
  test "$(wc -l < warnings)" -eq 10
}

for scenario in renumbered_departments lines_in_question pages_and_partial_codes \
    revenue_and_folding headings_with_codes; do
  echo "$scenario"
  mkdir "$scenario"
  (cd "$scenario"; "$scenario")
done
