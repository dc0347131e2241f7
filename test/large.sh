#!/bin/sh
# Runs files that are larger and stranger than any store's through the built program.
set -eu

# Checks the file named large, which has to have problems, and expects this summary.
expect_summary() {
  code=0
  "$PROGRAM" large --from 2027-01-08 > out || code=$?
  summary=$(tail -n 1 out)
  if [ "$code" != 1 ] || [ "$summary" != "Checked $1 products, at the prices in force from 2027-01-08 on: $2." ]; then
    echo "expected $1 products and $2, but got exit code $code and: $summary"
    exit 1
  fi
}

# A million lines, in which one case in a hundred is a centavo dearer than its six-packs.
awk 'BEGIN {
  for (i = 0; i < 100000; i++) {
    printf "single;S%d;Lata;370\npack;P%d;Fardo;2240;6;S%d\npack;C%d;Caixa;9100;4;P%d\n", i, i, i, i, i
    body = sprintf("789%09d", i)
    sum = 0
    for (at = 1; at <= 12; at++) sum += substr(body, at, 1) * (at % 2 ? 1 : 3)
    printf "barcode;S%d;%s%d\n", i, body, (10 - sum % 10) % 10
    printf "price;S%d;1;3,49\nprice;S%d;12;3,40\nprice;P%d;1;19,80\n", i, i, i
    printf "price;C%d;1;%s\n", i, i % 100 ? "79,20" : "79,21"
    printf "promo;S%d;1;3,45;2027-01-10;2027-01-20\npromo;C%d;1;70;2027-01-15;2027-01-25\n", i, i
  }
}' > large
expect_summary 300,000 '1,000 problems'

# One loop through 200,000 packs.
awk 'BEGIN {
  for (i = 0; i < 200000; i++) printf "pack;P%d;Fardo;;2;P%d\nprice;P%d;1;3\n", i, (i + 1) % 200000, i
}' > large
expect_summary 200,000 '1 problem'

# Packs nested 200,000 deep. The first 62 can be counted.
awk 'BEGIN {
  print "single;P0;Lata"
  for (i = 1; i < 200000; i++) printf "pack;P%d;Fardo;;2;P%d\n", i, i - 1
}' > large
expect_summary 200,000 '199,937 problems'

# One product with a promotion of its own on most days for ten years.
awk 'BEGIN {
  print "single;S;Lata\npack;P;Fardo;;6;S\nprice;S;1;3,49\nprice;P;1;19,80"
  for (year = 2027; year < 2037; year++) for (month = 1; month <= 12; month++) for (day = 1; day <= 28; day++)
    printf "promo;S;1;2,99;%d-%02d-%02d;%d-%02d-%02d\n", year, month, day, year, month, day
}' > large
expect_summary 2 '1 problem'

# 100,000 six-packs on promotion at one can's price. Each has a UPC-E, and no regular price.
awk 'BEGIN {
  for (i = 0; i < 100000; i++) {
    printf "single;S%d;Lata\npack;P%d;Fardo;;6;S%d\nbarcode;P%d;04963406\n", i, i, i, i
    printf "price;S%d;1;3,49\npromo;P%d;1;3,49;2027-01-10;2027-01-20\n", i, i
  }
}' > large
expect_summary 200,000 '300,001 problems'

# 300,000 products. Each can has its case's barcode and a dearer promotion, and each case is too cheap.
awk 'BEGIN {
  for (i = 0; i < 150000; i++) {
    printf "single;S%d;Lata\npack;C%d;Caixa;;24;S%d\nbarcode;S%d;17890000000014\n", i, i, i, i
    printf "price;S%d;1;3,29\nprice;C%d;1;3,49\npromo;S%d;1;29,90;2027-01-10;2027-01-20\n", i, i, i
  }
}' > large
expect_summary 300,000 '450,001 problems'

# 200,000 dearer promotions on the same days, of which only the lowest is charged.
awk 'BEGIN {
  print "single;S;Lata\npack;P;Fardo;;6;S\nprice;S;1;3,49"
  for (i = 0; i < 200000; i++) printf "promo;S;1;%d;2027-01-10;2027-01-20\n", 4 + i
}' > large
expect_summary 2 '1 problem'

# Reprices the file named large, and expects this many new prices, and no problems after them.
# Any other arguments are options.
expect_repriced() {
  count=$1
  shift
  rm -f new
  "$PROGRAM" large --from 2027-01-08 --reprice new "$@" > out
  if [ "$(head -n 1 out)" != "New prices ($count)" ]; then
    echo "expected $count new prices, but got: $(head -n 1 out)"
    exit 1
  fi

  "$PROGRAM" new --from 2027-01-08 "$@" > again
  tail -n 1 out | cmp - again
}

# 300,000 products, and every family needs two regular prices and four promotions.
awk 'BEGIN {
  for (i = 0; i < 100000; i++) {
    printf "single;S%d;Lata;370\npack;P%d;Fardo;2240;6;S%d\npack;C%d;Caixa;9100;4;P%d\n", i, i, i, i, i
    printf "price;S%d;1;3,49\nprice;S%d;12;3,25\nprice;P%d;1;19,80\nprice;C%d;1;79\n", i, i, i, i
    printf "promo;S%d;1;2,99;2027-01-10;2027-01-20\npromo;C%d;1;70;2027-01-15;2027-01-25\n", i, i
  }
}' > large
expect_repriced 600,000
expect_repriced 600,000 --nines
test "$(grep -c ',.9 buying' out)" = 600000

# 300,000 products, and every six-pack's new price would take over from a promotion after --until.
awk 'BEGIN {
  for (i = 0; i < 150000; i++) {
    printf "single;S%d;Lata\npack;P%d;Fardo;;6;S%d\nprice;S%d;12;3,25\n", i, i, i, i
    printf "price;P%d;1;19,80\npromo;P%d;1;17,40;2027-01-15;9999-12-31\n", i, i
  }
}' > large
expect_repriced 300,000 --until 2027-01-08
test "$(grep -c ';2;17,40;2027-01-15;9999-12-31$' new)" = 150000

# One product whose promotion changes on most days for ten years.
awk 'BEGIN {
  print "single;S;Lata\npack;P;Fardo;;6;S\nprice;S;1;3,49\nprice;P;1;19,80"
  for (year = 2028; year < 2038; year++) for (month = 1; month <= 12; month++) for (day = 1; day <= 28; day++)
    printf "promo;S;1;2,%d;%d-%02d-%02d;%d-%02d-%02d\n", 60 + day, year, month, day, year, month, day
}' > large
expect_repriced 3,360
