#!/bin/sh
# Runs the built program on a case that's far larger than any real satellite: 1,000 transponders,
# 200 spares and 50 years, with 500 events.
set -e

awk 'function month(n) { return sprintf("%d-%02d", 2000 + int(n / 12), n % 12 + 1) }
BEGIN {
  printf "{\"satellite\": {\"name\": \"Large\", \"transponders\": ["
  for (i = 0; i < 1000; i++)
    printf "%s{\"name\": \"T%d\", \"band\": \"B%d\", \"watts\": %d}", i ? "," : "", i, i % 4, 50 + i % 97
  printf "], \"spares\": ["
  for (i = 0; i < 200; i++)
    printf "%s{\"name\": \"S%d\", \"band\": \"B%d\"}", i ? "," : "", i, i % 4
  printf "], \"arrays\": [{\"name\": \"wing\", \"watts\": 200000}], \"platform_watts\": 1000,"
  printf "\"fuel\": {\"kg\": 600, \"monthly_burn_kg\": 1}},"
  printf "\"plan\": {\"first_month\": \"2000-01\", \"life_months\": 600},"
  printf "\"policy\": {\"sum_insured\": 600000, \"deductible_percent\": 0, \"total_loss_percent\": 40},"
  printf "\"events\": ["
  for (i = 0; i < 300; i++) {
    printf "%s{\"month\": \"%s\", \"type\": \"failure\", \"unit\": \"T%d\"}", i ? "," : "", month(i), i
    if (i < 200)
      printf ",{\"month\": \"%s\", \"type\": \"switchover\", \"spare\": \"S%d\", \"transponder\": \"T%d\"}", month(i), i, i
  }
  print "]}"
}' > case.json

# The spares cover the first 200 failures. The other 100 lose 400, 399, ... 301 months each.
"$PROGRAM" case.json > report
grep -F 'Lost 35,050 of 600,000 transponder-months' report
grep -F 'Payable now  35,050.00' report
test "$(grep ' fails$' report)" = '- wing fails'

"$PROGRAM" - --json < case.json | grep -qF '"payable":35050.00'

# With the threshold just above the loss, each band's 175 working transponders share one line.
sed 's/"total_loss_percent": 40/"total_loss_percent": 5.85/' case.json | "$PROGRAM" - > report
test "$(grep 'transponder fails' report)" = "$(printf -- '- any B%d transponder fails\n' 0 1 2 3)"
test "$(grep -c '^- T' report)" = 0
test "$(grep -c '^- S' report)" = 200

# A cover for months 240 to 251. The 40 transponders that are down by then aren't insured for the
# 360 months that remain, and its own 12 failures lose 360, 359, ... 349 months each.
sed 's/"total_loss_percent": 40/&, "cover": {"from": "2020-01", "to": "2020-12"}/' case.json |
  "$PROGRAM" - > report
grep -F 'Cover 2020-01 to 2020-12, excluding 14,400 transponder-months' report
grep -F 'Lost 4,254 of 345,600 transponder-months' report
test "$(tail -n 1 report)" = 'Cover has ended, and later damage is left out.'

code=0
head -c 1000 case.json | "$PROGRAM" - > report 2> error || code=$?
test "$code" = 1
test ! -s report
grep -F 'must be JSON' error
