#!/bin/sh
# Runs the built program on far more than a warehouse holds, and checks the totals on its sheets.
set -eu

echo 'beans lot BAD' > recalls

# 20,000 pallets, with a box filled from each.
awk 'BEGIN {
  for (i = 0; i < 20000; i++) {
    print "pallet P" i " { 40 cases of 4 packs of 6 beans lot L" i ", 2 cases of 5 beans lot BAD }"
    print "box M" i
    print "move 7 beans lot BAD from P" i " to M" i
  }
}' > many
echo '19200000 beans' > order
"$PROGRAM" many --recalls recalls --order order > out
grep -qx 'beans  *19,200,000  19,200,000' out
grep -qx 'beans lot BAD: set aside 200,000 units' out
test "$(grep -c '\[ \] 7 from box M' out)" = 20000

# With every pallet reserved, only the boxes are left, and they hold nothing clean.
awk 'BEGIN { for (i = 0; i < 20000; i++) print "reserve P" i }' > promised
code=0
"$PROGRAM" many promised --recalls recalls --order order > out || code=$?
test $code = 4
grep -qF 'SHORT by 19,200,000 (200,000 recalled, 19,200,000 reserved)' out

# That order is recorded, and then each box goes to an agency of its own.
"$PROGRAM" many --recalls recalls --order order --ship-to Hope > monday
awk 'BEGIN { for (i = 0; i < 20000; i++) print "ship box M" i " to Agency" i }' > tuesday
printf 'beans lot BAD\nbeans lot L19999\n' > more_recalls
"$PROGRAM" many monday tuesday --recalls more_recalls > out
test "$(grep -c 'call agency[0-9]*: 7 shipped' out)" = 20000
grep -qx '  Arrived 200,000 = 60,000 here + 140,000 shipped + 0 discarded' out
grep -qx '  Arrived 960 = 0 here + 960 shipped + 0 discarded' out

# Ten years of daily orders, with the second left out.
awk 'BEGIN {
  for (i = 0; i < 3650; i++) {
    file = sprintf("day%04d", i)
    print "# Units shipped before this: " 900 * i > file
    print "ship 900 beans lot L" i " from P" i " to Hope" > file
    close(file)
  }
}'
"$PROGRAM" many day[0-9]* --recalls recalls > out
test "$(grep -c CHECK out)" = 0
rm day0001
"$PROGRAM" many day[0-9]* --recalls recalls > out
test "$(grep CHECK out)" = \
  'CHECK: is a stock file missing? day0002 counts 1,800 shipped before it, but the earlier files have 900.'

# Every lot is recalled under a mistyped code.
awk 'BEGIN { for (i = 0; i < 20000; i++) print "beans lot L-O" i }' > mistyped
"$PROGRAM" many --recalls mistyped > out
test "$(grep -c 'beans lot L\([0-9]*\) at pallet P\1 (like beans lot L-O\1)$' out)" = 20000

# One lot that's reboxed 100,000 times.
awk 'BEGIN {
  print "box B0 { 5 cases of 6 beans lot BAD }"
  for (i = 1; i <= 100000; i++) print "box B" i "\nmove all from B" (i - 1) " to B" i
}' > reboxed
"$PROGRAM" reboxed --recalls recalls > out
test "$(grep -F '[ ]' out)" = '  [ ] 30 from box B100000'
test "$(grep -c 'moved from' out)" = 100000

# A recalled lot at the bottom of 100,000 boxes that were put in one another.
awk 'BEGIN {
  print "box B0 { 1 beans lot BAD }"
  for (i = 1; i <= 100000; i++) print "box B" i "\nput B" (i - 1) " in B" i
  print "pallet P { 5 beans lot A }\nput B100000 on P"
}' > nested
echo '5 beans' > order
"$PROGRAM" nested --recalls recalls --order order > out
test "$(grep CAUTION out)" = "  CAUTION: don't pick beans lot BAD, which is recalled (in box B0)"

# All of those boxes are reserved, and then all but the outermost are released.
awk 'BEGIN {
  print "move 2 beans lot A from P to B0"
  for (i = 0; i <= 100000; i++) print "reserve B" i
}' > reserved
awk 'BEGIN { for (i = 0; i < 100000; i++) print "release B" i }' > released
for files in 'reserved' 'reserved released'; do
  code=0
  "$PROGRAM" nested $files --recalls recalls --order order > out || code=$?
  test $code = 4
  grep -qF 'SHORT by 2 (1 recalled, 2 reserved)' out
done

echo 'ship pallet P to Hope' > gone
"$PROGRAM" nested gone --recalls recalls > out
test "$(grep -F '[ ]' out)" = '  [ ] call hope: 1 shipped'

# The deepest packing and the largest count that are allowed.
awk 'BEGIN {
  printf "box B { 7 cases of "
  for (i = 1; i < 1000; i++) printf "1 pack of "
  print "1317624576693539401 beans lot A }"
}' > deep
echo '9223372036854775806 beans' > order
"$PROGRAM" deep --recalls recalls --order order > out
grep -qF '[ ] 9,223,372,036,854,775,806 beans lot A' out
grep -qF 'pull 1317624576693539400 loose' out

"$PROGRAM" deep --recalls recalls --order order --ship-to Hope > shipped
echo 'beans lot A' > recalls
"$PROGRAM" deep shipped --recalls recalls > out
grep -qF '= 1 here + 9,223,372,036,854,775,806 shipped + 0 discarded' out

"$PROGRAM" deep shipped --recalls recalls --order /dev/null --ship-to Hope > next
"$PROGRAM" deep next --recalls recalls > out
grep -qF 'next counts 9,223,372,036,854,775,806 shipped before it' out
