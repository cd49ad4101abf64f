#!/bin/sh
# Checks that the order of the stations in a file doesn't set how long $PROGRAM takes.
set -eu

# Prints a row of 30 stations, one to a line, in flow order. A comma stands for a line break.
row() {
  awk 'BEGIN {
    for (i = 1; i <= 30; i++) {
      printf "station S%d, %s, ", i, (i == 1 ? "starts" : "takes b" (i - 1))
      printf "cycle %ds, variation 10%%, ", (i == 30 ? 60 : 50)
      print (i == 30 ? "ships" : "gives b" i ", buffer b" i " 2")
    }
  }'
}

reversed() { awk '{ rows[NR] = $0 } END { for (i = NR; i > 0; i--) print rows[i] }'; }
shuffled() { awk '{ print NR * 17 % 37, $0 }' | sort -n | cut -d ' ' -f 2-; }

# Reports on standard input, into the file out. Prints the processor's seconds, which depend less on
# what else is running than the clock's do.
seconds() {
  tr , '\n' > timed.line
  ("$PROGRAM" timed.line --slots 0 --shifts "$1" > out && times) > times
  awk 'NR == 2 { split($1, time, /[ms]/); print 60 * time[1] + time[2] }' times
}

# Takes the file of stations, the number of shifts, and the orders to compare with the file's own.
expect_same_time() {
  name=$1 shifts=$2
  shift 2
  usual=$(seconds "$shifts" < "$name")
  for order in "$@"; do
    taken=$("$order" < "$name" | seconds "$shifts")
    if awk "BEGIN { exit $taken <= 2 * $usual }"; then
      echo "$name took $taken s $order, and $usual s in flow order"
      exit 1
    fi
  done
}

row > straight
expect_same_time straight 50 reversed
grep -qxF '  479.90 ± 0.70 parts a shift.' out
grep -qxF '  = On the line as shifts ended   4,392' out
grep -qxF '  S30                          +53.72  ± 0.64  clear gain' out

# One long loop, which is often full.
row | sed '30s/$/, rework 30% to b1/' > long_loop

# A short loop that often swaps, inside a long one that seldom does.
row | sed -e '29s/$/, rework 20% to b28/' -e '30s/$/, rework 1% to b1/' > nested_loops

# Good parts go around, with no rework.
{ row; echo 'station Audit, takes b29, cycle 10m, gives b1'; } > audit_loop

# Two assemblies in a loop share a buffer that's too small, so it jams while Hand goes on.
{
  echo 'station Seals, starts, cycle 10s, gives seals, buffer seals 0'
  row | sed -e '5s/$/, takes seals/' -e '25s/$/, takes seals/' -e '30s/$/, rework 20% to b1/'
  echo 'station Hand, starts, cycle 10s, ships'
} > jammed_loop

for line in long_loop nested_loops audit_loop jammed_loop; do
  expect_same_time "$line" 4 reversed shuffled
done
