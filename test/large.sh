#!/bin/sh
# Runs the built program, $PROGRAM, on a long line and on the largest numbers that it accepts.
set -eu

# Forty stations, with a rework loop in each ten. Station 25 is clearly the slowest.
awk 'BEGIN {
  for (i = 0; i < 40; i++) {
    print "station S" i "\ncycle " (i == 25 ? 70 : 45) "s\nvariation 20%\nbreaks every 4h for 3m"
    print (i == 0 ? "starts" : "takes b" (i - 1))
    print (i == 39 ? "ships" : "gives b" i "\nbuffer b" i " 2")
    if (i % 10 == 9) print "rework 3% to b" (i - 8)
  }
}' > long.line
"$PROGRAM" long.line --shifts 6 --slots 2 > out
grep -qx 'Bottleneck: S25' out
grep -qx 'Where to put 2 extra slots' out

# A loop of sixteen pairs of assemblies, which share ten scarce parts. There are 65,536 ways around
# it, and a search that tried them all at each swap would stall the run.
awk 'BEGIN {
  print "station Start\nstarts\ncycle 20s\ngives b0\nbuffer b0 1"
  for (i = 0; i < 16; i++) {
    print "buffer b" (i + 1) " 1"
    for (j = 0; j < 2; j++) {
      print "station M" i "_" j "\ncycle 60s\nvariation 20%"
      print "takes b" i "\ntakes p" (2 * i + j) % 10 "\ngives b" (i + 1)
    }
  }
  for (p = 0; p < 10; p++) print "station F" p "\nstarts\ncycle 15s\ngives p" p "\nbuffer p" p " 1"
  print "station Test\ntakes b16\nships\ncycle 60s\nrework 10% to b0"
}' > tangled.line
timeout 120 "$PROGRAM" tangled.line --shifts 2 --slots 0 > out
grep -qF 'a loop filled up' out
if grep -F 'jammed' out; then exit 1; fi

cat > largest.line <<'END'
shift 100000h
buffer b 1000000000
station A
  starts
  cycle 100000h
  variation 100%
  breaks every 100000h for 100000h
  changeover every 1000000000 parts for 100000h
  gives b
station B
  takes 1000000000 b
  cycle 0.001s
  ships
END
"$PROGRAM" largest.line --shifts 1000000 --slots 1000000000 --seed 18446744073709551615 > out
grep -qF '0.00 ± 0.00 parts a shift' out
grep -qF 'starved from start to end of every shift: B.' out
grep -qF 'Inconclusive: the best placement' out

# The dearest slots, and the largest budget at the lowest price.
sed 's/^buffer b .*/& cost 1000000000/' largest.line > dearest.line
"$PROGRAM" dearest.line --shifts 1000 --slots 1000000000 > out
grep -qF 'It costs 1,000,000,000,000,000,000.' out

sed 's/^buffer .*/& cost 1/' long.line > priced.line
timeout 120 "$PROGRAM" priced.line --shifts 2 --budget 1000000000 > out
grep -qx 'Where to spend 1,000,000,000' out
grep -qE '^  It costs [0-9]{1,3}\.$' out

# The largest module at the dearest price, and a billion slots in modules of very different sizes.
sed 's/^buffer b .*/& module 1000000000/' dearest.line > largest_module.line
"$PROGRAM" largest_module.line --shifts 1000 --slots 1000000000 > out
grep -qF 'It costs 1,000,000,000,000,000,000.' out
"$PROGRAM" largest_module.line --shifts 1000 --slots 999999999 > out
grep -qx '  No whole module fits in 999,999,999 slots.' out

sed -e 's/^buffer b.*0 2 .*/& module 300000000/' -e 's/^buffer b.*[1-9] 2 .*/& module 3/' \
  priced.line > modules.line
timeout 120 "$PROGRAM" modules.line --shifts 2 --slots 1000000000 > out
grep -qx '  Whole modules use only 999,999,999 of the 1,000,000,000 slots.' out
timeout 120 "$PROGRAM" modules.line --shifts 2 --budget 1000000000 > out
grep -qx 'Where to spend 1,000,000,000' out
awk '/^  b[0-9]+ / { rows++; gsub(/[+,]/, "", $3); if ($3 % 3) bad = 1 } END { exit bad || !rows }' out

# A row of assemblies, the last of which takes a billion of one part, with the most slots and money.
awk 'BEGIN {
  print "shift 1h\nstation S0\nstarts\ncycle 1m\ngives b0"
  print "station Pins\nstarts\ncycle 1m\ngives pins\nbuffer pins 1000000000 cost 1000000000"
  for (i = 1; i <= 10; i++) {
    print "station F" i "\nstarts\ncycle 50s\nvariation 50%\ngives p" i "\nbuffer p" i " 0 cost 1"
    print "station S" i "\ntakes b" (i - 1) "\ntakes p" i "\ncycle 50s\nvariation 50%"
    print "gives b" i "\nbuffer b" (i - 1) " 0 cost 1"
  }
  print "buffer b10 0 cost 1\nstation Pack\ntakes b10\ncycle 30s\nships"
  print "station Box\ntakes b10\ntakes 1000000000 pins\ncycle 30s\nships"
}' > assemblies.line
timeout 120 "$PROGRAM" assemblies.line --shifts 4 --slots 1000000000 > out
grep -qx 'Where to put 1,000,000,000 extra slots' out
grep -qF 'The best placement found adds' out
timeout 120 "$PROGRAM" assemblies.line --shifts 4 --budget 1000000000 > out
grep -qE '^  It costs [0-9]{1,3}\.$' out
