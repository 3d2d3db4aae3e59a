#!/bin/sh
# Runs the built program, $PROGRAM, with its C module, on real files in an empty folder.
set -eu

printf 'x_m,y_m,delay_ns\n0.0,-0.5,1000\n10.5,2.0,\n' > line.csv
"$PROGRAM" pack line.csv --out line.icr
"$PROGRAM" dump line.icr | diff line.csv -
"$PROGRAM" compare line.icr

# The example in README.md.
for year in 2019 1998 1974 1967; do
  "$PROGRAM" pack "$(dirname "$0")/../example/$year.csv" --out $year.icr
done
"$PROGRAM" correct --offset 0 --offset 400 --offset -250 --tolerance 50 \
  --reports reports --trusted 2019.icr --others 19*.icr
diff - reports/lines.csv <<'END'
file,status,offset_ns,round,crossings,supporting,contradicting,note,campaign,estimate_ns
2019.icr,trusted,0,0,4,3,1,,,-10
1967.icr,unresolved,,,0,0,0,no_chain,,
1974.icr,corrected,-250,2,2,1,0,,,-260
1998.icr,corrected,400,1,6,4,1,,,410
END

# Both radars wander at a camp, where the late line's picks are wrong, and cross 200,000 times. Then
# the lines cross twice more, far apart.
camp() {
  awk -v seed="$1" 'BEGIN {
    srand(seed)
    print "x_m,y_m,delay_ns"
    for (i = 0; i < 1000; i++) printf "%.1f,%.1f,1000\n", 30 * rand(), 30 * rand()
  }'
}
{ camp 1; printf '40,0,1000\n5000,0,1000\n'; } > base.csv
{ camp 2; printf '40,50,1000\n1000,50,1400\n1000,-50,1400\n2000,-50,1400\n2000,50,1400\n'; } > late.csv
for name in base late; do "$PROGRAM" pack $name.csv --out $name.icr; done
cp late.icr copy.icr
"$PROGRAM" correct --offset 0 --offset 400 --tolerance 50 \
  --reports reports --trusted base.icr --others late.icr copy.icr > printed
printf '1 trusted, 1 corrected, 0 unresolved\ncopy.icr is a copy of late.icr\n' | diff - printed
grep -Ex 'late.icr,corrected,400,1,[0-9]{6},2,1,,,400' reports/lines.csv
