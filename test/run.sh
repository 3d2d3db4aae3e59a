#!/bin/sh
# Runs the built program, $PROGRAM, with its C module, on real files in an empty folder.
set -eu

printf 'x_m,y_m,delay_ns\n0.0,-0.5,1000\n10.5,2.0,\n' > line.csv
"$PROGRAM" pack line.csv --out line.icr
"$PROGRAM" dump line.icr | diff line.csv -
"$PROGRAM" compare line.icr

# The example in README.md.
for year in 2019 1998 1974 1967; do
  "$PROGRAM" pack "$(dirname "$0")/../example/$year.csv" --out $year.icr
done
"$PROGRAM" correct --offset 0 --offset 400 --offset -250 --tolerance 50 \
  --reports reports --trusted 2019.icr --others 19*.icr
diff - reports/lines.csv <<'END'
file,status,offset_ns,round,crossings,supporting,contradicting,note
2019.icr,trusted,0,0,4,3,1,
1967.icr,unresolved,,,0,0,0,no_chain
1974.icr,corrected,-250,2,2,1,0,
1998.icr,corrected,400,1,6,4,1,
END
