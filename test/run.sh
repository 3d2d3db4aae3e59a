#!/bin/sh
# Runs the built program, $PROGRAM, with its C module, on real files in an empty folder.
set -eu

printf 'x_m,y_m,delay_ns\n0.0,-0.5,1000\n10.5,2.0,\n' > line.csv
"$PROGRAM" pack line.csv --out line.icr
"$PROGRAM" dump line.icr | diff line.csv -
"$PROGRAM" compare line.icr
