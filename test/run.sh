#!/bin/sh
# Runs the built program, $PROGRAM, on a Latin-1 statement with CR LF line endings.
set -eu

printf 'number,customer,date,amount\nF-12,Forn Gràcia,2026-12-01,80.00\n' > open.csv
printf ':20:A\r\n:61:270105C80,NTRFNONREF\r\n:86:FORN GR\300CIA FRA 1\r\n2\r\n' > bank.sta
"$PROGRAM" bank.sta --invoices open.csv --out results
grep -qxF '2027-01-05,bank.sta:2,Forn Gràcia,80.00,reference,F-12,Forn Gràcia,80.00,0.00' \
  results/allocations.csv

code=0
"$PROGRAM" open.csv --invoices open.csv --out results 2> err || code=$?
[ "$code" = 1 ]
grep -qF "this isn't an MT940 statement" err
