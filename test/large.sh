#!/bin/sh
# Takes the built program to the same 150,000 records by two histories. The longer one passes
# through twice as many, and an exhibit of 20 MB that's then withdrawn.
set -e

filings() {
  awk -v first="$1" -v last="$2" -v text="$3" \
    'BEGIN { for (n = first; n <= last; n++) printf "put\tcv-%06d\t%s %d\n", n, text, n }'
}

filings 1 150000 'Order' > final
"$PROGRAM" direct create
"$PROGRAM" direct apply < final

head -c 20000000 /dev/urandom > exhibit
"$PROGRAM" winding create
filings 1 300000 'Draft' | "$PROGRAM" winding apply
"$PROGRAM" winding put exhibit < exhibit
"$PROGRAM" winding get exhibit | cmp - exhibit
"$PROGRAM" winding list | awk 'NR > 150000 { print "delete\t" $0 }' | "$PROGRAM" winding apply
"$PROGRAM" winding apply < final

"$PROGRAM" winding export public
cmp direct public
"$PROGRAM" public dump | cmp - final
