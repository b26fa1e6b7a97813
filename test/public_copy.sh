#!/bin/sh
# Has the built program copy 300,000 public records, and then one case, from a docket that also has
# 100,000 sealed ones and a sealed exhibit of 20 MB.
set -e

awk 'BEGIN {
  for (n = 0; n < 400000; n++)
    printf "%s\tcv-%d/%d\tOrder %d\n", n % 4 ? "put" : "put-sealed", n / 20, n % 20, n
}' > filings
"$PROGRAM" court create
"$PROGRAM" court apply < filings
head -c 20000000 /dev/urandom | "$PROGRAM" court put cv-7/exhibit
"$PROGRAM" court seal cv-7/exhibit

for prefix in '' cv-7/; do
  rm -f direct public
  "$PROGRAM" direct create
  grep "^put[[:blank:]]$prefix" filings | "$PROGRAM" direct apply
  "$PROGRAM" court export --prefix "$prefix" public
  cmp direct public
done

"$PROGRAM" restored create
"$PROGRAM" court dump | "$PROGRAM" restored apply
cmp court restored
