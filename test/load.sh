#!/bin/sh
# Checks every answer of one pass over the benchmark's hymnals, with real vector instructions. The
# checksum is of what the package printed before it was tuned.
set -e
stet build bench/load.stet -o tmp/load
tmp/load answers > tmp/answers.txt
sum=$(cksum < tmp/answers.txt)
rm tmp/answers.txt
test "$sum" = "1617787859 138070618"
