#!/bin/sh
# Checks every answer of one pass over the benchmark's hymnals, with real vector instructions. The
# checksum is of what the package printed before it was tuned, and before a pairing had a way.
set -e
stet build bench/load.stet -o tmp/load
tmp/load answers undoubled > tmp/answers.txt
sum=$(sed 's/, way: as_written//g' tmp/answers.txt | cksum)
rm tmp/answers.txt
test "$sum" = "1617787859 138070618"
