#!/bin/sh
# Searches a collection the size of many hymnals together, with real vector instructions. The
# benchmark fails if the search disagrees with the layouts that it checks, if doubling changes a
# pairing as written, if joining copies of the book gives a long service another total, or if
# choosing that service's own melodies does, or has one of them swapped.
set -e
stet build bench/main.stet -o tmp/full-size
tmp/full-size 10000 5000
