#!/bin/sh
# Releases a separate app that makes every call in README.md.
set -e
sh apps/release.sh < apps/every_call.stet
