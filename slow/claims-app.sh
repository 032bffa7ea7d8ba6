#!/bin/sh
# Releases a separate app whose own claims rest on the package's. A proof that passes here can fail
# there, so run this from the package's folder after changing a claim or a proof.
set -e
sh apps/release.sh < apps/with_claims.stet
