#!/bin/sh
# Releases README.md's first example as a separate app, which has to print what README.md shows.
set -e
first_block() { sed -n "/^\`\`\`$1\$/,/^\`\`\`\$/{ /^\`\`\`\$/q; /^\`\`\`/!p; }" README.md; }

printed=$(first_block stet | sh apps/release.sh)
echo "$printed"
test "$printed" = "$(first_block text)"
