#!/bin/sh
# Runs README.md's first example, and checks that it prints what README.md shows.
set -e
mkdir -p tmp/readme

first_block() {
  awk -v fence="\`\`\`$1" 'is_inside && /^```/ { exit } is_inside; $0 == fence { is_inside = 1 }' README.md
}

# Inside its own folder, the package is imported without a scope.
first_block stet | sed 's#local/surfaces#surfaces#' > tmp/readme/main.stet
first_block text > tmp/readme/expected
stet run tmp/readme/main.stet > tmp/readme/printed
diff tmp/readme/expected tmp/readme/printed
