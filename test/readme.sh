#!/bin/sh
# Follows README.md's first example in a new folder, and checks that it prints what README.md says.
set -eu

package=$PWD
folder=$(mktemp -d)
trap 'rm -rf "$folder"' EXIT

# Prints README.md's first block in a language.
block() {
  awk -v fence="\`\`\`$1" 'inside && /^```/ { exit } inside; $0 == fence { inside = 1 }' \
    "$package/README.md"
}

cd "$folder"
eval "$(block sh | sed 's/DIR/"$package"/')"
block stet > src/main.stet
stet run > "$folder/printed"
test -s "$folder/printed"
block text | diff - "$folder/printed"
