#!/bin/sh
# Follows README.md in a new project, and checks that its first program prints what it says.
set -e

folder=$(mktemp -d)
trap 'rm -rf "$folder"' EXIT

package=$PWD

# Prints README.md's first block in this language.
first_block() {
  awk -v fence="\`\`\`$1" 'inside && /^```/ { exit } inside; $0 == fence { inside = 1 }' \
    "$package/README.md"
}

stet new "$folder/program" tool empty
cd "$folder/program"
stet add "$package" studio/broker
echo '  may use Clock, tasks' >> package.stet
first_block stet > src/main.stet
first_block text > "$folder/expected"

stet build src/main.stet -o "$folder/example"
timeout 120 "$folder/example" > "$folder/output"
diff "$folder/expected" "$folder/output"
