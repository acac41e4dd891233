#!/bin/sh
# Runs each of README.md's examples in a project that imports the package, as a user's would, and
# compares what it prints with the text below it. Code in this folder sees more than a user's does.
set -eu

package=$PWD
work=$(mktemp -d)
trap 'rm -rf "$work"' EXIT

# Prints the README's nth block in this language.
block() {
  awk -v start="\`\`\`$1" -v n="$2" '
    /^```/ { inside = ($0 == start && ++seen == n); next }
    inside
  ' "$package/README.md"
}

stet new "$work/user" tool empty > /dev/null
cd "$work/user"
stet add "$package" my/labels > /dev/null

count=$(grep -c '^```stet$' "$package/README.md")
for n in $(seq "$count"); do
  block stet "$n" > src/main.stet
  block text "$n" > "$work/expected"
  stet run src/main.stet > "$work/printed"
  diff "$work/expected" "$work/printed"
done
