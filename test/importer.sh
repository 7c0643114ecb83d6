#!/bin/sh
# Releases each of the README's examples from a project of its own, as a user would, and checks that
# it prints what the README shows.
set -eu

package=$PWD
project=$(mktemp -d)
trap 'rm -rf "$project"' EXIT
cd "$project"

# Prints the README's block with this language and number.
block() {
  awk -v fence="\`\`\`$1" -v wanted="$2" '
    /^```/ { inside = ($0 == fence && ++seen == wanted); next }
    inside
  ' "$package/README.md"
}

stet new . tool empty > /dev/null
stet add "$package" local/supersequence > /dev/null

examples=$(grep -c '^```stet$' "$package/README.md")
for example in $(seq "$examples"); do
  block stet "$example" > src/main.stet
  stet release > release.log 2>&1 || { cat release.log; exit 1; }

  if grep '^Proved' release.log; then
    echo "An importer has to redo the package's proofs. Is there a proved require on a pub function?"
    exit 1
  fi

  out/main > printed
  block text "$example" | diff - printed
done
