#!/bin/sh
# Releases the README's example from a project of its own, as a user would.
set -eu

package=$PWD
project=$(mktemp -d)
trap 'rm -rf "$project"' EXIT
cd "$project"

stet new . tool empty > /dev/null
stet add "$package" local/supersequence > /dev/null
sed -n '/^```stet$/,/^```$/p' "$package/README.md" | grep -v '^```' > src/main.stet
stet release > release.log 2>&1 || { cat release.log; exit 1; }

if grep '^Proved' release.log; then
  echo "An importer has to redo the package's proofs. Is there a proved require on a pub function?"
  exit 1
fi

out/main > printed
diff - printed <<END
cut drill paint drill
[[0, 2, 3], [1, 2]]
13, at least 13
unchanged: true
buy pack for 3
take out [3], add 1
[1, 2, 3, 4, 5]
END
