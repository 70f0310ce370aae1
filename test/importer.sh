#!/bin/sh
# Runs README.md's example as a program of its own, and proves it.
#
# A program proves some of this package's claims again, without the searches that proofs/found/ has
# saved. So a proof that only just passes here can stop a user's release.
set -eu

package=$PWD
work=$(mktemp -d)
trap 'rm -rf "$work"' EXIT

stet new "$work/game" tool empty
cd "$work/game"
rm -f src/main.tests
sed -n '/^```stet$/,/^```$/p' "$package/README.md" | grep -v '^```' > src/main.stet
echo '  may edit last.bmp' >> package.stet
stet add "$package" toy/polycon

stet run src/main.stet
test "$(wc -c < last.bmp)" -eq $((54 + 320 * 240 * 2))
stet prove
