#!/bin/sh
# Runs each of README.md's examples as a program of its own, and proves it.
#
# A program proves some of this package's claims again, without the searches that proofs/found/ has
# saved. So a proof that only just passes here can stop a user's release.
set -eu

package=$PWD
work=$(mktemp -d)
trap 'rm -rf "$work"' EXIT

stet new "$work/game" tool empty
cd "$work/game"
rm -f src/main.tests
echo '  may edit last.bmp' >> package.stet
stet add "$package" toy/polycon

for example in 1 2 3; do
  awk -v wanted="$example" '
    /^```/ { inside = $0 == "```stet" && ++seen == wanted; next }
    inside
  ' "$package/README.md" > src/main.stet

  rm -f last.bmp
  stet run src/main.stet
  test "$(wc -c < last.bmp)" -eq $((54 + 320 * 240 * 2))
  stet prove
done
