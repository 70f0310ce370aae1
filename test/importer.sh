#!/bin/sh
# Runs each of README.md's examples as a program of its own, checks what it prints, and proves it.
#
# A program proves some of this package's claims again, without the searches that proofs/found/ has
# saved. So a proof that only just passes here can stop a user's release.
set -eu

package=$PWD
work=$(mktemp -d)
trap 'rm -rf "$work"' EXIT

stet new "$work/game" tool empty
cd "$work/game"
rm -f src/main.tests
echo '  may edit last.bmp' >> package.stet
stet add "$package" toy/polycon

# Prints a block of an example: `stet` is its code, and `text` is what it prints, if anything.
block() {
  awk -v wanted="$1" -v kind="$2" '
    $0 == "```stet" { example++ }
    /^```/ { inside = $0 == "```" kind && example == wanted; next }
    inside
  ' "$package/README.md"
}

for example in 1 2; do
  block "$example" stet > src/main.stet
  rm -f last.bmp
  stet run src/main.stet > "$work/printed"
  block "$example" text | diff - "$work/printed"
  test "$(wc -c < last.bmp)" -eq $((54 + 320 * 240 * 2))
  stet prove
done
