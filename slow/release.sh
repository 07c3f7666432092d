#!/bin/sh
# Releases every_call.stet and each of README.md's examples as a user would, in a new tool that adds
# the package, and checks that it prints what its comments show. Run it from the project's top, after
# changing any claim or proof. Each release takes minutes.
#
# `stet add` leaves out proofs/, so a release has to find every proof again. `--fresh` keeps this
# machine's cache from helping.
set -eu

package=$PWD
work=$(mktemp -d)
trap 'rm -rf "$work"' EXIT

# Reads a main program, and releases and runs it.
release() {
  echo "releasing $1"
  stet new "$work/$1" tool > /dev/null
  cd "$work/$1"
  rm -r src/rules.stet src/main.tests test
  cat > src/main.stet
  stet add "$package" plots/legend > /dev/null
  stet release --fresh -o out/program
  sed -n 's|.*Console\.print(.*)  // ||p' src/main.stet > expected
  test -s expected
  out/program > printed
  diff expected printed
}

sed 's|^import legend|import plots/legend|' slow/every_call.stet | (release every_call)

# That covers the claims that its calls rely on. This covers all the others.
(cd "$work/every_call" && rm -rf proofs && stet prove deps --fresh)

for number in $(seq "$(grep -c '^```stet$' README.md)"); do
  awk -v wanted="$number" '/^```/ { on = $0 == "```stet" && ++seen == wanted; next } on' README.md |
    (release "example$number")
done
