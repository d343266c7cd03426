#!/bin/sh
# Runs README.md's examples as a user would, in a new project that adds this package. Each has to
# be releasable, and then has to print what the comments beside its `Console.print` calls say.
set -eu

package=$(pwd)
work=$(mktemp -d)
trap 'rm -rf "$work"' EXIT
cd "$work"

stet new user tool empty
cd user
stet add "$package" streams/reorder
awk '/^```/ { inside = /^```stet$/; count += inside; next } inside { print > ("../example" count) }' \
  "$package/README.md"

for example in ../example*; do
  cp "$example" src/main.stet
  sed -n 's|.*Console\.print(.*) *// ||p' src/main.stet > ../expected
  test -s ../expected

  stet release
  out/main > ../printed
  diff ../expected ../printed
done
