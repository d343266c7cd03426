#!/bin/sh
# Runs README.md's examples as a user would, in a new project that adds this package. Each has to
# be releasable, and then has to print what the comments beside its `Console.print` calls say.
set -eu

package=$(pwd)
work=$(mktemp -d)
trap 'rm -rf "$work"' EXIT
cd "$work"

stet new user tool empty
cd user
stet add "$package" streams/reorder
awk '/^```/ { inside = /^```stet$/; count += inside; next } inside { print > ("../example" count) }' \
  "$package/README.md"

for example in ../example*; do
  cp "$example" src/main.stet
  sed -n 's|.*Console\.print(.*) *// ||p' src/main.stet > ../expected
  test -s ../expected

  stet release
  out/main > ../printed
  diff ../expected ../printed
done

# README.md names the calls that `must not panic` rejects, so it has to accept these.
cat > src/main.stet <<'END'
import streams/reorder

must not panic

fn main() {
  pattern = reorder.transpose(2, 3)
  frames = pattern.for_frames(7)
  Console.print("{pattern.reorder_frame([1, 2, 3, 4, 5, 6, 7])}")
  Console.print("{frames.quiet_time(7)} {frames.damage(7, 0, 3).size}")
}
END
stet release
