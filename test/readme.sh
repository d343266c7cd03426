#!/bin/sh
# Runs README.md's examples as a user would, in a new project that adds this package. Each has to
# be releasable, and then has to print what the comments beside its `Console.print` calls say.
set -eu

package=$(pwd)
work=$(mktemp -d)
trap 'rm -rf "$work"' EXIT
cd "$work"

stet new user tool empty
cd user
stet add "$package" streams/reorder
awk '/^```/ { inside = /^```stet$/; count += inside; next } inside { print > ("../example" count) }' \
  "$package/README.md"

for example in ../example*; do
  cp "$example" src/main.stet
  sed -n 's|.*Console\.print(.*) *// ||p' src/main.stet > ../expected
  test -s ../expected

  stet release
  out/main > ../printed
  diff ../expected ../printed
done

# README.md names the calls that `must not panic` rejects, so it has to accept these.
cat > src/main.stet <<'END'
import streams/reorder

must not panic

fn main() {
  pattern = reorder.transpose(2, 3)
  frames = pattern.for_frames(7)
  Console.print("{pattern.reorder_frame([1, 2, 3, 4, 5, 6, 7])}")
  Console.print("{frames.quiet_time(7)} {frames.damage(7, 0, 3).size}")
}
END
stet release

# README.md says that a user's own function can claim that it never panics. Such claims are proved
# again in the user's project, so the package's own proofs can pass while these fail.
cat > src/main.stet <<'END'
import streams/reorder { Length, Pattern, Reorderer }

must only panic explicitly

fn survived(pattern: Pattern, size: Length) -> Int {
  claim never panics
  claim terminates
  claim if succeeds and size > 1 {
    every codeword: Int { pattern.schedule().hits_at_most(size, codeword, result, 1) }
  }

  if pattern.longest_burst_survived(size, 1) is :up_to(length) { length } else { 0 }
}

fn main() {
  pattern = reorder.transpose(2, 3)
  var receiver = Reorderer<u16>.undoing(pattern)
  Console.print("{survived(pattern, 5)} {receiver.step(1) else 0}")
}
END
stet release
