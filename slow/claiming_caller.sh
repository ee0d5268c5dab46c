#!/bin/sh
# Checks that a program whose own claims rely on the package's can be released. It has to prove
# those again, as an importer, and that can fail where the package's own `stet prove` passes.
# Run it from the project's top. With no cache it takes a few minutes.
set -eu
package=$PWD
program=$(mktemp -d)
trap 'rm -rf "$program"' EXIT
cd "$program"
stet new . tool empty > /dev/null
stet add "$package" acme/rollups > /dev/null
cat > src/main.stet << 'END'
import acme/rollups { Tree }

fn counts(parents: [Int?], items: [(Int, Int)]) -> List<Int> {
  claim if succeeds { result.size == parents.size }

  Tree.new(parents, items).values_by(value => value).distinct_counts()
}

fn main() { Console.print("{counts([none, 0], [(0, 7), (1, 8)])}") }
END
stet release
test "$(out/main)" = "[2, 1]"
