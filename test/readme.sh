#!/bin/sh
# Checks that README.md's examples run as shown, and that its sum of floats is right.
set -eu
. test/helpers/scratch_program.sh
awk '/^```$/ { file = "" } file { print > file } /^```stet$/ { file = "example" ++count ".txt" }' \
  "$package/README.md"

# Each line that an example prints is one of its comments, in the same order.
for example in example*.txt; do
  cp "$example" src/main.stet
  stet run src/main.stet > printed
  cat printed
  test -s printed
  sed -n 's|.*  // ||p' "$example" | grep -F -x -f printed | diff - printed
done

example=$(grep -l '^Sum is Tally' example*.txt) || { echo "README.md has no sum of floats"; exit 1; }
cp "$example" src/main.stet
cat > src/main.tests << 'END'
fn sums(parents: [Int?], items: [(Int, F64)]) -> List<F64> {
  Tree.new(parents, items).roll_up(Sum {}, (_, sum) => sum.value())
}

test "an infinity stays in its own branch" {
  infinity = F64.infinity()
  expect sums([none, 0, 0], [(1, 1.0), (1, 2.0), (2, infinity)]) == [infinity, 3.0, infinity]
}

test "so does a rounding error" {
  expect sums([none, none], [(1, 0.1), (1, 0.2)]) == [0.0, 0.30000000000000004]
}

const odd_floats: List<F64> = [
  0.0, -0.0, 0.1, 0.2, 1.0, 1e16, -1e16, 5e-324, F64.max_value(), -F64.max_value(),
  F64.infinity(), -F64.infinity(), 0.0 / 0.0,
]

test "each branch's sum is that of its own numbers, rounded once" (
  links: List<u8?>,
  drawn: List<(u8, u8, F64?)>,
) {
  // Each parent comes before its children.
  var parents: List<Int?> = [none]
  for link in links { parents.push(link.map(number => Int(number) % parents.size)) }
  items = drawn.map(((node, odd, x)) => {
    (Int(node) % parents.size, x else odd_floats[Int(odd) % odd_floats.size])
  })

  var inside = List.filled(parents.size, List<F64>())
  for (node, x) in items {
    var at: Int? = node
    while at is some(above) {
      inside[above].push(x)
      at = parents[above]
    }
  }

  for node, sum in sums(parents, items) {
    fresh = math.exact_sum(inside[node])
    expect sum == fresh or (sum.is_nan() and fresh.is_nan())
  }
}
END
stet test
