#!/bin/sh
# Checks that no call's work or memory grows much faster than the tree, whatever its shape. Stet
# counts both, so a busy machine doesn't change them. With 8 times the nodes and items, n log² n
# grows about 12 times, and a square 64 times.
set -eu

# Prints the units of work, and the most bytes of heap.
cost() {
  stet eval rollups.stet --cost "ask_everything(:$1, $2)" |
    sed -n 's/.* \([0-9][0-9]*\) units of work, and \([0-9][0-9]*\) bytes.*/\1 \2/p'
}

for form in bushy stringy forest chain star binary comb; do
  set -- $(cost $form 20000) $(cost $form 160000)
  echo "$form: work $1 to $3, heap $2 to $4"
  test "$3" -le $((12 * $1))
  test "$4" -le $((9 * $2))
done
