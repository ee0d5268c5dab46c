#!/bin/sh
# Checks that no call's work or memory grows much faster than the tree, whatever its shape. Stet
# counts both, so a busy machine doesn't change them. With 8 times the nodes and items, n log² n
# grows about 12 times, and a square 64 times.
set -eu

# Prints a call's units of work, and its most bytes of heap.
cost() {
  stet eval tests/growth.tests --cost "$1" |
    sed -n 's/.* \([0-9][0-9]*\) units of work, and \([0-9][0-9]*\) bytes.*/\1 \2/p'
}

# Compares two sizes of a call, in which N stands for the number of nodes.
grows_slowly() {
  set -- "$1" $(cost "$(echo "$1" | sed s/N/20000/)") $(cost "$(echo "$1" | sed s/N/160000/)")
  echo "$1: work $2 to $4, heap $3 to $5"
  test "$4" -le $((12 * $2))
  test "$5" -le $((9 * $3))
}

for form in bushy stringy forest chain star binary comb; do
  grows_slowly "ask_for_counts(:$form, N)"
  grows_slowly "ask_for_tops(:$form, N)"
  grows_slowly "ask_by_weight(:$form, N, 1)"
  grows_slowly "ask_for_labels(:$form, N)"
done

# Weights that are a billion times as large cost the same, to within 1%.
set -- $(cost "ask_by_weight(:bushy, 20000, 2)") $(cost "ask_by_weight(:bushy, 20000, 2000000000)")
echo "large weights: work $1 to $3, heap $2 to $4"
test $((100 * $3)) -le $((101 * $1))
test $((100 * $4)) -le $((101 * $2))
