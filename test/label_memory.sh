#!/bin/sh
# Checks that a long label takes no more memory for being on many items. Stet counts the heap, so
# neither the machine nor its load changes the numbers.
set -eu

# Prints a call's most bytes of heap, or nothing if the call doesn't return true.
heap() {
  stet eval tests/label_memory.tests --cost "$1" |
    sed -n '/ => true$/ { n; s/.* and \([0-9][0-9]*\) bytes.*/\1/p; }'
}

takes_at_most() {
  bytes=$(heap "$2")
  echo "$2: heap $bytes, of at most $1"
  test "$bytes" -le "$1"
}

takes_at_most 300000000 "one_label_on_a_chain(300_000, 10_000, false)"
takes_at_most 300000000 "one_label_on_a_chain(300_000, 10_000, true)"
takes_at_most 300000000 "one_label_on_a_chain(30_000, 100_000, false)"
takes_at_most 300000000 "one_label_on_a_chain(30_000, 100_000, true)"
takes_at_most 300000000 "a_hundred_descriptions(1_000_000)"

# However 200 labels are repeated among 600,000 items, longer ones may take 5 times their total size
# more than those of 8 bytes do, and a fixed 40 MB.
for spread in same in_turn in_blocks scattered among_short after_short before_short; do
  for is_weighted in false true; do
    short=$(heap "spread_labels(:$spread, 600_000, 8, $is_weighted)")
    test "$short" -gt 0
    for size in 128 2000; do
      takes_at_most $((short + 5 * 200 * size + 40000000)) \
        "spread_labels(:$spread, 600_000, $size, $is_weighted)"
    done
  done
done
