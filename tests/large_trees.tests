// Compares every query with a fresh count, on trees that are large enough to be worked on in chunks
// and jobs.
import random
import ../test/helpers/forms { Form }
import ../tree/samples { Sample }
import ./odd_values { float_pair_of }
import ./reports { fresh_report, repeated, reports, small_weights, weighted_reports }

// Some values are common, and others only occur near one node, so that they're exclusive.
fn large_sample(form: Form, nodes: Int, items: Int, seed: u32) -> Sample {
  var rng = random.new(seed)
  variety = [3, 100, 5_000, 1_000_000][rng.below(4)]
  Sample {
    parents: form.parents(nodes, seed),
    items: List.filled_by(items, _ => {
      node = Int(rng.below(1 + rng.below(nodes)))
      (node, 10 * if rng.below(4) == 0 { -(node + rng.below(3)) } else { rng.below(variety) })
    }),
  }
}

test "large trees give a fresh count" (form: Form, seed: u32) {
  set_time_limit(120s)
  var rng = random.new(~seed)
  (nodes, items) = [(300, 3_000), (5_000, 9_000), (40, 40_000)][rng.below(3)]
  sample = large_sample(form, nodes, items, seed)
  found = reports(sample, float_pair_of)
  for node in [0, 1, 2, rng.below(20), rng.below(nodes)] {
    expect found[node] == fresh_report(sample, node, float_pair_of)
  }
}

test "large weighted trees give a fresh count of the items repeated" (form: Form, seed: u32) {
  set_time_limit(120s)
  var rng = random.new(~seed)
  (nodes, items) = [(300, 3_000), (5_000, 9_000), (40, 40_000)][rng.below(3)]
  (sample, weights) = (large_sample(form, nodes, items, seed), small_weights(items, seed))
  found = weighted_reports(sample, weights, float_pair_of)
  plain = repeated(sample, weights)
  for node in [0, 2, rng.below(nodes)] {
    expect found[node] == fresh_report(plain, node, float_pair_of)
  }
}
