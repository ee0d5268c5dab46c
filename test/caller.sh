#!/bin/sh
# Checks that a program can use the package on its own types without proving anything about it.
# A `proved require` on a `pub` function would make each caller's release prove the package again
# for those types, which takes minutes and may fail. So such a function has to be `internal`.
set -eu
. test/helpers/scratch_program.sh
cat > src/main.stet << 'END'
import acme/rollups { Tally, Tree }

shared type Parcel { grams: Int }

data Shipment { kilos: F64, words: List<Text> }
Shipment is Ordered

data Scale { grams: Int = 0 }

Scale is Tally {
  fn add(edit self, parcel: Parcel) { @grams += parcel.grams }
  fn remove(edit self, parcel: Parcel) { @grams -= parcel.grams }
}

fn main() {
  tree = Tree.new([none, 0], [(0, Parcel { grams: 500 }), (1, Parcel { grams: 250 })])
  var printed = 0
  shipments = tree.values_by(parcel => {
    printed += 1
    Shipment { kilos: F64(parcel.grams) / 1000.0, words: ["fragile"] }
  })

  Console.print("{printed} {shipments.distinct_counts()} {shipments.modes()[0]?.value.kilos else 0.0}")
  Console.print("{shipments.medians()[0]?.high.kilos else 0.0} {shipments.exclusives().in_branch(1).size}")
  Console.print("{tree.roll_up(Scale {}, (_, scale) => scale.grams)}")

  heavy = tree.weighted_values_by(
    parcel => Shipment { kilos: F64(parcel.grams), words: [] },
    parcel => parcel.grams,
  )

  Console.print("{heavy.top_values(1)[0][0].count} {heavy.percentiles(1, 3)[0]?.kilos else 0.0}")

  named = tree.labelled_values_by(parcel => F64(parcel.grams), parcel => "{parcel.grams}g")
  heavy_named = tree.labelled_weighted_values_by(
    parcel => Shipment { kilos: F64(parcel.grams), words: [] },
    parcel => parcel.grams,
    parcel => "{parcel.grams}g",
  )

  Console.print("{named.top_values(1)[0][0].label} {heavy_named.top_values(1)[0][0].label}")
}
END
stet release
test "$(out/main)" = "2 [2, 1] 0.25
0.5 1
[750, 250]
500 250
250g 500g"

# No proof of the package's was needed, so none was saved.
test ! -e proofs
