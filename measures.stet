// A measure is the number that one limit applies to: a truck's heaviest axle, tandem, tridem or
// larger group, its total, or the bridge percentage that it needs. A batch and a replay find these
// for each truck, and then only compare them with limits.

part proofs/measures

import ./blocks { Values, top_weight }
import ./flaws { is_sound }
import ./reading { Reading }
import ./rules {
  closeness, has_reason, has_subgroup_over, is_over, is_stopped, spacings_of, weights_of,
}
import ./runs { Profile, need_decides_the_formula, top_percentage }
import ./station { Limit, Limits, Station }
import ./verdict { Reason }

// The reason for being over each measure's limit.
internal const overloads: [Reason; 6] = [
  :over_single,
  :over_tandem,
  :over_tridem,
  :over_quad,
  :over_total,
  :over_bridge,
]

internal const measure_count = overloads.size

// A measure's place in that table.
internal type Measure = Int where 0 <= it < measure_count

// The weights come first, so that a weighing can stop short of the bridge formula.
internal const weight_measure_count = 5
internal const bridge_measure: Measure = 5

// How many measures a weighing finds: just the weights, or all of them.
internal type MeasureCount = Int where weight_measure_count <= it <= measure_count

internal inline fn includes_formula(measures: MeasureCount) -> Bool { bridge_measure < measures }

// An array with an item for each measure. This is quicker than `arrays.filled_by`, which shows in a
// replay of a few trucks.
internal inline fn for_each_measure<T>(make: fn(Measure) -> T) -> [T; measure_count] {
  [make(0), make(1), make(2), make(3), make(4), make(5)]
}

// No truck needs this much. It's kept small because a replay's limits then sort faster.
const unlimited_percentage = top_percentage + 1

// Each measure's limit. With the formula off, there's no limit on the percentage that a truck
// needs.
internal fn by_measure(limits: Limits) -> [Limit; measure_count] {
  bridge: Limit = if limits.bridge is :on(percentage) { percentage } else { unlimited_percentage }
  [limits.single, limits.tandem, limits.tridem, limits.quad, limits.total, bridge]
}

// Every measure of each truck in a block.
internal type Weighed = [Values; measure_count]
