// Vector code takes a segment a block at a time, with one truck in each lane.

import masks
import ./segment { segment_capacity }

// The number of trucks in a block, which are weighed at once.
internal const lanes = 16

// A block's number in its segment.
internal type Block = Int where 0 <= it < segment_capacity / lanes

// One corrected weight for each truck in a block.
internal type Weights = [i32; lanes]

// One measure of each truck in a block, in pounds or as a percentage. It's 0 where the truck has no
// such group.
internal type Values = [i32; lanes]

// No stored load times any factor comes to more.
internal const top_weight = 262_140

internal spec fn is_in_lane(rows: [Weights], lane: masks.Lane16, weights: [Int]) -> Bool {
  rows.size == weights.size and every axle, row in rows { row[lane] == weights[axle] }
}
