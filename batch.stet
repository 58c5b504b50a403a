// Screens every truck in a batch of traffic.

import parallel
import ./kernel { ReasonBits, Scale, Weights, bit_if, bit_of }
import ./station { Limits, Station }
import ./traffic { Segment, Traffic, lanes }
import ./verdict { Reason, Signal, Verdict, Weight }

// A segment's results, in its own layout.
type Results {
  reasons: List<[ReasonBits; lanes]>,  // One row for each block.
  weights: List<Weights>,              // For each block, one row for each axle.
}

// The verdicts on a batch. Trucks are numbered from 0, in the order that they were added. It
// borrows the Traffic, which knows where each truck is.
pub type Screening { traffic: read Traffic, results: List<Results> }

internal fn screen(station: Station, traffic: Traffic) -> Screening {
  scale = Scale(station)
  results =
    parallel.map(traffic.segments, segment => screen_segment(scale, station.limits, segment))
  Screening { traffic, results }
}

simd fn screen_segment(scale: Scale, limits: Limits, segment: Segment) -> Results {
  blocks = segment.conditions.size
  if not scale.accepts(segment.axles) {
    return Results {
      reasons: List.filled(blocks, [bit_of(:implausible_axle_count); lanes]),
      weights: [],
    }
  }

  var reasons = List<[ReasonBits; lanes]>(), weights = List<Weights>()
  reasons.reserve(blocks)
  weights.reserve(blocks * segment.axles)
  for block, conditions in segment.conditions {
    weighed = scale.weigh(conditions, segment.block(block), row => weights.push(row))

    var bits = weighed.flaws
    for k in 0..lanes {
      bits[k] |= bit_if(weighed.single[k] > i32(limits.single), :over_single)
        | bit_if(weighed.tandem[k] > i32(limits.tandem), :over_tandem)
        | bit_if(weighed.tridem[k] > i32(limits.tridem), :over_tridem)
        | bit_if(weighed.quad[k] > i32(limits.quad), :over_quad)
        | bit_if(weighed.total[k] > i32(limits.total), :over_total)
    }

    reasons.push(bits)
  }

  Results { reasons, weights }
}

// The number of trucks.
pub fn Screening.size(self) -> Size { @traffic.size() }

pub fn Screening.signal(self, truck: Size) -> Signal {
  require truck < @size()

  if @reason_bits(truck) == 0 { :pass } else { :pull_in }
}

pub fn Screening.reasons(self, truck: Size) -> List<Reason> {
  require truck < @size()

  bits = @reason_bits(truck)
  Reason.all.filter(reason => (bits & bit_of(reason)) != 0)
}

// The same verdict as screening this truck by itself gives.
pub fn Screening.verdict(self, truck: Size) -> Verdict {
  require truck < @size()

  Verdict { reasons: @reasons(truck), weights: @weights(truck) }
}

fn Screening.reason_bits(self, truck: Size) -> ReasonBits {
  match @traffic.places[truck] {
    :stored(segment, slot) => @results[segment].reasons[slot / lanes][slot % lanes]
    :incomplete => bit_of(:incomplete)
    :impossible_axle_count => bit_of(:implausible_axle_count)
  }
}

// The reasons before `over_single` are the flaws in a reading.
const flaw_bits = bit_of(:over_single) - 1

fn Screening.weights(self, truck: Size) -> List<Weight> {
  :stored(segment, slot) = @traffic.places[truck] else return []
  if (@reason_bits(truck) & flaw_bits) != 0 { return [] }

  axles = @traffic.segments[segment].axles
  first_row = Int(slot / lanes) * axles
  @results[segment].weights[first_row..first_row + axles].map(row => Weight(row[slot % lanes]))
}
