// The reasons and weights of the trucks that a batch calls in.

import masks
import ./blocks { Weights, is_in_lane }
import ./measures { measure_count }
import ./page { page_size }
import ./proofs/bits { are_left }
import ./reading { Reading, most_axles }
import ./reason_bits { ReasonBits }
import ./rules { has_reason, is_stopped, weights_of }
import ./station { Station }
import ./verdict { Reason, are_in_order }

// Why a truck is called in, and where its weights are. One with a flaw has no weights.
data Stop { reasons: ReasonBits, weight_count: u8, first_weight: u32 }

// Stands for a weight that doesn't fit in 16 bits, which is worked out again if it's asked for.
internal const too_heavy = u16.max_value()

internal type Stops {
  stops: List<Stop> = [],
  weights: List<u16> = [],
  internal readonly station: ProofOnly<Station>,
  internal readonly trucks: ProofOnly<List<Reading>> = proof_only([]),
}
  claim @stops.size == @trucks.size <= page_size and @weights.size <= most_axles * @stops.size
  claim every truck in @trucks { is_stopped(@station, truck) }
  claim every at, stop in @stops { are_reasons(stop.reasons, @station, @trucks[at]) }
  claim every at, stop in @stops {
    stop.has_weights(@weights, weights_of(@station, @trucks[at]))
  }

internal spec fn are_reasons(bits: ReasonBits, station: Station, truck: Reading) -> Bool {
  opaque

  bits < 1 << Reason.all.size and every reason: Reason {
    has_bit(bits, Int(reason)) == has_reason(station, truck, reason)
  }
}

spec fn Stop.has_weights(self, kept: [u16], weights: [Int]) -> Bool {
  @weight_count == weights.size
    and @first_weight + weights.size <= kept.size
    and every axle, weight in weights { kept[@first_weight + axle] == min(weight, too_heavy) }
}

internal fn Stops.new(station: ProofOnly<Station>) -> Stops {
  claim result.station == station and result.trucks.size == 0

  Stops { station }
}

// An empty list, with room for as many stops as this one has.
internal fn Stops.emptied(self) -> Stops {
  claim result.station == @station and result.trucks.size == 0

  var empty = Stops { station: @station }
  empty.stops.reserve_exact(@stops.size)
  empty.weights.reserve_exact(@weights.size)
  empty
}

internal inline fn Stops.size(self) -> Size { @stops.size }

// Adds a truck whose weights are in one lane of `rows`.
internal inline fn Stops.add(
  edit self,
  reasons: ReasonBits,
  rows: [Weights],
  lane: masks.Lane16,
  truck: ProofOnly<Reading>,
) {
  proved require @size() < page_size,
    is_stopped(@station, truck),
    are_reasons(reasons, @station, truck)
  proved require is_in_lane(rows, lane, weights_of(@station, truck))
  claim @trucks == old @trucks + [truck]
  claim never panics

  spec weights = weights_of(@station, truck)
  first_weight = u32(@weights.size)
  for axle, row in rows {
    invariant @weights.size == first_weight + axle and (old @weights).is_prefix_of(@weights)
    invariant every done in 0..axle {
      @weights[first_weight + done] == min(weights[done], too_heavy)
    }

    @weights.push(u16.of(row[lane]) else too_heavy)
  }

  @stops.push(Stop { reasons, weight_count: u8(rows.size), first_weight })
  @trucks = proof_only(@trucks + [truck])
}

internal inline fn Stops.add_from(edit self, other: Stops, number: Size) {
  proved require @size() < page_size, other.station == @station, number < other.size()
  claim @trucks == old @trucks + [other.trucks[number]]
  claim never panics

  @stops.push(Stop { ..other.stops[number], first_weight: u32(@weights.size) })
  @weights.extend(other.kept_weights(number))
  @trucks = proof_only(@trucks + [other.trucks[number]])
}

internal inline fn Stops.kept_weights(self, number: Size) -> [u16] {
  proved require number < @size()

  spec weights = weights_of(@station, @trucks[number])

  claim result.size == weights.size
    and every axle, kept in result { kept == min(weights[axle], too_heavy) }

  stop = @stops[number]
  @weights[stop.first_weight..][..stop.weight_count]
}

internal fn Stops.reasons(self, number: Size) -> List<Reason> {
  proved require number < @size()
  claim are_in_order(result)
  claim every reason: Reason {
    result.has(reason) == has_reason(@station, @trucks[number], reason)
  }

  claim never panics
  claim terminates

  bits = @stops[number].reasons

  var reasons = List<Reason>(), left = u64(bits)
  reasons.reserve_exact(measure_count)
  spec var from = 0
  while left != 0 {
    invariant reasons.size <= from <= Reason.all.size and are_left(left, bits, from)
    invariant every reason: Reason {
      reasons.has(reason) == (Int(reason) < from and has_bit(bits, Int(reason)))
    }

    decreases left

    bit = masks.first_set_bit(left)

    reasons.push(Reason.all[bit])
    left = masks.clear_first_set_bit(left)
    spec from = bit + 1
  }

  reasons
}
