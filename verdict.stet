// What the screen says about a truck.
must only panic explicitly

import ./reading { most_axles }

// Why a truck is called in. A truck's reasons are always listed in this order.
pub type Reason =
  | incomplete
  | implausible_axle_count
  | implausible_load
  | implausible_spacing
  | implausible_speed
  | implausible_temperature
  | over_single
  | over_tandem
  | over_tridem
  | over_quad
  | over_total
  | over_bridge

// Whether the reasons are listed in that order, with none twice.
internal spec fn are_in_order(reasons: [Reason]) -> Bool {
  every j in 0..reasons.size {
    every i in 0..j { Int(reasons[i]) < Int(reasons[j]) }
  }
}

internal proof fn reasons_have_one_order(a: [Reason], b: [Reason]) {
  require are_in_order(a), are_in_order(b)
  require every reason: Reason { a.has(reason) == b.has(reason) }
  decreases a.size
  claim a == b

  if a.size == 0 or b.size == 0 {} else {
    prove b.has(a[0]) and a.has(b[0])
    reasons_have_one_order(a[1..], b[1..])
  }
}

pub type Signal = pass | pull_in

// An axle's corrected weight, in pounds.
pub type Weight = Int where 0 <= it <= 260_000

// Two or more consecutive axles, as the bridge formula judges them.
pub data Run {
  first: Int,  // Axles count from 0 at the front, and both ends are in the run.
  last: Int,
  weight: Int,
  allowance: Int,  // What the formula allows, before the station's percentage.
}

pub data Verdict {
  reasons: List<Reason>,
  weights: List<Weight>,   // One for each axle, or none at all if the reading can't be trusted.
  worst_run: Run? = none,  // The axles to weigh, if the truck has `over_bridge`.
} where weights.size <= most_axles

pub fn Verdict.signal(self) -> Signal {
  if @reasons.is_empty() { :pass } else { :pull_in }
}

// The truck's corrected total weight, or none if its reading can't be trusted.
pub fn Verdict.total(self) -> Int? {
  if @weights.is_empty() { none } else { @weights.sum() }
}
