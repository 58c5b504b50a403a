// What the screen says about a truck.

// Why a truck is called in. A truck's reasons are always listed in this order.
pub type Reason =
  | incomplete
  | implausible_axle_count
  | implausible_load
  | implausible_spacing
  | implausible_speed
  | implausible_temperature
