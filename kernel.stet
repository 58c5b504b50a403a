// Corrects and weighs a block of trucks at once, one in each lane. Each `for k in 0..lanes` is a
// few vector instructions. The sums use `+%` to spare them a guard. Their claims are in exact
// arithmetic, so they're proved not to wrap.

part proofs/kernel

import masks
import ./blocks { Block, Weights, is_in_lane, lanes, top_weight }
import ./calibration { unity }
import ./flaws { is_sound }
import ./jobs { Job }
import ./measures {
  Axles, MeasureCount, Weighed, axles_of, bridge_measure, group_is_the_longest_subgroup,
  includes_formula, measure_at, measure_count, profile_of, sums_are_bounded, weight_measure_count,
}
import ./reading { AxleCount, Reading }
import ./reason_bits { ReasonBits, bit_of }
import ./rules { spacings_of, weights_of }
import ./runs { empty_truck_needs_nothing, lane_of, percentages_needed }
import ./scale {
  Scale, cells_give_axles, cells_give_spacings, flaws_follow_the_rules, scaled, times,
}
import ./segment {
  Column, Segment, Slot, TruckCount, cell_of, column_count, is_spacing, load_column, row_size,
  segment_capacity, spacing_column, span_has_cell, speed_column, temperature_column,
}

// One core's room to work on a segment. First `inspect` it. To weigh it, then `load` it and `weigh`
// each of its blocks.
internal type Platform {
  internal readonly flaws: [ReasonBits; segment_capacity] = [0; segment_capacity],
  factors: Column = [0; segment_capacity],
  columns: List<Column> = [],
}

internal fn Platform.new() -> Platform { Platform {} }

// Finds the flaws in each truck's reading, and returns whether there are any.
internal simd fn Platform.inspect(edit self, scale: Scale, segment: Segment) -> Bool {
  claim @has_inspected(scale, segment)
  claim result or every flaws in @flaws { flaws == 0 }
  claim never panics

  @columns.grow_to(column_count(segment.axles), [0; segment_capacity])
  @flaws.fill(0)
  if segment.axles > scale.max_axles {
    @flaws[..segment.size].fill(bit_of(:implausible_axle_count))
    return true
  }

  var has_flaws = false
  for column, span in segment.spans {
    invariant every slot, truck in segment.trucks {
      @flaws[slot] == scale.flaws_before(truck, column)
    }

    invariant every slot in 0..segment_capacity {
      (has_flaws and slot < segment.size) or @flaws[slot] == 0
    }

    // This is why a column whose span is plausible needn't be read.
    prove every slot, truck in segment.trucks {
      span.low <= cell_of(truck, column) <= span.high
    } by {
      span_has_cell(segment, column, slot)
    }

    range = scale.range_of(column)
    if range.covers(span) { continue }
    has_flaws = true
    edit values = @columns[column]
    segment.unpack(column, edit values)
    for slot in 0..segment.size { @flaws[slot] |= range.flaw_in(values[slot]) }
  }

  has_flaws
}

internal spec fn Platform.has_inspected(self, scale: Scale, segment: Segment) -> Bool {
  @columns.size >= segment.spans.size and every slot in 0..segment_capacity {
    @flaws[slot] == if slot < segment.size { scale.flaws_of(segment.trucks[slot]) } else { 0 }
  }
}

// A bit for each truck of one row in which `inspect` found a flaw.
internal inline fn Platform.flawed_in(self, row: Size) -> u64 {
  require row < segment_capacity / row_size
  claim every k in 0..64 {
    has_bit(result, k) == (k < row_size and @flaws[row * row_size + k] != 0)
  }

  masks.bitmask_x32(k => @flaws[row * row_size + k] != 0)
}

// Unpacks the readings and finds their factors. A truck with a flaw gets a factor of 0, and so does
// an empty slot. They then weigh nothing, which is over no limit.
internal simd fn Platform.load(edit self, scale: Scale, job: Job) {
  proved require @has_inspected(scale, job.segment)
  claim @has_loaded(scale, job.segment, job.measures())
  claim never panics

  segment = job.segment
  for column in 0..segment.spans.size {
    invariant @columns.size == old @columns.size
    invariant every done in 0..column { will_do(scale, @columns[done], segment.trucks, done) }
    invariant job.work is not :weigh_with_formula
      or every done in 0..column { is_exact(@columns[done], segment.trucks, done) }

    read_column(scale, job, column, edit @columns[column])
  }

  spec unpacked = @columns
  proof {
    unfold will_do(scale, @columns[speed_column], segment.trucks, speed_column)
    unfold will_do(scale, @columns[temperature_column], segment.trucks, temperature_column)
  }

  look_up(scale, job, edit @columns[speed_column], edit @columns[temperature_column])
  combine(@columns[speed_column], @columns[temperature_column], @flaws, segment.size, edit @factors)
  prove every slot in 0..segment_capacity { @has_truck(scale, segment, slot) } by {
    slot_is_loaded(self, scale, segment, slot)
  }
}

inline fn read_column(scale: Scale, job: Job, column: Size, edit values: Column) {
  proved require column < job.segment.spans.size
  claim will_do(scale, values, job.segment.trucks, column)
  claim job.work is not :weigh_with_formula or is_exact(values, job.segment.trucks, column)

  span = job.segment.spans[column]

  // Usually two axles are close in every truck or in none. Then any one spacing will do, except for
  // the bridge formula.
  are_alike = span.high <= scale.group_spacing or span.low > scale.group_spacing
  if is_spacing(column) and are_alike and job.work is not :weigh_with_formula {
    values.fill(span.low)
  } else {
    job.segment.unpack(column, edit values)
  }
}

// Replaces each speed and temperature with its factor. One that doesn't fit in a byte is a flaw, so
// any factor will do for it.
inline fn look_up(scale: Scale, job: Job, edit speeds: Column, edit temperatures: Column) {
  spec end = job.segment.size.ceil_div(lanes) * lanes

  claim is_looked_up(scale.by_speed, old speeds, speeds, end)
  claim is_looked_up(scale.by_temperature, old temperatures, temperatures, end)

  for block in 0..job.segment.size.ceil_div(lanes) {
    invariant is_looked_up(scale.by_speed, old speeds, speeds, block * lanes)
    invariant is_looked_up(scale.by_temperature, old temperatures, temperatures, block * lanes)

    job.upcoming.prefetch_part(block, segment_capacity / lanes)
    at = block * lanes
    for k in 0..lanes {
      speeds[at + k] = scale.by_speed[u8.wrap(speeds[at + k])]
      temperatures[at + k] = scale.by_temperature[u8.wrap(temperatures[at + k])]
    }
  }
}

inline fn combine(
  by_speed: Column,
  by_temperature: Column,
  flaws: Column,
  size: TruckCount,
  edit factors: Column,
) {
  proved require every slot in 0..size.ceil_div(lanes) * lanes {
    by_speed[slot] <= 2 * unity and by_temperature[slot] <= 2 * unity
  }

  claim every slot in 0..segment_capacity {
    factors[slot]
      == if slot < size and flaws[slot] == 0 {
        times(by_speed[slot], by_temperature[slot])
      } else {
        0
      }
  }

  for block in 0..size.ceil_div(lanes) {
    at = block * lanes

    var row = [u32(0); lanes]
    for k in 0..lanes { row[k] = scaled(by_speed[at + k], by_temperature[at + k]) }
    for k in 0..lanes {
      factors[at + k] = if flaws[at + k] == 0 { u16.wrap(row[k]) } else { 0 }
    }
  }

  factors[size..].fill(0)
}

internal spec fn Platform.has_loaded(
  self,
  scale: Scale,
  segment: Segment,
  measures: MeasureCount,
) -> Bool {
  @columns.size >= segment.spans.size
    and every slot in 0..segment_capacity { @has_truck(scale, segment, slot) }
    and (not includes_formula(measures) or @has_spacings(segment))
}

// The weight of a subgroup that doesn't exist. It stays negative whatever axles are added to it.
const no_subgroup = i32(-1_000_000_000)

// Finds one block's first few measures, and leaves any other at 0. Each axle's corrected weights go
// in `kept`, unless that's empty, which it can't be for the bridge formula.
internal inline fn Platform.weigh(
  self,
  scale: Scale,
  segment: Segment,
  measures: MeasureCount,
  block: Block,
  edit kept: [Weights],
) -> Weighed {
  proved require @has_loaded(scale, segment, measures)
  proved require kept.size == segment.axles or (kept.size == 0 and not includes_formula(measures))

  spec at = block * lanes

  claim every measure in 0..measure_count {
    every k in 0..lanes {
      result[measure][k]
        == if measure < measures {
          measure_at(scale.station, segment.trucks, at + k, measure)
        } else {
          0
        }
    }
  }

  claim every k in 0..min(lanes, segment.size - at) {
    if kept.size > 0 and is_sound(segment.trucks[at + k], scale.station) {
      is_in_lane(kept, k, weights_of(scale.station, segment.trucks[at + k]))
    }
  }

  claim never panics

  prove every slot in at..at + lanes { @weighs_right(scale, segment, slot) } by {
    unfold @has_truck(scale, segment, slot)
  }

  prove every k in 0..lanes { @factors[at + k] <= 4 * unity } by {
    unfold @has_truck(scale, segment, at + k)
  }

  spec trucks = range_list(at, at + lanes).map(slot => @axles_at(scale, segment.axles, slot))
  [single, tandem, tridem, quad, total] =
    @weigh_lanes(scale, segment.axles, block, edit kept, proof_only(trucks))

  prove every k in 0..lanes {
    if includes_formula(measures) {
      lane_of(kept, @columns, block, k).needs()
          == measure_at(scale.station, segment.trucks, at + k, bridge_measure)
        and every row in kept { 0 <= row[k] <= top_weight }
    }
  } by {
    unfold @has_truck(scale, segment, at + k)
    prove trucks[k] == @axles_at(scale, segment.axles, at + k)
    lane_has_its_truck(self, scale, segment, kept, block, k)
  }

  bridge = if includes_formula(measures) {
    percentages_needed(kept, @columns, block)
  } else {
    [0; lanes]
  }

  [single, tandem, tridem, quad, total, bridge]
}

inline fn Platform.weigh_lanes(
  self,
  scale: Scale,
  axles: AxleCount,
  block: Block,
  edit kept: [Weights],
  trucks: ProofOnly<List<Axles>>,
) -> [Weights; weight_measure_count] {
  proved require @columns.size >= column_count(axles),
    kept.size == 0 or kept.size == axles,
    trucks.size == lanes
  proved require every k in 0..lanes {
    @factors[block * lanes + k] <= 4 * unity
      and trucks[k] == @axles_at(scale, axles, block * lanes + k)
  }

  claim every measure in 0..weight_measure_count {
    every k in 0..lanes { result[measure][k] == trucks[k].measure(measure, axles) }
  }

  claim every k in 0..lanes {
    every axle, row in kept { row[k] == trucks[k].weight(axle) }
  }

  claim never panics

  at = block * lanes
  columns = @columns[..column_count(axles)]

  var factor = [u32(0); lanes]
  for k in 0..lanes { factor[k] = @factors[at + k] }

  // These weigh the subgroups of 1, 2, 3 and 4 or more axles that end at the latest axle.
  var last1 = [i32(0); lanes]
  var last2 = [no_subgroup; lanes]
  var last3 = [no_subgroup; lanes]
  var last4 = [no_subgroup; lanes]
  for k in 0..lanes {
    last1[k] = i32.wrap(scaled(columns[load_column(0)][at + k], factor[k]))
  }

  prove every k in 0..lanes { last1[k] == trucks[k].weight(0) } by {
    axle_is_in_its_columns(self, scale, axles, at + k, 0)
  }

  if kept.size > 0 { kept[0] = last1 }

  var single = last1, total = last1
  var tandem = [i32(0); lanes], tridem = [i32(0); lanes], quad = [i32(0); lanes]

  for axle in 1..axles {
    invariant every k in 0..lanes {
      every done in 0..min(axle, kept.size) { kept[done][k] == trucks[k].weight(done) }
    }

    spacings = columns[spacing_column(axle)]
    loads = columns[load_column(axle)]
    for k in 0..lanes {
      invariant every j in 0..lanes {
        is_weighed_to(
          trucks[j],
          if j < k { axle } else { axle - 1 },
          last1[j],
          last2[j],
          last3[j],
          last4[j],
          single[j],
          tandem[j],
          tridem[j],
          quad[j],
          total[j],
        )
      }

      weight = i32.wrap(scaled(loads[at + k], factor[k]))
      is_close = spacings[at + k] <= scale.group_spacing
      proof {
        axle_is_in_its_columns(self, scale, axles, at + k, axle)
        next_axle_is_weighed(
          trucks[k],
          axle,
          weight,
          is_close,
          last1[k],
          last2[k],
          last3[k],
          last4[k],
          single[k],
          tandem[k],
          tridem[k],
          quad[k],
          total[k],
        )
      }

      last4[k] = if is_close { max(last3[k], last4[k]) +% weight } else { no_subgroup }
      last3[k] = if is_close { last2[k] +% weight } else { no_subgroup }
      last2[k] = if is_close { last1[k] +% weight } else { no_subgroup }
      last1[k] = weight
      single[k] = max(single[k], weight)
      tandem[k] = max(tandem[k], last2[k])
      tridem[k] = max(tridem[k], last3[k])
      quad[k] = max(quad[k], last4[k])
      total[k] = total[k] +% weight
    }

    if kept.size > 0 { kept[axle] = last1 }
  }

  [single, tandem, tridem, quad, total]
}
