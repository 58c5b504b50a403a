// Corrects and weighs a block of trucks at once, one in each lane. Each `for k in 0..lanes` is a
// few vector instructions. The sums use `+%` to spare them a guard. Their claims are in exact
// arithmetic, so they're proved not to wrap.

part proofs/kernel

import masks
import ./blocks { Block, Weights, is_in_lane, lanes, top_weight }
import ./bridge { allowance_for, least_allowance, lighter_and_longer_runs_fit, tandem_span }
import ./calibration { CombinedFactor, unity }
import ./measures {
  Axles, MeasureCount, Weighed, axles_of, bridge_measure, group_is_the_longest_run,
  includes_formula, is_within, is_within_formula, is_within_weights, measure_at, measure_count,
  measure_of, profile_of, sums_are_bounded, weight_measure_count, worse_axles_measure_more,
}
import ./reading { AxleCount, Reading, has_flaw, is_entry_plausible, is_sound }
import ./reason_bits { ReasonBits, bit_if, bit_of, reason_can_be_added }
import ./rules { excess_of, spacings_of, temperature_of, weights_of }
import ./runs { empty_truck_needs_nothing, lane_of, need_decides_the_formula, percentages_needed }
import ./segment {
  Column, Segment, Slot, Span, TruckCount, cell_of, column_count, has_axles, is_spacing,
  load_column, lowest_temperature, row_size, segment_capacity, spacing_column, span_has_cell,
  speed_column, temperature_column,
}
import ./station { Limits, Percentage, Station }
import ./traffic { Binned }
import ./verdict { Reason }

// The stored values that a station believes in one column, and the reason that it gives any other.
data Range { low: u16, high: u16, flaw: Reason }

fn Range.new(low: Int, high: Int, flaw: Reason) -> Range {
  Range { low: u16(low), high: u16(high), flaw }
}

spec fn Range.runs(self, low: Int, high: Int, flaw: Reason) -> Bool {
  @low == low and @high == high and @flaw == flaw
}

inline fn Range.flaw_in(self, value: u16) -> ReasonBits {
  bit_if((value < @low) | (value > @high), @flaw)
}

inline fn Range.covers(self, span: Span) -> Bool { @low <= span.low and span.high <= @high }

// The settings that weighing depends on, in the widths that the lanes have. The limits aren't among
// them, so a replay can weigh a truck once and then try it against many.
internal type Scale {
  // The factor for each stored speed and temperature, or 0 for one that's implausible. While a
  // temperature is entered, every plausible one has the entered one's factor.
  by_speed: [u16; 256],
  by_temperature: [u16; 256],
  max_axles: Int,
  loads: Range,
  spacings: Range,
  speeds: Range,
  temperatures: Range,
  group_spacing: u16,
  internal readonly station: ProofOnly<Station>,
}
  claim every at in 0..256 {
    @by_speed[at] <= 2 * unity and @by_temperature[at] <= 2 * unity
  }
  claim every speed in @station.plausible.min_speed..@station.plausible.max_speed + 1 {
    @by_speed[speed] == @station.calibration.by_speed.factor_at(speed)
  }
  claim every degrees in @station.plausible.min_temperature
      ..@station.plausible.max_temperature + 1 {
        @by_temperature[degrees - lowest_temperature]
          == @station.calibration.by_temperature.factor_at(@station.pavement_temperature(degrees))
      }
  claim @max_axles == @station.plausible.max_axles and @group_spacing == @station.group_spacing
  claim @loads.runs(@station.plausible.min_load, @station.plausible.max_load, :implausible_load)
  claim @spacings.runs(
    @station.plausible.min_spacing, @station.plausible.max_spacing, :implausible_spacing,
  )
  claim @speeds.runs(@station.plausible.min_speed, @station.plausible.max_speed, :implausible_speed)
  claim if is_entry_plausible(@station) {
    @temperatures.runs(
      @station.plausible.min_temperature - lowest_temperature,
      @station.plausible.max_temperature - lowest_temperature,
      :implausible_temperature,
    )
  } else {
    @temperatures.runs(1, 0, :implausible_temperature)
  }

internal fn Scale.new(station: Station) -> Scale {
  claim result.station == station
  claim never panics

  plausible = station.plausible

  var by_speed = [u16(0); 256], by_temperature = [u16(0); 256]
  for speed in plausible.min_speed..=plausible.max_speed {
    by_speed[speed] = u16(station.calibration.by_speed.factor_at(speed))
  }

  for degrees in plausible.min_temperature..=plausible.max_temperature {
    by_temperature[degrees - lowest_temperature] =
      u16(station.calibration.by_temperature.factor_at(station.pavement_temperature(degrees)))
  }

  temperatures = if station.doubts_entered_temperature() {
    Range(1, 0, :implausible_temperature)  // This is empty, so every truck gets the flaw.
  } else {
    Range(
      plausible.min_temperature - lowest_temperature,
      plausible.max_temperature - lowest_temperature,
      :implausible_temperature,
    )
  }

  Scale {
    by_speed,
    by_temperature,
    max_axles: plausible.max_axles,
    loads: Range(plausible.min_load, plausible.max_load, :implausible_load),
    spacings: Range(plausible.min_spacing, plausible.max_spacing, :implausible_spacing),
    speeds: Range(plausible.min_speed, plausible.max_speed, :implausible_speed),
    temperatures,
    group_spacing: u16(station.group_spacing),
    station: proof_only(station),
  }
}

fn Scale.range_of(self, column: Size) -> Range {
  if column == speed_column { return @speeds }
  if column == temperature_column { return @temperatures }
  if is_spacing(column) { @spacings } else { @loads }
}

// The factor for a stored speed and temperature that are plausible.
internal fn Scale.factor(self, speed: u16, temperature: u16) -> CombinedFactor {
  spec plausible = @station.plausible
  spec degrees = lowest_temperature + temperature

  proved require plausible.min_speed <= speed <= plausible.max_speed
  proved require plausible.min_temperature <= degrees <= plausible.max_temperature
  claim result == @station.calibration.factor(speed, @station.pavement_temperature(degrees))
  claim never panics

  scaled(@by_speed[speed], @by_temperature[temperature])
}

// Whether a truck in the segment could be over a weight limit. It weighs an imaginary truck that's
// as bad as any that's believed: each axle has the greatest load and factor, and the shortest
// spacing.
simd fn Scale.may_be_over(self, segment: Segment, limits: Limits) -> Bool {
  claim result or every truck in segment.trucks { is_within_weights(@station, truck, limits) }
  claim never panics

  if segment.axles > @max_axles { return false }

  by_speed = greatest_in(@by_speed, segment.spans[speed_column])
  by_temperature = greatest_in(@by_temperature, segment.spans[temperature_column])
  factor = scaled(by_speed, by_temperature)
  spec worst = @worst_in(segment, factor)

  // These are the size and weight of the group so far, and the weights of the last two axles.
  var group_size = 0, group = 0, last = 0, second_last = 0, total = 0
  for axle in 0..segment.axles {
    invariant group_size == if axle == 0 { 0 } else { worst.group_size(axle - 1) }
    invariant group == worst.group_weight(axle - 1) and total == worst.measure(4, axle)
    invariant last == worst.weight(axle - 1) and second_last == worst.weight(axle - 2)
    invariant worst.measure(0, axle) <= limits.single and worst.measure(1, axle) <= limits.tandem
    invariant worst.measure(2, axle) <= limits.tridem and worst.measure(3, axle) <= limits.quad

    weight = @greatest_weight(segment, axle, factor)
    prove weight == worst.weight(axle)
    prove worst.is_joined(axle) == (axle > 0 and segment.spans[2 * axle + 1].low <= @group_spacing)
    if axle > 0 and segment.spans[spacing_column(axle)].low > @group_spacing {
      (group_size, group) = (0, 0)
    }

    group_size += 1
    group += weight
    total += weight
    if weight > limits.single
        or (group_size >= 2 and last + weight > limits.tandem)
        or (group_size >= 3 and second_last + last + weight > limits.tridem)
        or (group_size >= 4 and group > limits.quad) {
      return true
    }

    (second_last, last) = (last, weight)
  }

  prove every slot, truck in segment.trucks {
    total > limits.total or is_within_weights(@station, truck, limits)
  } by {
    no_truck_is_worse(self, segment, by_speed, by_temperature, slot)
  }

  total > limits.total
}

// Whether a truck in the segment could be over the bridge formula, going by the same imaginary one.
// A real truck's longer spacings could take a pair past 96 in, or part its tandems. So every run is
// judged here, and none gets the exception for two tandems.
simd fn Scale.may_break_formula(self, segment: Segment, percentage: Percentage) -> Bool {
  claim result
    or every truck in segment.trucks { measure_of(@station, truck, bridge_measure) <= percentage }
  claim never panics

  if segment.axles > @max_axles { return false }

  by_speed = greatest_in(@by_speed, segment.spans[speed_column])
  by_temperature = greatest_in(@by_temperature, segment.spans[temperature_column])
  factor = scaled(by_speed, by_temperature)

  for first in 0..segment.axles {
    // The runs that start further forward all fit.
    invariant every done in 0..first {
      every last in done + 1..segment.axles {
        @worst_run_fits(segment, factor, percentage, done, last)
      }
    }

    var weight = @greatest_weight(segment, first, factor), span = 0
    for last in first + 1..segment.axles {
      invariant weight == @top_weight_of(segment, factor, first, last - 1)
        and span == low_span_of(segment, first, last - 1)
      invariant every done in first + 1..last {
        @worst_run_fits(segment, factor, percentage, first, done)
      }

      weight += @greatest_weight(segment, last, factor)
      span += segment.spans[spacing_column(last)].low
      shortest_judged = if last == first + 1 { max(span, tandem_span + 1) } else { span }
      allowance = allowance_for(last + 1 - first, shortest_judged, false)
      if 100 * weight > percentage * allowance { return true }
    }
  }

  prove every slot, truck in segment.trucks {
    measure_of(@station, truck, bridge_measure) <= percentage
  } by {
    no_truck_needs_more(self, segment, by_speed, by_temperature, percentage, slot)
  }

  false
}

inline fn Scale.greatest_weight(self, segment: Segment, axle: Size, factor: u32) -> Int {
  proved require axle < segment.axles, factor <= 4 * unity

  Int(scaled(min(segment.spans[load_column(axle)].high, @loads.high), factor))
}

inline fn greatest_in(factors: [u16; 256], span: Span) -> u16 {
  proved require every factor in factors { factor <= 2 * unity }
  claim is_top_of(factors, span, result) and result <= 2 * unity

  var greatest = u16(0)
  for at in 0..256 {
    is_inside = (span.low <= u16(at)) & (u16(at) <= span.high)
    greatest = max(greatest, if is_inside { factors[at] } else { 0 })
  }

  greatest
}

// What a segment needs. Every one is inspected for flaws, and each case adds to the one before it.
internal type Work = inspect | weigh | weigh_with_formula

internal data Job {
  bin: Size,
  segment: read Segment,
  work: Work,
  upcoming: read Segment,  // The next that needs weighing, which is worth loading ahead of time.
}

// How many of the measures its weighing has to find.
internal inline fn Job.measures(self) -> MeasureCount {
  if @work is :weigh_with_formula { measure_count } else { weight_measure_count }
}

// Whether the job is for this segment, and only skips what no truck in it is over.
internal spec fn Job.is_for(self, binned: Binned, station: Station, limits: Limits) -> Bool {
  @bin == binned.bin and @segment.trucks == binned.segment.trucks and @is_safe(station, limits)
}

internal spec fn Job.is_safe(self, station: Station, limits: Limits) -> Bool {
  match @work {
    :inspect => every truck in @segment.trucks { is_within(station, truck, limits) }
    :weigh => every truck in @segment.trucks { is_within_formula(station, truck, limits) }
    :weigh_with_formula => true
  }
}

// A job for each segment, in order. Those that are surely within `limits` don't need weighing.
internal fn Scale.jobs(self, segments: [Binned], limits: Limits) -> List<Job> {
  claim result.size == segments.size
  claim every at, job in result { job.is_for(segments[at], @station, limits) }
  claim never panics

  var jobs = List<Job>(), last_heavy: Size = 0
  jobs.reserve_exact(segments.size)
  for at, binned in segments {
    segment = binned.segment
    work: Work = if limits.bridge is :on(percentage) and @may_break_formula(segment, percentage) {
      :weigh_with_formula
    } else if @may_be_over(segment, limits) {
      :weigh
    } else {
      :inspect
    }

    jobs.push(Job { bin: binned.bin, segment, work, upcoming: segment })
    if work is not :inspect {
      jobs[last_heavy].upcoming = segment
      last_heavy = at
    }
  }

  jobs
}

// One core's room to work on a segment. First `inspect` it. To weigh it, then `load` it and `weigh`
// each of its blocks.
internal type Platform {
  internal readonly flaws: [ReasonBits; segment_capacity] = [0; segment_capacity],
  factors: Column = [0; segment_capacity],
  columns: List<Column> = [],
}

internal fn Platform.new() -> Platform { Platform {} }

// Finds the flaws in each truck's reading, and returns whether there are any.
internal simd fn Platform.inspect(edit self, scale: Scale, segment: Segment) -> Bool {
  claim @has_inspected(scale, segment)
  claim result or every flaws in @flaws { flaws == 0 }
  claim never panics

  @columns.grow_to(column_count(segment.axles), [0; segment_capacity])
  @flaws.fill(0)
  if segment.axles > scale.max_axles {
    @flaws[..segment.size].fill(bit_of(:implausible_axle_count))
    return true
  }

  var has_flaws = false
  for column, span in segment.spans {
    invariant every slot, truck in segment.trucks {
      @flaws[slot] == scale.flaws_before(truck, column)
    }

    invariant every slot in 0..segment_capacity {
      (has_flaws and slot < segment.size) or @flaws[slot] == 0
    }

    // This is why a column whose span is plausible needn't be read.
    prove every slot, truck in segment.trucks {
      span.low <= cell_of(truck, column) <= span.high
    } by {
      span_has_cell(segment, column, slot)
    }

    range = scale.range_of(column)
    if range.covers(span) { continue }
    has_flaws = true
    edit values = @columns[column]
    segment.unpack(column, edit values)
    for slot in 0..segment.size { @flaws[slot] |= range.flaw_in(values[slot]) }
  }

  has_flaws
}

internal spec fn Platform.has_inspected(self, scale: Scale, segment: Segment) -> Bool {
  @columns.size >= segment.spans.size and every slot in 0..segment_capacity {
    @flaws[slot] == if slot < segment.size { scale.flaws_of(segment.trucks[slot]) } else { 0 }
  }
}

internal spec fn Scale.flaws_of(self, truck: Reading) -> ReasonBits {
  if truck.loads.size > @max_axles { return bit_of(:implausible_axle_count) }
  @flaws_before(truck, 2 * truck.loads.size + 1)
}

// A bit for each truck of one row in which `inspect` found a flaw.
internal inline fn Platform.flawed_in(self, row: Size) -> u64 {
  require row < segment_capacity / row_size
  claim every k in 0..64 {
    has_bit(result, k) == (k < row_size and @flaws[row * row_size + k] != 0)
  }

  masks.bitmask_x32(k => @flaws[row * row_size + k] != 0)
}

inline fn scaled(value: u32, factor: u32) -> u32 {
  proved require value <= u16.max_value(), factor <= 4 * unity
  claim result == times(value, factor)

  (value *% factor +% unity / 2) / unity
}

// Unpacks the readings and finds their factors. A truck with a flaw gets a factor of 0, and so does
// an empty slot. They then weigh nothing, which is over no limit.
internal simd fn Platform.load(edit self, scale: Scale, job: Job) {
  proved require @has_inspected(scale, job.segment)
  claim @has_loaded(scale, job.segment, job.measures())
  claim never panics

  segment = job.segment
  for column in 0..segment.spans.size {
    invariant @columns.size == old @columns.size
    invariant every done in 0..column { scale.will_do(@columns[done], segment.trucks, done) }
    invariant job.work is not :weigh_with_formula
      or every done in 0..column { is_exact(@columns[done], segment.trucks, done) }

    scale.read_column(job, column, edit @columns[column])
  }

  spec unpacked = @columns
  proof {
    unfold scale.will_do(@columns[speed_column], segment.trucks, speed_column)
    unfold scale.will_do(@columns[temperature_column], segment.trucks, temperature_column)
  }

  scale.look_up(job, edit @columns[speed_column], edit @columns[temperature_column])
  combine(@columns[speed_column], @columns[temperature_column], @flaws, segment.size, edit @factors)
  prove every slot in 0..segment_capacity { @has_truck(scale, segment, slot) } by {
    slot_is_loaded(self, scale, segment, slot)
  }
}

inline fn Scale.read_column(self, job: Job, column: Size, edit values: Column) {
  proved require column < job.segment.spans.size
  claim @will_do(values, job.segment.trucks, column)
  claim job.work is not :weigh_with_formula or is_exact(values, job.segment.trucks, column)

  span = job.segment.spans[column]

  // Usually two axles are close in every truck or in none. Then any one spacing will do, except for
  // the bridge formula.
  are_alike = span.high <= @group_spacing or span.low > @group_spacing
  if is_spacing(column) and are_alike and job.work is not :weigh_with_formula {
    values.fill(span.low)
  } else {
    job.segment.unpack(column, edit values)
  }
}

// Replaces each speed and temperature with its factor. One that doesn't fit in a byte is a flaw, so
// any factor will do for it.
inline fn Scale.look_up(self, job: Job, edit speeds: Column, edit temperatures: Column) {
  spec end = job.segment.size.ceil_div(lanes) * lanes

  claim is_looked_up(@by_speed, old speeds, speeds, end)
  claim is_looked_up(@by_temperature, old temperatures, temperatures, end)

  for block in 0..job.segment.size.ceil_div(lanes) {
    invariant is_looked_up(@by_speed, old speeds, speeds, block * lanes)
    invariant is_looked_up(@by_temperature, old temperatures, temperatures, block * lanes)

    job.upcoming.prefetch_part(block, segment_capacity / lanes)
    at = block * lanes
    for k in 0..lanes {
      speeds[at + k] = @by_speed[u8.wrap(speeds[at + k])]
      temperatures[at + k] = @by_temperature[u8.wrap(temperatures[at + k])]
    }
  }
}

inline fn combine(
  by_speed: Column,
  by_temperature: Column,
  flaws: Column,
  size: TruckCount,
  edit factors: Column,
) {
  proved require every slot in 0..size.ceil_div(lanes) * lanes {
    by_speed[slot] <= 2 * unity and by_temperature[slot] <= 2 * unity
  }

  claim every slot in 0..segment_capacity {
    factors[slot]
      == if slot < size and flaws[slot] == 0 {
        times(by_speed[slot], by_temperature[slot])
      } else {
        0
      }
  }

  for block in 0..size.ceil_div(lanes) {
    at = block * lanes

    var row = [u32(0); lanes]
    for k in 0..lanes { row[k] = scaled(by_speed[at + k], by_temperature[at + k]) }
    for k in 0..lanes {
      factors[at + k] = if flaws[at + k] == 0 { u16.wrap(row[k]) } else { 0 }
    }
  }

  factors[size..].fill(0)
}

internal spec fn Platform.has_loaded(
  self,
  scale: Scale,
  segment: Segment,
  measures: MeasureCount,
) -> Bool {
  @columns.size >= segment.spans.size
    and every slot in 0..segment_capacity { @has_truck(scale, segment, slot) }
    and (not includes_formula(measures) or @has_spacings(segment))
}

// The weight of a run of axles that doesn't exist. It stays negative whatever axles are added to
// it.
const no_run = i32(-1_000_000_000)

// Finds one block's first few measures, and leaves any other at 0. Each axle's corrected weights go
// in `kept`, unless that's empty, which it can't be for the bridge formula.
internal inline fn Platform.weigh(
  self,
  scale: Scale,
  segment: Segment,
  measures: MeasureCount,
  block: Block,
  edit kept: [Weights],
) -> Weighed {
  proved require @has_loaded(scale, segment, measures)
  proved require kept.size == segment.axles or (kept.size == 0 and not includes_formula(measures))

  spec at = block * lanes

  claim every measure in 0..measure_count {
    every k in 0..lanes {
      result[measure][k]
        == if measure < measures {
          measure_at(scale.station, segment.trucks, at + k, measure)
        } else {
          0
        }
    }
  }

  claim every k in 0..min(lanes, segment.size - at) {
    if kept.size > 0 and is_sound(segment.trucks[at + k], scale.station) {
      is_in_lane(kept, k, weights_of(scale.station, segment.trucks[at + k]))
    }
  }

  claim never panics

  prove every slot in at..at + lanes { @weighs_right(scale, segment, slot) } by {
    unfold @has_truck(scale, segment, slot)
  }

  prove every k in 0..lanes { @factors[at + k] <= 4 * unity } by {
    unfold @has_truck(scale, segment, at + k)
  }

  spec trucks = range_list(at, at + lanes).map(slot => @axles_at(scale, segment.axles, slot))
  [single, tandem, tridem, quad, total] =
    @weigh_lanes(scale, segment.axles, block, edit kept, proof_only(trucks))

  prove every k in 0..lanes {
    if includes_formula(measures) {
      lane_of(kept, @columns, block, k).needs()
          == measure_at(scale.station, segment.trucks, at + k, bridge_measure)
        and every row in kept { 0 <= row[k] <= top_weight }
    }
  } by {
    unfold @has_truck(scale, segment, at + k)
    prove trucks[k] == @axles_at(scale, segment.axles, at + k)
    lane_has_its_truck(self, scale, segment, kept, block, k)
  }

  bridge = if includes_formula(measures) {
    percentages_needed(kept, @columns, block)
  } else {
    [0; lanes]
  }

  [single, tandem, tridem, quad, total, bridge]
}

inline fn Platform.weigh_lanes(
  self,
  scale: Scale,
  axles: AxleCount,
  block: Block,
  edit kept: [Weights],
  trucks: ProofOnly<List<Axles>>,
) -> [Weights; weight_measure_count] {
  proved require @columns.size >= column_count(axles),
    kept.size == 0 or kept.size == axles,
    trucks.size == lanes
  proved require every k in 0..lanes {
    @factors[block * lanes + k] <= 4 * unity
      and trucks[k] == @axles_at(scale, axles, block * lanes + k)
  }

  claim every measure in 0..weight_measure_count {
    every k in 0..lanes { result[measure][k] == trucks[k].measure(measure, axles) }
  }

  claim every k in 0..lanes {
    every axle, row in kept { row[k] == trucks[k].weight(axle) }
  }

  claim never panics

  at = block * lanes
  columns = @columns[..column_count(axles)]

  var factor = [u32(0); lanes]
  for k in 0..lanes { factor[k] = @factors[at + k] }

  // These are the runs of 1, 2, 3 and 4 or more close axles that end at the latest axle.
  var run1 = [i32(0); lanes], run2 = [no_run; lanes], run3 = [no_run; lanes], run4 = [no_run; lanes]
  for k in 0..lanes {
    run1[k] = i32.wrap(scaled(columns[load_column(0)][at + k], factor[k]))
  }

  prove every k in 0..lanes { run1[k] == trucks[k].weight(0) } by {
    axle_is_in_its_columns(self, scale, axles, at + k, 0)
  }

  if kept.size > 0 { kept[0] = run1 }

  var single = run1, total = run1
  var tandem = [i32(0); lanes], tridem = [i32(0); lanes], quad = [i32(0); lanes]

  for axle in 1..axles {
    invariant every k in 0..lanes {
      every done in 0..min(axle, kept.size) { kept[done][k] == trucks[k].weight(done) }
    }

    spacings = columns[spacing_column(axle)]
    loads = columns[load_column(axle)]
    for k in 0..lanes {
      invariant every j in 0..lanes {
        is_weighed_to(
          trucks[j],
          if j < k { axle } else { axle - 1 },
          run1[j],
          run2[j],
          run3[j],
          run4[j],
          single[j],
          tandem[j],
          tridem[j],
          quad[j],
          total[j],
        )
      }

      weight = i32.wrap(scaled(loads[at + k], factor[k]))
      is_close = spacings[at + k] <= scale.group_spacing
      proof {
        axle_is_in_its_columns(self, scale, axles, at + k, axle)
        next_axle_is_weighed(
          trucks[k],
          axle,
          weight,
          is_close,
          run1[k],
          run2[k],
          run3[k],
          run4[k],
          single[k],
          tandem[k],
          tridem[k],
          quad[k],
          total[k],
        )
      }

      run4[k] = if is_close { max(run3[k], run4[k]) +% weight } else { no_run }
      run3[k] = if is_close { run2[k] +% weight } else { no_run }
      run2[k] = if is_close { run1[k] +% weight } else { no_run }
      run1[k] = weight
      single[k] = max(single[k], weight)
      tandem[k] = max(tandem[k], run2[k])
      tridem[k] = max(tridem[k], run3[k])
      quad[k] = max(quad[k], run4[k])
      total[k] = total[k] +% weight
    }

    if kept.size > 0 { kept[axle] = run1 }
  }

  [single, tandem, tridem, quad, total]
}
