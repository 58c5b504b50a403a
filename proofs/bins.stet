// Why a write to one slot of one bin leaves every other truck alone.

part of bins

const usual_stride = stride_for(most_usual_axles)
const long_stride = stride_for(most_axles)
const most_cells = cells_for(most_axles).round_up(segment_capacity)

spec fn no_trucks(bins: Int) -> List<List<Reading>> {
  claim result.size == max(bins, 0) and every trucks in result { trucks.size == 0 }

  if bins <= 0 { [] } else { no_trucks(bins - 1) + [[]] }
}

// Where a column starts in its bin. Each side multiplies by a constant, which is easier to prove.
spec fn offset(axles: Int, column: Int) -> Int {
  if axles <= most_usual_axles { column * usual_stride } else { column * long_stride }
}

// Whether only the first slot of each column has changed.
spec fn differ_in_one_slot(before: [u16], after: [u16], axles: Int) -> Bool {
  before.size == after.size and every at in 0..before.size {
    after[at] == before[at]
      or if axles <= most_usual_axles { at % usual_stride == 0 } else { at % long_stride == 0 }
  }
}

spec fn starts_with_truck(cells: [u16], axles: Int, truck: Reading) -> Bool {
  offset(axles, 2 * axles) < cells.size
    and every column in 0..2 * axles + 1 { cells[offset(axles, column)] == cell_of(truck, column) }
}

// Whether the columns from `start` on hold these trucks.
spec fn holds(cells: [u16], start: Int, axles: AxleCount, trucks: [Reading]) -> Bool {
  opaque

  fits(cells.size, start, axles, trucks.size) and has_values(cells, start, axles, trucks)
}

spec fn fits(cell_count: Int, start: Int, axles: AxleCount, size: Int) -> Bool {
  0 <= start
    and start % segment_capacity == 0
    and start + room_for(axles) <= cell_count
    and size <= capacity_for(axles)
}

spec fn has_values(cells: [u16], start: Int, axles: AxleCount, trucks: [Reading]) -> Bool {
  require fits(cells.size, start, axles, trucks.size)

  every truck in trucks { has_axles(truck, axles) } and every column in 0..2 * axles + 1 {
    every slot in 0..trucks.size {
      cells[start + offset(axles, column) + slot] == cell_of(trucks[slot], column)
    }
  }
}

spec fn room_for(axles: AxleCount) -> Int {
  opaque

  claim result == cells_for(axles)
  claim offset(axles, 2 * axles + 1) <= result <= most_cells

  cells_for(axles)
}

// Whether each bin that's in use holds its trucks, in cells of its own.
spec fn is_laid_out(cells: [u16], cursors: [u32], trucks: [List<Reading>]) -> Bool {
  opaque

  cursors.size == most_bins
    and trucks.size == most_bins
    and cells.size <= most_cells * most_bins
    and every bin in first_usual_bin..most_bins {
      cursors[bin] == unused
        or holds(cells, cursors[bin] - trucks[bin].size, axles_in(bin), trucks[bin])
    }
    and every a in first_usual_bin..most_bins {
      every b in first_usual_bin..most_bins {
        a == b
          or cursors[a] == unused
          or cursors[b] == unused
          or are_apart(a, cursors[a] - trucks[a].size, b, cursors[b] - trucks[b].size)
      }
    }
}

spec fn are_apart(a: Bin, a_start: Int, b: Bin, b_start: Int) -> Bool {
  opaque

  a_start + room_for(axles_in(a)) <= b_start or b_start + room_for(axles_in(b)) <= a_start
}

proof fn bin_is_laid_out(bins: Bins, bin: Bin) {
  spec trucks = bins.trucks[bin]
  spec start = bins.cursors[bin] - trucks.size

  claim bins.cells.size <= most_cells * most_bins
  claim if bins.cursors[bin] != unused {
    fits(bins.cells.size, start, axles_in(bin), trucks.size)
      and has_values(bins.cells, start, axles_in(bin), trucks)
  }
}

proof fn free_slot_is_written(bins: Bins, cells: [u16], bin: Bin, end: Int) {
  spec cursor = bins.cursors[bin]

  require cursor != unused, cells.size == bins.cells.size, cursor <= end <= cells.size
  require end <= cursor - bins.trucks[bin].size + room_for(axles_in(bin))
  require every at in 0..cells.size { cursor <= at < end or cells[at] == bins.cells[at] }
  require differ_in_one_slot(bins.cells[cursor..end], cells[cursor..end], axles_in(bin))

  claim is_laid_out(cells, bins.cursors, bins.trucks)
}

proof fn truck_is_added(
  cells: [u16],
  cursors: [u32],
  trucks: [List<Reading>],
  bin: Bin,
  truck: Reading,
  end: Int,
) {
  require is_laid_out(cells, cursors, trucks), cursors.size == most_bins, trucks.size == most_bins
  require trucks[bin].size < capacity_for(axles_in(bin)), has_axles(truck, axles_in(bin))
  require cursors[bin] < end <= cells.size < unused,
    starts_with_truck(cells[cursors[bin]..end], axles_in(bin), truck)

  spec next_cursors = cursors.with_item_at(bin, u32(cursors[bin] + 1))
  spec next_trucks = trucks.with_item_at(bin, trucks[bin] + [truck])

  claim is_laid_out(cells, next_cursors, next_trucks)
}
