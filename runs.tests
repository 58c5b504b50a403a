import random
import ./bridge { worst_run }
import ./reading { Spacing }
import ./segment { segment_capacity }
import ./verdict { Weight }

test "each lane's truck has a run over at just the percentages below the one it needs" (seed: u64) {
  var rng = random.new(seed)
  axles = rng.between(2, 8)
  block = rng.below(segment_capacity / lanes)

  var rows = List<Weights>.filled(axles, [0; lanes])
  var columns = List<Column>.filled(column_count(axles), [0; segment_capacity])
  for axle in 0..axles {
    for k in 0..lanes {
      rows[axle][k] = i32(500 * rng.between(10, 60) + rng.below(2))
      spacing = [0, 48, 96, 97, 234, 323, 65_000][rng.below(7)]
      columns[spacing_column(axle)][block * lanes + k] = u16(spacing)
    }
  }

  for k, needed in percentages_needed(rows, columns, block) {
    weights: List<Weight> = rows.map(row => Weight(row[k]))
    spacings =
      List<Spacing>.filled_by(axles - 1, gap => columns[spacing_column(gap + 1)][block * lanes + k])

    for percentage in 50..=200 {
      expect (worst_run(percentage, weights, spacings) is not none) == (percentage < needed)
    }
  }
}
