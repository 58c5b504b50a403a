import random
import ./segment { column_count }
import ./tests/generate { draw_readings, widest }
import ./tests/helpers { with_axles }

fn each_segment(traffic: Traffic, page: Size, visit: fn(Segment)) {
  traffic.with_segments(page, segments => {
    for binned in segments { visit(binned.segment) }
  })
}

// The number of axles and of trucks in each of a page's segments.
fn shapes(traffic: Traffic, page: Size) -> List<(Int, Int)> {
  var found = List<(Int, Int)>()
  each_segment(traffic, page, segment => found.push((segment.axles, segment.size)))
  found
}

// Every value that's stored in the first page.
fn contents(traffic: Traffic) -> List<u16> {
  var values = List<u16>()
  each_segment(traffic, 0, segment => {
    for column in 0..column_count(segment.axles) {
      for slot in 0..segment.size { values.push(segment.value(column, slot)) }
    }
  })

  values
}

test "trucks are kept by their number of axles" {
  unfinished = Reading { ..with_axles(3), speed: none }
  traffic = Traffic.of([
    with_axles(3),
    with_axles(255),
    unfinished,
    with_axles(3),
    with_axles(1),
    with_axles(256),
  ])

  expect traffic.size() == 6
  expect traffic.last.page.unweighable == [1, 2]
  expect shapes(traffic, 0) == [(3, 2), (255, 1)]
  expect traffic.stored(3) == Stored { speed: 60, temperature: 130, loads: [9_000, 9_001, 9_002] }
}

test "a full segment is followed by a new one" {
  axles = each(2, 9, 10)
  traffic = Traffic.of(List.filled(capacity_for(axles) + 1, with_axles(axles)))
  expect shapes(traffic, 0) == [(axles, capacity_for(axles)), (axles, 1)]
}

test "the quick way to add a truck stores what the general way does" (seed: u64) {
  var rng = random.new(seed), quick = Traffic(), general = Traffic()
  for reading in draw_readings(edit rng, widest, 100) {
    quick.add(reading)
    general.last.add_any(reading)
  }

  expect contents(quick) == contents(general)
  for truck in 0..100 {
    expect quick.last.page.locate(truck) == general.last.page.locate(truck)
  }
}
