test "a truck is found among others whose bins have the same low byte" (picks: List<u8>) {
  bins = picks.map(pick => u16([7, 263, 8, 256][pick % 4]))

  var page = Page(), read_back = List.filled(bins.size, u16(0))
  var counts = [0; 512], places = List<(Int, Int)>()
  for bin in bins {
    places.push((bin, counts[bin]))
    counts[bin] += 1
    page.add_truck(bin, proof_only(Reading { loads: [], spacings: [], speed: 0, temperature: 0 }))
    if page.size() % mark_spacing == 0 { page.mark(counts.map(count => u16(count))) }
  }

  for truck, place in places { expect page.locate(truck) == place }

  middle = bins.size / 2
  page.read_bins(0, edit read_back[..middle])
  page.read_bins(middle, edit read_back[middle..])
  expect read_back == bins
}
