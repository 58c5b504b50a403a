import ./calibration { Calibration }
import ./station { Setting }
import ./tests/helpers { legal, truck }
import ./traffic { Traffic }

// The claims would allow every segment to be weighed, which would only be slow.
test "a segment whose worst values just meet the limits isn't weighed" {
  met = Limits { single: 10_000, tandem: 20_000, tridem: 30_000, quad: 40_000, total: 50_000 }
  limits = each(
    met,
    Limits { ..met, single: 9_999 },
    Limits { ..met, tandem: 19_999 },
    Limits { ..met, tridem: 29_999 },
    Limits { ..met, quad: 39_999 },
    Limits { ..met, total: 49_999 },
  )

  reading = truck([10_000; 5], [97, 96, 96, 96])
  scale = Scale(Station { limits, calibration: Calibration {} })
  Traffic.of([reading]).with_segments(0, segments => {
    work: Work = if limits == met { :inspect } else { :weigh }
    expect jobs_for(scale, segments, limits).map(job => job.work) == [work]
  })
}

test "the bridge formula is only worked out if it's on, and a segment's worst values are over it" {
  bridge: Setting<Percentage> = each(:off, :on(99), :on(100))
  limits = Limits { ..legal, tridem: 0, quad: 0, bridge }
  reading = truck([15_500, 15_000, 15_000], [106, 50])
  scale = Scale(Station { limits, calibration: Calibration {} })
  Traffic.of([reading]).with_segments(0, segments => {
    work: Work = if bridge == :on(99) { :weigh_with_formula } else { :inspect }
    expect jobs_for(scale, segments, limits)[0].work == work
  })
}

test "close axles only make a segment need the formula if they could be over 34,000 lb" {
  limits = Limits { single: 0, tandem: 0, tridem: 0, quad: 0, total: 0, bridge: :on(100) }
  load = each(12_000, 12_001)
  reading = truck([load, 11_000, 11_000], [48, 48])
  scale = Scale(Station { limits, calibration: Calibration {} })
  Traffic.of([reading]).with_segments(0, segments => {
    work: Work = if load == 12_001 { :weigh_with_formula } else { :weigh }
    expect jobs_for(scale, segments, limits)[0].work == work
  })
}
