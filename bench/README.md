# Speed and memory
These were measured on a four-core Intel Xeon with AVX-512, and vary by 10% or more from run to run. A year is 7.3 million made-up trucks. To take your own times, build a benchmark and run it, as in `stet build bench/main.stet -o tmp/bench && tmp/bench`.

## One year
These are main.stet's best times. Where there are two, they're for one core and then for four. About 2% of the trucks are called in with the formula off or at 100, and 69% at 50.

| | Off | Bridge 100 | Bridge 50 |
|-|-:|-:|-:|
| `screen`, truck by truck | 440 ms | 680 ms | 770 ms |
| `Traffic.of` | 120 ms | 120 ms | 120 ms |
| `screen_batch` | 17 ms, 5 ms | 31 ms, 9 ms | 140 ms, 38 ms |
| The same, and reading every signal and each stop's verdict | 27 ms, 16 ms | 43 ms, 22 ms | 650 ms, 610 ms |
| `replay` with 1 proposal | 11 ms, 3 ms | 25 ms, 7 ms | 80 ms, 23 ms |
| `replay` with 100 proposals | 15 ms, 4 ms | 29 ms, 8 ms | 87 ms, 24 ms |

A `Traffic` sorts trucks by their axles and rough weight into segments of 512, and packs each value into the bits that it needs. A segment isn't weighed if even its worst values are within the limits, and the formula is skipped in the same way. So screening is several times slower if most trucks are called in.

A `Screening` keeps weights only for the trucks that are called in. A passing truck's weights and a stopped truck's worst run are worked out when you ask for its `verdict`, in about 70 ns and 110 ns. `signal` and `reasons` don't cost that.

A replay finds the lowest percentage that each truck would pass at, so proposals with different percentages share one weighing.

## Ten stations
stations.stet takes ten stations' years, with the formula off. For each it adds the readings, screens them, reads every signal and each stop's verdict, and replays the year under five calibrations with 100 proposals each.

| | One core | Four cores |
|-|-:|-:|
| `Traffic.add` | 1,100 ms | 1,100 ms |
| `screen_batch` | 270 ms | 85 ms |
| Reading signals and verdicts | 180 ms | 180 ms |
| `replay`, 50 times | 1,200 ms | 370 ms |
| In all | 2.8 s | 1.8 s |
| Peak memory | 126 MB | 132 MB |

## Unusual traffic
unusual.stet times tiny and unusual traffic.

The longest trucks are slow to screen alone, since `screen` tries every run, and every part of each group. These are its times for one truck of 255 axles, at worst. In a batch, such a truck takes up to about 25 µs of one core.

| | Formula off | Formula on |
|-|-:|-:|
| No two axles in a group | 1 µs | 105 µs |
| All the axles in one group | 280 µs | 470 µs |

## Memory
A `Traffic` has room set aside for each kind of truck that it has seen, which comes to as much as 0.8 MB for the made-up traffic. Beyond that, it takes about 14 bytes a truck. Readings that vary more than the made-up ones take more, up to about 25 bytes for five axles.

| Trucks | The `Traffic` |
|-:|-:|
| 100 | 0.4 MB |
| 20,000 | 1.1 MB |
| 1,000,000 | 15 MB |
| 7,300,000 | 103 MB |

A `Screening` takes up to about 20 bytes a truck, if they have five axles and are all called in.

A replay returns a `Tally` of 120 bytes for each proposal. This is the most resident memory that it took beyond those while it ran, for a year and proposals that all differ.

| Proposals | One core | Four cores |
|-:|-:|-:|
| 100 | Under 1 MB | 2 MB |
| 100,000 | 38 MB | 54 MB |
| 1,000,000 | 35 MB | 70 MB |
