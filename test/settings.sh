#!/bin/sh
set -e

# A test can't expect a panic or a failed build, so this writes small programs that give a station
# a typed number.
mkdir -p tmp
folder=$(mktemp -d tmp/settings_XXXXXX)
trap 'rm -r "$folder"' EXIT

# Writes a program that runs this line, with its argument as `typed`, and then screens a dump truck.
program() {
  line=$1
  cat > "$folder/main.stet" <<END
import weighscreen { Calibration, Limits, Percentage, Reading, Station, Temperature }

type OutOfRange { typed: Int }

fn main() {
  typed = Env.args()[0].to_int() else panic("the argument is a number")
  var station = Station {
    limits: Limits { single: 20_000, tandem: 34_000, tridem: 42_000, quad: 50_000, total: 80_000 },
    calibration: Calibration {},
  }

  $line

  truck = Reading {
    loads: [19_500, 14_000, 14_000, 14_000],
    spacings: [130, 52, 52],
    speed: 60,
    temperature: 70,
  }

  Console.print("signal: {weighscreen.screen(station, truck).signal()}")
}
END
}

# Expects the program to fail with this message, and give no verdict, for each of these numbers.
refuses() {
  message=$1
  shift
  for typed in "$@"; do
    if run || grep -q '^signal:' "$folder/output" || ! grep -q "$message" "$folder/output"; then
      complain "wasn't refused with \"$message\""
    fi
  done
}

# Expects the truck to get this signal with each of these numbers.
gives() {
  signal=$1
  shift
  for typed in "$@"; do
    run && grep -qx "signal: $signal" "$folder/output" || complain "didn't give $signal"
  done
}

run() { stet run "$folder/main.stet" -- "$typed" > "$folder/output" 2>&1; }

complain() {
  echo "With \`$line\`, $typed $1:"
  cat "$folder/output"
  status=1
}

status=0

program 'station.limits = Limits { ..station.limits, bridge: Percentage.of(typed) }'
refuses 'type-mismatch.*Percentage.of(typed)' 49 201

program 'station = Station { ..station, entered_temperature: Temperature.of(typed) }'
refuses 'type-mismatch.*Temperature.of(typed)' 212 -61

# These two are as README.md shows.
program 'station.limits.bridge = :on(Percentage.of(typed) else fail OutOfRange { typed })'
gives pull_in 50
gives pass 200
refuses 'OutOfRange' 49 201

program 'station.entered_temperature = :on(Temperature.of(typed) else fail OutOfRange { typed })'
gives pass 94
gives pull_in -60 194
refuses 'OutOfRange' 212 -61

program 'station.limits.bridge = :on(typed)'
gives pull_in 50
refuses 'not a valid Percentage' 49 201

program 'station.entered_temperature = :on(typed)'
gives pass 94
refuses 'not a valid Temperature' 212 -61

program 'station.group_spacing = typed'
gives pass 96 120
gives pull_in 65000
refuses 'not a valid GroupSpacing' 0 72 95 65001

exit $status
