#!/bin/sh
# Adds the library to a new project, and calls it from there as README.md says to.
set -eu
project="$(cd "$(dirname "$0")/.." && pwd)"

stet new office tool empty
cd office
stet add "$project" transit/fares
cp "$project/example/tariff.json" src/
cat > src/main.stet <<'END'
import json
import transit/fares { Rules, Tap, Tariff, Upload }

const rules: Str = embed "tariff.json"

fn main() {
  tariff = Tariff.new(json.decode_strict<Rules>(rules))
  tap = Tap { at: Moment.from_ms(0), kind: :on, stop: "Market", vehicle: "bus" }
  corrections = fares.correct(tariff, [], [Upload { rider: "ann", tap, received: tap.at }])
  Console.print("{corrections[0].adjustment} {fares.settle([], corrections)[0].rider}")
}
END

test "$(stet run src/main.stet)" = "500 ann"
