// Compares journeys whose taps are grouped in different ways, by carrying charges from one grouping
// to the other.
import ./accounts { SettledJourney, charged_for, total }
import ./journeys { Journey }
import ./tariff { Cents }
import ./trips { Tap, are_distinct }

// Moves each earlier charge to the rebuilt journey that now has its first tap. So a journey that
// joins two others gets both of their charges, and one that's wholly new gets nothing.
pub fn carried_over(earlier: [SettledJourney], rebuilt: [Journey]) -> List<Cents> {
  claim result.size == rebuilt.size
  claim result.sum() <= total(earlier)
  claim if are_distinct(rebuilt.flat_map(journey => journey.taps)) {
    every i in 0..result.size { result[i] == charged_for(earlier, rebuilt[i].taps) }
  }

  var unclaimed = Map<Tap, Cents>()
  for i, journey in earlier {
    invariant unclaimed.values().sum() == total(earlier[..i])
    invariant every tap: Tap {
      (unclaimed.get(tap) else 0) == charged_for(earlier[..i], [tap])
    }

    unclaimed.get_or_insert(journey.first_tap(), 0) += journey.charged
  }

  spec is_once = are_distinct(rebuilt.flat_map(journey => journey.taps))
  var shares = List<Cents>()
  for i, journey in rebuilt {
    spec seen = rebuilt[..i].flat_map(each => each.taps)

    invariant shares.size == i and shares.sum() + unclaimed.values().sum() == total(earlier)
    invariant every tap: Tap {
      seen.has(tap) or (unclaimed.get(tap) else 0) == charged_for(earlier, [tap])
    }

    invariant if is_once {
      every done in 0..i { shares[done] == charged_for(earlier, rebuilt[done].taps) }
    }

    prove if is_once { are_distinct(seen + journey.taps) } by {
      flat_map_join(rebuilt[..i + 1], rebuilt[i + 1..], each => each.taps)
      prove rebuilt[..i + 1] + rebuilt[i + 1..] == rebuilt
    }

    var share = 0
    for at, tap in journey.taps {
      invariant share >= 0 and shares.sum() + share + unclaimed.values().sum() == total(earlier)
      invariant every other: Tap {
        seen.has(other)
          or journey.taps[..at].has(other)
          or (unclaimed.get(other) else 0) == charged_for(earlier, [other])
      }

      invariant if is_once { share == charged_for(earlier, journey.taps[..at]) }

      prove if is_once { not seen.has(tap) and not journey.taps[..at].has(tap) } by {
        prove (seen + journey.taps).count_of(tap) <= 1
      }

      proof one_more_tap(earlier, journey.taps[..at], tap)
      prove journey.taps[..at + 1] == journey.taps[..at] + [tap]
      if unclaimed.swap_remove(tap) is some(charged) { share += charged }
    }

    shares.push(share)
  }

  shares
}

proof fn one_more_tap(settled: [SettledJourney], taps: [Tap], tap: Tap) {
  claim if not taps.has(tap) {
    charged_for(settled, taps + [tap]) == charged_for(settled, taps) + charged_for(settled, [tap])
  }
}
