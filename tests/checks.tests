// Compares what the package returns with the model, for several files of tests.

import labels { CodeSet, Match, Pair, Repair }
import ./model

pub fn described(set: CodeSet, sequence: Str) -> Text {
  match set.read(sequence) {
    :found(closest) => "found {details(closest)}"
    :beyond_radius(closest) => "beyond {details(closest)}"
    :ambiguous(ids, slips) => "ambiguous {ids} at {slips}"
    :no_codes => "no codes"
  }
}

fn details(closest: Match) -> Text {
  "{closest.id} {closest.repairs} {closest.remainder_start} {closest.other_remainder_starts}"
}

// Makes the repairs from last to first, so that their offsets stay right, and leaves out the gaps
// between them.
pub fn repaired(seen: Str, repairs: [Repair]) -> Text {
  var text = "", next = seen.size
  for repair in reverse repairs {
    (at, before, after) = match repair {
      :replace(at, found, expected) => (at, "{found}", "{expected}")
      :remove(at, found) => (at, "{found}", "")
      :insert(at, expected) => (at, "", "{expected}")
    }

    expect seen[at..next].starts_with(before)
    expect model.cuts(seen).has(seen[..at + before.size])
    text = after + model.without_gaps(seen[at + before.size..next]) + text
    next = at
  }

  model.without_gaps(seen[..next]) + text
}

pub fn expect_model_reading(set: CodeSet, sequence: Str) {
  reading = set.read(sequence)
  slips = set.codes.map(code => model.slips_to_a_start(code, sequence))
  fewest = slips.min() else {
    expect reading == :no_codes
    return
  }

  nearest = List<Size>.filled_by(slips.size, id => id).filter(id => slips[id] == fewest)
  if nearest.size > 1 {
    expect reading == :ambiguous(ids: nearest, slips: fewest)
    return
  }

  closest = match reading {
    :found(only) | :beyond_radius(only) => only
    :ambiguous(_, _) | :no_codes => panic("one code is closest")
  }

  expect (reading is :found(_)) == (fewest <= (set.radius() else 0))
  expect closest.id == nearest[0] and closest.code == set.codes[closest.id]
  expect closest.repairs.size == fewest
  expect repaired(sequence[..closest.remainder_start], closest.repairs)
    == model.without_gaps(closest.code)
  expect (closest.remainder_start, closest.other_remainder_starts)
    == model.ends(closest.code, sequence)
}

pub fn expect_model_audit(set: CodeSet) {
  codes = set.codes
  var pairs = List<Pair>()
  for first in 0..codes.size {
    for second in first + 1..codes.size {
      pairs.push(Pair { first, second, distance: model.distance(codes[first], codes[second]) })
    }
  }

  pairs.sort_by(pair => pair.distance)
  spacing = pairs.first()?.distance else 0
  for limit in [0, 1, 3, max(spacing - 1, 0), spacing + 1, 1 << 56] {
    expect set.pairs_within(limit) == pairs.filter(pair => pair.distance <= limit)
  }

  expect set.closest_pairs() == pairs.filter(pair => pair.distance == spacing)
  if not pairs.is_empty() {
    expect set.radius() == if spacing == 0 { none } else { (spacing - 1) / 2 }
  }
}
