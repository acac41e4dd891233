// A lab has three sample tags in use, and needs nine more. It then reads some damaged ones.

import labels { CodeSet, Rules }

fn main() {
  var tags = CodeSet.new(["ACGTACGT", "TTGACCAG", "GACTGATC"])
  rules = Rules.new("ACGT", length: 8, distance: 3, forbidden: labels.repeats("ACGT", 3))
  match tags.extend(rules, 9) {
    :complete(added) => Console.print("New tags: {added.join(" ")}")
    :shortfall(_, missing, cause) => Console.print("{missing} tags are missing: {cause}")
  }

  Console.print(match tags.radius() {
    some(radius) => "Slips that are always corrected: {radius}"
    none => "Even a clean tag may be ambiguous"
  })

  for pair in tags.closest_pairs().first_items(2) {
    Console.print(
      "{tags.codes[pair.first]} and {tags.codes[pair.second]} are {pair.distance} apart"
    )
  }

  for sequence in [
    "TTGACCAGGATTACA", "TTGCCAGGATTACA", "ACGTACGAGATTACA", "GACNNATCGATTACA", "NNNN",
  ] {
    Console.print("{sequence}: {describe(tags, sequence)}")
  }
}

fn describe(tags: CodeSet, sequence: Str) -> Text {
  match tags.read(sequence) {
    :found(tag) => {
      repairs = tag.repairs.map(repair => " ({repair})").join("")
      starts = [tag.remainder_start] + tag.other_remainder_starts
      "{tag.code}{repairs}, then {starts.map(start => sequence[start..]).join(" or ")}"
    }
    :beyond_radius(tag) => "too damaged to be sure, though {tag.code} is closest"
    :ambiguous(ids, _) => "{ids.size} tags are equally close"
    :no_codes => "there are no tags"
  }
}
