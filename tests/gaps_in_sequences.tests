// Reads sequences that have spaces and hyphens, in sets whose codes have none.

import labels { CodeSet, Match, Reading, Repair }
import ./checks { described, expect_model_reading }
import ./model { Codes, Keys, spelled, typed }

fn pickups() -> CodeSet { CodeSet.new(["GE476245", "GE476938", "CF892857"]) }

fn pickup(sequence: Str) -> Text { described(pickups(), sequence) }

expect pickups().radius() == 1

test pickup {
  "GE-476-245"          => "found 0 [] 10 []"
  "GE-476-245-"         => "found 0 [] 10 []"
  "G E 4 7 6 2 4 5"     => "found 0 [] 15 []"
  "  CF--892 857 box 2" => "found 2 [] 13 []"
  "GE-486-245"          => "found 0 [replace 8 with 7 at 4] 10 []"
  "GE-4176-245"         => "found 0 [remove 1 at 4] 11 []"
  "GE-76-245"           => "found 0 [insert 4 at 2] 9 []"
  "-E-476-245"          => "found 0 [insert G at 0] 10 []"
  "GE-476-24 x"         => "found 0 [replace x with 5 at 10] 11 [9]"
  "GE-476-9x5"          => "ambiguous [0, 1] at 2"
  " - "                 => "ambiguous [0, 1, 2] at 8"
  "CF-8xx-857"          => "beyond 2 [replace x with 9 at 4, replace x with 2 at 5] 10 []"
  "GE_476245"           => "found 0 [remove _ at 2] 9 []"
  "GE–476245"           => "found 0 [remove – at 2] 11 []"
  "GE\t476245"          => "found 0 [remove \t at 2] 9 []"
  "GE\u{a0}476245"      => "found 0 [remove \u{a0} at 2] 10 []"
}

test "any number of gaps is skipped" {
  expect pickup("-".repeat(1_000_000) + "GE476245") == "found 0 [] 1000008 []"
}

test "offsets count bytes" {
  expect described(CodeSet.new(["é😀aé😀", "aaéa😀"]), "é-😀 a-a😀 z")
    == "found 0 [replace a with é at 10] 15 []"
}

test "a code that left no trace ends at 0, before any gaps" {
  expect described(CodeSet.new(["AB"]), " - ") == "beyond 0 [insert A at 0, insert B at 0] 0 []"
}

test "a sequence with gaps is read as the model reads it" (issued: Codes, keys: Keys) {
  expect_model_reading(CodeSet.new(issued.map(spelled)), typed(keys))
}

// Returns the reading with each offset as it would be if the sequence had no gaps.
fn closed_up(reading: Reading, sequence: Str) -> Reading {
  match reading {
    :found(closest) => :found(closed_up_match(closest, sequence))
    :beyond_radius(closest) => :beyond_radius(closed_up_match(closest, sequence))
    :ambiguous(_, _) | :no_codes => reading
  }
}

fn closed_up_match(closest: Match, sequence: Str) -> Match {
  Match {
    ..closest,
    repairs: closest.repairs.map(repair => match repair {
      :replace(at, found, expected) => Repair.replace(moved(at, sequence), found, expected)
      :remove(at, found) => Repair.remove(moved(at, sequence), found)
      :insert(at, expected) => Repair.insert(moved(at, sequence), expected)
    }),
    remainder_start: moved(closest.remainder_start, sequence),
    other_remainder_starts: closest.other_remainder_starts.map(at => moved(at, sequence)),
  }
}

fn moved(at: Size, sequence: Str) -> Size { model.without_gaps(sequence[..at]).size }

fn expect_only_offsets_change(set: CodeSet, sequence: Str) {
  expect closed_up(set.read(sequence), sequence) == set.read(model.without_gaps(sequence))
}

test "gaps change nothing in a reading but its offsets" (issued: Codes, keys: Keys) {
  expect_only_offsets_change(CodeSet.new(issued.map(spelled)), typed(keys))
}

// With one code there's never a tie, so each of these has repairs and an end to check.
test "every short sequence with gaps is read as the model reads it" {
  length = each(0..=5)
  for code in model.all_words("a😀", each(1..=3)) {
    set = CodeSet.new([code])
    for sequence in model.all_words("a😀 -", length) {
      expect_model_reading(set, sequence)
      expect_only_offsets_change(set, sequence)
    }
  }
}
