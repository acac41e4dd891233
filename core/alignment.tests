import ../tests/checks { repaired }
import ../tests/model { Code, Word, spelled }

fn aligned(code: Str, sequence: Str) -> Alignment {
  align(code.char_list(), sequence, model.slips_to_a_start(code, sequence))
}

fn described(code: Str, sequence: Str) -> Text {
  found = aligned(code, sequence)
  repairs = found.repairs.map(repair => "{repair}").join(", ")
  "{repairs}|{sequence[found.end..]}|{found.other_ends}"
}

test described {
  "ACGT", "ACGTxy"  => "|xy|[]"
  "ACGT", "AAGTxy"  => "replace A with C at 1|xy|[]"
  "ACGT", "AGTxy"   => "insert C at 1|xy|[]"
  "ACGT", "xACGTxy" => "remove x at 0|xy|[]"
  "ACGT", "ACGxy"   => "replace x with T at 3|y|[3]"
  "ACGT", "ACGxTy"  => "replace x with T at 3|Ty|[3, 5]"
  "ACGT", "AC"      => "insert G at 2, insert T at 2||[]"
  "äöüß", "äüßé"    => "insert ö at 2|é|[]"
}

fn expect_best_alignment(code: Str, sequence: Str) {
  found = aligned(code, sequence)
  expect found.repairs.size == model.slips_to_a_start(code, sequence)
  expect repaired(sequence[..found.end], found.repairs) == code
  expect (found.end, found.other_ends) == model.ends(code, sequence)
}

test "the repairs restore the code, and no fewer would" (code: Code, sequence: Word) {
  expect_best_alignment(spelled(code), spelled(sequence))
}

test "every short code is restored from every short sequence" {
  for code in model.all_words("a😀", each(1..=4)) {
    for sequence in model.all_words("a😀", 5) { expect_best_alignment(code, sequence) }
  }
}
