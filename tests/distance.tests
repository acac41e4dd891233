import labels { distance }
import ./model { Word, spelled }

test distance {
  "ACGT", "ACGT"           => 0
  "ACGT", "AGGT"           => 1
  "AAAA", "CCCC"           => 4
  "AC", "ACGT"             => 0
  "", "ACGT"               => 0
  "äöü", "äoü"             => 1
  "GE476245", "GE-476-245" => 0
  "- -", "AB"              => 0
  " C-AGG", "AG GT-"       => 1
}

test "what follows a code can hide a slip" {
  // CAGG loses its C, and the next symbol is a T, so that it reads as AGGT.
  expect model.edit_distance("CAGG", "AGGT") == 2
  expect distance("CAGG", "AGGT") == 1
}

test "the distance is the model's" (a: Word, b: Word) {
  expect distance(spelled(a), spelled(b)) == model.distance(spelled(a), spelled(b))
}
