fn plus(left: Int, right: Int) -> Primary { Primary { strand: :forward, left, right } }

fn minus(left: Int, right: Int) -> Primary { Primary { strand: :backward, left, right } }

// Returns each mate's flags, PNEXT and TLEN, for fragments of 24 to 36.
fn columns(first: Primary?, second: Primary?) -> Text {
  lengths = FragmentLengths { mean: 30, sd: 2 }
  both = [pairing(:first, first, second, lengths), pairing(:second, second, first, lengths)]
  both.map(it => "{it.flags} {it.mate_position else 0} {it.template_length}").join(", ")
}

test "a proper pair's size is within three sd of the mean" {
  expect columns(plus(1, 10), minus(14, 23)) == "97 14 23, 129 1 -23"
  expect columns(plus(1, 10), minus(15, 24)) == "99 15 24, 131 1 -24"
  expect columns(minus(27, 36), plus(1, 10)) == "67 1 -36, 163 27 36"
  expect columns(minus(28, 37), plus(1, 10)) == "65 1 -37, 161 28 37"
}

test "mates that point the same way, or away from each other, aren't a proper pair" {
  expect columns(plus(1, 10), plus(21, 30)) == "65 21 30, 129 1 -30"
  expect columns(minus(1, 10), minus(21, 30)) == "97 21 30, 161 1 -30"
  expect columns(minus(1, 29), plus(2, 30)) == "65 2 30, 161 1 -30"
}

test "the mate that starts first may also end last" {
  expect columns(plus(1, 30), minus(5, 9)) == "99 5 30, 131 1 -30"
}

test "on a tie, the forward mate is positive, or else mate 1" {
  expect columns(minus(1, 30), plus(1, 30)) == "67 1 -30, 163 1 30"
  expect columns(plus(1, 30), minus(1, 30)) == "99 1 30, 131 1 -30"
  expect columns(plus(1, 30), plus(1, 9)) == "65 1 30, 129 1 -30"
  expect columns(minus(1, 9), minus(1, 30)) == "97 1 30, 161 1 -30"
}

test "an unmapped mate is where the other is" {
  expect columns(plus(7, 36), none) == "73 7 0, 129 7 0"
  expect columns(none, minus(7, 36)) == "97 7 0, 137 7 0"
  expect columns(none, none) == "73 0 0, 137 0 0"
}
