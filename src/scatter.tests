test "just as many places are chosen as were asked for, and all are free and different" (
  seed: Int,
  is_free: List<Bool>,
) {
  var rng = random.new(seed)
  for count in 0..=is_free.count(free => free) {
    chosen = choose(edit rng, is_free, count)
    expect chosen.size == count and Set.of(chosen).size == count
    expect chosen.all(at => is_free[at])
  }
}

test "every set of free places is equally likely, even with neighbors or an end in it" {
  is_free = [true, true, false, false, true, true, false, true]
  var rng = random.new(1), tallies = Map<List<Size>, Int>()
  for _ in 0..20_000 { tallies.increment(choose(edit rng, is_free, 2)) }

  // There are ten sets, and each tally's standard deviation is 42.
  expect tallies.size == 10
  expect tallies.all((_, tally) => 1850 <= tally <= 2150)
}
