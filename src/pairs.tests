import ./helpers { bases }

fn cut_random(sequencing: Sequencing, mean: Int = 300, sd: Int = 30) -> List<Pair> {
  var rng = random.new(1)
  cut(1, "s", dna.random_bases(edit rng, 20_000, 0.5), sequencing, FragmentLengths { mean, sd })
}

fn Pair.places(self) -> Text {
  "{@first.strand.sign}{@first.start} {@second.strand.sign}{@second.start}"
}

test "the left end is read forward and the right end backward, and either is mate 1" {
  sequencing = Sequencing { length: 2, depth: 40, error_rate: 0.0 }
  found = cut(1, "s", bases("AACGTC"), sequencing, FragmentLengths { mean: 3, sd: 0 }).map(pair => {
    "{pair.places()} {dna.text(pair.first.bases)} {dna.text(pair.second.bases)}"
  })

  expect Set.of(found).keys().sorted() == [
    "+0 -1 AA GT", "+1 -2 AC CG", "+2 -3 CG AC", "+3 -4 GT GA",
    "-1 +0 GT AA", "-2 +1 CG AC", "-3 +2 AC CG", "-4 +3 GA GT",
  ]
}

test "mate 1 is the left end half the time, and the pairs are shuffled" {
  pairs = cut_random(Sequencing {})
  expect 45 <= 100 * pairs.count(pair => pair.first.strand is :forward) / pairs.size < 55
  rises = pairs.chunks(2).filter(two => two.map(pair => pair.first.start).is_sorted()).size
  expect 45 <= 200 * rises / pairs.size < 55
}

test "mates that overlap wholly have their own errors" {
  pairs = cut_random(Sequencing { error_rate: 0.1 }, 100, 0)
  expect pairs.all(pair => pair.first.start == pair.second.start)
  expect pairs.all(pair => pair.first.bases != dna.reverse_complement(pair.second.bases))
  expect 97 <= 10 * pairs.sum(pair => pair.first.errors.size) / pairs.size < 103
  expect 97 <= 10 * pairs.sum(pair => pair.second.errors.size) / pairs.size < 103
}

test "a new error rate leaves the pairs where they were" {
  expect cut_random(Sequencing { error_rate: 0.0 }).map(pair => pair.places())
    == cut_random(Sequencing { error_rate: 0.3 }).map(pair => pair.places())
}
