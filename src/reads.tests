import ./helpers { bases }

fn cut_random(size: Size, sequencing: Sequencing) -> List<Read> {
  var rng = random.new(1)
  cut(1, "s", dna.random_bases(edit rng, size, 0.5), sequencing)
}

test "a sample as long as a read is read whole, on both strands" {
  reads = cut(1, "s", bases("AACG"), Sequencing { length: 4, depth: 20, error_rate: 0.0 })
  expect reads.size == 20
  expect Set.of(reads.map(read => "{read.strand.sign}{dna.text(read.bases)}"))
    == Set.of<Text>(["+AACG", "-CGTT"])
}

test "the shortest reads overlap too" {
  reads = cut_random(5, Sequencing { length: 2, depth: 1 })
  expect reads.map(read => read.start).sorted() == [0, 1, 2, 3]
}

test "errors come at the given rate" {
  (error_rate, low, high) = each((0.0, 0.0, 0.0), (0.02, 0.018, 0.022), (1.0, 1.0, 1.0))
  reads = cut_random(10_000, Sequencing { error_rate })
  expect low <= F64(reads.sum(read => read.errors.size)) / F64(reads.size * 100) <= high
}

test "the mean depth is a little above the least, and the reads are shuffled" {
  starts = cut_random(10_000, Sequencing { length: 100, depth: 10 }).map(read => read.start)
  expect 1100 <= starts.size <= 1200
  expect Set.of(starts).size > 1000
  expect not starts[..20].is_sorted()
}

test "the shorter a sample is, the further its mean depth is above the least" {
  (size, low, high) = each((101, 195, 200), (150, 160, 180), (500, 125, 135))
  reads = cut_random(size, Sequencing { length: 100, depth: 100 })
  expect low <= reads.size * 100 / size <= high
}

test "the mean depth is under three times the least, even where reads are most crowded" {
  length = each(2, 3, 4, 5, 9, 100)
  (size, depth) = (length + each(0, 1, 2, 3, length, 5 * length), each(1, 3))
  sample = bases("A".repeat(size))
  for seed in 0..100 {
    expect cut(seed, "s", sample, Sequencing { length, depth }).size * length < 3 * depth * size
  }
}

test "a new error rate leaves the reads where they were" {
  expect cut_random(999, Sequencing { error_rate: 0.0 }).map(read => (read.start, read.strand))
    == cut_random(999, Sequencing { error_rate: 0.3 }).map(read => (read.start, read.strand))
}
