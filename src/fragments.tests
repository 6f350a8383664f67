fn placed(
  seed: Int,
  size: Size,
  read_length: Int,
  mean: Int,
  sd: Int,
  depth: Int,
) -> List<Fragment> {
  var rng = random.new(seed)
  place(edit rng, size, read_length, FragmentLengths { mean, sd }, depth)
}

// For each base, how many fragments have both it and the next one in a read.
fn depths_of(fragments: [Fragment], size: Size, read_length: Int) -> List<Int> {
  var depths = List.filled(size - 1, 0)
  for fragment in fragments {
    for at in fragment.start..fragment.end - 1 {
      if at + 1 < fragment.start + read_length or at >= fragment.end - read_length {
        depths[at] += 1
      }
    }
  }

  depths
}

test "the smallest samples, reads and fragments get their depth" {
  (read_length, sd, depth) = (each(2, 3, 4, 9), each(0, 1, 4), each(1, 3))
  mean = read_length + 3 * sd + each(0, 1, read_length, 20)
  for extra in 0..10 {
    size = 2 * (mean + 3 * sd) + extra
    fragments = placed(extra, size, read_length, mean, sd, depth)
    expect fragments.all(it => it.end <= size and (it.end - it.start - mean).abs() <= 3 * sd)
    expect depths_of(fragments, size, read_length).all(found => found >= depth)
  }
}

test "at the edge of ordinary use, the mean depth is well under 1.5 times the least" {
  (mean, sd) = each((50, 0), (75, 8), (99, 0), (100, 16), (150, 0), (150, 33), (500, 1), (500, 150))
  for seed in 0..20 {
    depths = depths_of(placed(seed, 20 * mean, 50, mean, sd, 10), 20 * mean, 50)
    expect depths.min() == 10
    expect depths.sum() * 100 <= 1350 * depths.size
  }
}

test "the lengths follow a bell curve, even in the shortest sample" {
  (size, depth) = each((780, 3000), (100_000, 30))
  offsets = placed(1, size, 100, 300, 30, depth).map(it => it.end - it.start - 300)
  expect offsets.min() == -90 and offsets.max() == 90
  expect offsets.sum().abs() < offsets.size
  expect 29 * 29 <= offsets.sum(offset => offset * offset) / offsets.size <= 30 * 30
  expect 67 <= 100 * offsets.count(offset => offset.abs() <= 30) / offsets.size <= 70
  expect 95 <= 100 * offsets.count(offset => offset.abs() <= 60) / offsets.size <= 96
}

test "a fragment's length in from the ends, there are no duplicates, even if sd is 0" {
  (mean, sd) = each((100, 0), (198, 0), (300, 0), (300, 30))
  inner = placed(1, 20_000, 100, mean, sd, each(1, 10, 50))
    .filter(it => it.start >= mean and it.end <= 20_000 - mean)
  expect Set.of(inner).size == inner.size
}

test "away from the ends, every base is read on both strands" {
  fragments = placed(1, 10_000, 100, 300, each(0, 30), 10)
  for at in 400..9600 by 10 {
    expect fragments.any(it => it.start <= at < it.start + 100)
    expect fragments.any(it => it.end - 100 <= at < it.end)
  }
}
