// Chooses where a sample's fragments lie, so that reading their two ends gives the depth.
import random
import ./description { Count, FragmentLengths, ReadLength }
import ./reads { spans }

// Positions count the sample's bases from 0, and a fragment leaves out its `end`.
pub data Fragment { start: Size, end: Size }

// Whether the fragment is inside the sample, and of an allowed length.
pub spec fn Fragment.fits(self, sample_size: Int, lengths: FragmentLengths) -> Bool {
  @end <= sample_size and lengths.shortest() <= @end - @start <= lengths.longest()
}

// Whether either of the fragment's reads has both the base `at` and the next one.
pub spec fn Fragment.is_read_at(self, read_length: Int, at: Int) -> Bool {
  spans(@start, read_length, at) or spans(@end - read_length, read_length, at)
}

// The fragments that have been chosen so far.
type Placement {
  sample_size: Size,
  read_length: ReadLength,
  lengths: FragmentLengths,
  fragments: List<Fragment> = [],
  taken: Set<Fragment> = Set(),

  // For each base, how many fragments have both it and the next one in a read.
  depths: List<u32>,
}
  claim @read_length <= @lengths.shortest() and 2 * @lengths.longest() <= @sample_size
  claim every fragment in @fragments { fragment.fits(@sample_size, @lengths) }
  claim every at, depth in @depths {
    depth == @fragments.count(fragment => fragment.is_read_at(@read_length, at))
  }

pub fn place(
  edit rng: random.Rng,
  sample_size: Size,
  read_length: ReadLength,
  lengths: FragmentLengths,
  depth: Count,
) -> List<Fragment> {
  require read_length <= lengths.shortest(), 2 * lengths.longest() <= sample_size
  claim every fragment in result { fragment.fits(sample_size, lengths) }
  claim every at in 0..sample_size - 1 {
    result.count(fragment => fragment.is_read_at(read_length, at)) >= depth
  }

  depths = List.filled(sample_size - 1, u32(0))
  var placement = Placement { sample_size, read_length, lengths, depths }

  // Only a read that reaches an end of the sample has the two bases there.
  last_start = sample_size - read_length
  for _ in 0..depth {
    placement.add(edit rng, 0, 0)
    placement.add(edit rng, last_start, last_start)
  }

  // One fragment in each of many equal stretches gives the depth on average. Filling gaps alone
  // would take fewer, but would leave bands that are read on just one strand.
  room = sample_size - lengths.mean + 1
  count = room * depth / min(lengths.mean - 1, 2 * (read_length - 1))
  for i in 0..count {
    first = i * room / count
    placement.add(edit rng, first, max(first, (i + 1) * room / count - 1))
  }

  // Wherever chance has left too few, more reads start a little way before.
  for at in 0..sample_size - 1 {
    invariant every done in 0..at { placement.depths[done] >= depth }

    while placement.depths[at] < depth {
      last = min(at, last_start)
      placement.add(edit rng, (at - read_length / 4).clamp(0, last), last)
    }
  }

  placement.fragments
}

// Adds a fragment, one of whose reads starts from `first` to `last`.
fn Placement.add(edit self, edit rng: random.Rng, first: Size, last: Size) {
  require first <= last <= @sample_size - @read_length
  claim @depths.size == (old @depths).size
    and every at, depth in @depths { depth >= (old @depths)[at] }

  fragment = @choose(edit rng, first, last)
  @fragments.push(fragment)
  @taken.add(fragment)

  // Where the two reads overlap, they count once.
  past_left = fragment.start + @read_length - 1
  for at in fragment.start..past_left { @depths[at] += 1 }
  for at in max(past_left, fragment.end - @read_length)..fragment.end - 1 { @depths[at] += 1 }
}

// Pipelines discard duplicates, so this only gives one if every start would. The length is drawn
// once and always kept, so that no length is favored for fitting better.
fn Placement.choose(self, edit rng: random.Rng, first: Size, last: Size) -> Fragment {
  require first <= last <= @sample_size - @read_length
  claim result.fits(@sample_size, @lengths)

  length = random_length(edit rng, @lengths)
  drawn = rng.between(first, last)
  var start = drawn
  while @taken.has(@fragment_at(start, length)) {
    start = if start == last { first } else { start + 1 }
    if start == drawn { break }
  }

  @fragment_at(start, length)
}

// The read is the fragment's left end if there's room, and otherwise its right end. One of the two
// fits, since the sample is as long as two fragments.
fn Placement.fragment_at(self, read_start: Size, length: Size) -> Fragment {
  end = read_start + if read_start + length <= @sample_size { length } else { @read_length }
  Fragment { start: end - length, end }
}

fn random_length(edit rng: random.Rng, lengths: FragmentLengths) -> Size {
  claim lengths.shortest() <= result <= lengths.longest()

  loop {
    // Twelve even draws add up to a bell curve whose deviation is 1. `rng.normal` isn't used, since
    // its numbers may change with a new release of Stet, and people's datasets with them.
    var score = -6.0
    for _ in 0..12 { score += rng.float() }
    offset = (score * F64(lengths.sd)).round().to_int() else panic("it's six sd at most")
    length = lengths.mean + offset
    if lengths.shortest() <= length <= lengths.longest() { return length }
  }
}
