// The samples of one reading that the van hasn't got, by their numbers.

const number_limit = 1 << 32

pub type Number = Int where 0 <= it <= number_limit

// The numbers from `from` up to, but not including, `to`.
pub data Span { from: Number, to: Number } where from < to

// The last span takes in the samples that the car hasn't taken yet, so a question about what's
// missing says how many it has `taken`.
pub type Gaps { pub readonly spans: List<Span> }
  claim every i in 0..@spans.size {
    every j in i + 1..@spans.size { @spans[i].to <= @spans[j].from }
  }

pub spec fn Gaps.lacks(self, number: Int) -> Bool {
  any i in 0..@spans.size { @spans[i].from <= number < @spans[i].to }
}

pub fn Gaps.new() -> Gaps {
  claim every number in 0..number_limit { result.lacks(number) }

  Gaps { spans: [Span { from: 0, to: number_limit }] }
}

// Notes that a sample has arrived. Returns false if it's a repeat, or was given up.
pub fn Gaps.fill(edit self, number: u32) -> Bool {
  claim result == (old self).lacks(number)
  claim every other: Int {
    @lacks(other) == ((old self).lacks(other) and other != number)
  }

  // Nearly all samples are recent ones, so the search starts at the end.
  at = @spans.find_last_where(span => span.from <= number) else return false
  Span { from, to } = @spans[at]
  if number >= to { return false }

  next = Int(number) + 1
  if from < number and next < to {
    @spans[at] = Span { from, to: number }
    @spans.insert(at + 1, Span { from: next, to })
  } else if from < number {
    @spans[at] = Span { from, to: number }
  } else if next < to {
    @spans[at] = Span { from: next, to }
  } else {
    _ = @spans.remove(at)
  }

  true
}

// Counts the samples that are missing, of the first `taken`.
pub fn Gaps.missing(self, taken: Number) -> Int {
  @spans.sum(span => max(0, min(span.to, taken) - span.from))
}

// Stops waiting for the samples before `oldest`, and returns how many of them were missing.
pub fn Gaps.give_up_before(edit self, oldest: Number) -> Int {
  claim every number: Int {
    @lacks(number) == ((old self).lacks(number) and number >= oldest)
  }

  given_up = @missing(oldest)
  first_kept = @spans.find_where(span => span.to > oldest) else @spans.size
  @spans.remove_range(0, first_kept)
  if @spans.first() is some(first) and first.from < oldest {
    @spans[0] = Span { from: oldest, to: first.to }
  }

  given_up
}
