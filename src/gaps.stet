// The samples of one reading that the van hasn't got, by their numbers.

pub const number_limit = 1 << 32

pub type Number = Int where 0 <= it <= number_limit

// The numbers from `from` up to, but not including, `to`.
pub data Span { from: Number, to: Number } where from < to

// The last span takes in the samples that the car hasn't taken yet, so a question about what's
// missing says how many it has `taken`.
pub type Gaps { pub readonly spans: List<Span> }
  claim are_apart(@spans)

spec fn are_apart(spans: [Span]) -> Bool {
  every i in 0..spans.size {
    every j in i + 1..spans.size { spans[i].to < spans[j].from }
  }
}

spec fn covers(spans: [Span], number: Int) -> Bool {
  any i in 0..spans.size { spans[i].from <= number < spans[i].to }
}

pub spec fn Gaps.lacks(self, number: Int) -> Bool { covers(@spans, number) }

pub spec fn Gaps.lacked_before(self, taken: Int) -> Int {
  range_list(0, taken).count(number => @lacks(number))
}

pub spec fn Gaps.runs_before(self, taken: Int) -> Int {
  range_list(0, taken).count(number => @lacks(number) and not @lacks(number - 1))
}

pub fn Gaps.new() -> Gaps {
  claim every number in 0..number_limit { result.lacks(number) }

  Gaps { spans: [Span { from: 0, to: number_limit }] }
}

// Notes that a sample has arrived. Returns false if it's a repeat, or was given up.
pub fn Gaps.fill(edit self, number: u32) -> Bool {
  claim result == (old self).lacks(number)
  claim every other: Int {
    @lacks(other) == ((old self).lacks(other) and other != number)
  }

  // Nearly all samples are recent ones, so the search starts at the end.
  at = @spans.find_last_where(span => span.from <= number) else return false
  Span { from, to } = @spans[at]
  if number >= to { return false }

  next = Int(number) + 1
  if from < number and next < to {
    @spans[at] = Span { from, to: number }
    @spans.insert(at + 1, Span { from: next, to })
  } else if from < number {
    @spans[at] = Span { from, to: number }
  } else if next < to {
    @spans[at] = Span { from: next, to }
  } else {
    _ = @spans.remove(at)
  }

  true
}

// Counts the samples that are missing, of the first `taken`.
pub fn Gaps.missing(self, taken: Number) -> Int {
  claim result == @lacked_before(taken) by { sizes_add_up(@spans, taken) }

  @spans.sum(span => max(0, min(span.to, taken) - span.from))
}

// Counts the unbroken runs of missing samples, in the first `taken`.
pub fn Gaps.runs(self, taken: Number) -> Size {
  claim result == @runs_before(taken) by { starts_add_up(@spans, taken) }

  @spans.count(span => span.from < taken)
}

// Stops waiting for the samples before `oldest`, and returns how many of them were missing.
pub fn Gaps.give_up_before(edit self, oldest: Number) -> Int {
  claim result == (old self).lacked_before(oldest)
  claim every number: Int {
    @lacks(number) == ((old self).lacks(number) and number >= oldest)
  }

  given_up = @missing(oldest)
  first_kept = @spans.find_where(span => span.to > oldest) else @spans.size
  @spans.remove_range(0, first_kept)
  if @spans.first() is some(first) and first.from < oldest {
    @spans[0] = Span { from: oldest, to: first.to }
  }

  given_up
}

// Spans that are apart count no sample twice.
proof fn sizes_add_up(spans: [Span], taken: Int) {
  require are_apart(spans), taken >= 0
  claim spans.sum(span => max(0, min(span.to, taken) - span.from))
    == range_list(0, taken).count(number => covers(spans, number))

  if taken > 0 { sizes_add_up(spans, taken - 1) }
}

// Spans that are apart each begin a run of their own.
proof fn starts_add_up(spans: [Span], taken: Int) {
  require are_apart(spans), taken >= 0
  claim spans.count(span => span.from < taken)
    == range_list(0, taken).count(number => covers(spans, number) and not covers(spans, number - 1))

  if taken > 0 { starts_add_up(spans, taken - 1) }
}
