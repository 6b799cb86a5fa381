// The terms of the claims on excursions. None depends on the order in which the samples came.
part of excursions

// The later sample is next in number, or at most 10 seconds after the earlier one.
spec fn follows(period: Int, earlier: Int, later: Int) -> Bool {
  later <= earlier + 1 or (later - earlier) * period <= 10_000
}

pub spec fn Excursion.spans(self, number: Int) -> Bool { @first.number <= number <= @last.number }

// They're in order, and no two should have been one.
spec fn are_separate(all: [Excursion], period: Int) -> Bool {
  every i in 0..all.size {
    all[i].first.number <= all[i].last.number and every j in i + 1..all.size {
      not follows(period, all[i].last.number, all[j].first.number)
    }
  }
}

pub spec fn is_further(side: Side, number: Int, other: Int) -> Bool {
  match side {
    :low => number < other
    :high => number > other
  }
}

// Its first, last and worst are real samples, and the worst is the earliest that's furthest out.
spec fn Excursion.sums_up(self, added: [Breach], side: Side) -> Bool {
  added.has(@first)
    and added.has(@last)
    and added.has(@worst)
    and @spans(@worst.number)
    and every breach in added {
      if @spans(breach.number) {
        is_further(side, @worst.value, breach.value)
          or (@worst.value == breach.value and @worst.number <= breach.number)
      }
    }
}

// From anywhere before its end, another of its samples follows. So it shouldn't have been two.
spec fn Excursion.is_unbroken(self, added: [Breach], period: Int) -> Bool {
  every number in Int(@first.number)..Int(@last.number) {
    any next in added {
      number < next.number <= @last.number and follows(period, number, next.number)
    }
  }
}
