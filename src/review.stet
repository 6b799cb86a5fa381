// What the samples in a history file show: the excursions, and how much of the drive was checked.
import ./boots { Account, Boots, Past }
import ./excursions { Excursion }
import ./readings { Readings }
import ./watch { Limit, Observation, SampleKey, Watch }

// `checked` counts each reading's samples. The accounts are only for the boots' lengths.
pub type Review {
  pub readonly list: Readings,
  seen: Set<SampleKey> = Set(),
  accounts: Map<u32, Account> = Map(),
  watch: Watch,
  pub readonly checked: List<Int>,
}
  claim @watch.list == @list and @checked.size == @list.size
  claim every i, count in @checked { count == @seen.keys().count(key => key.reading == i) }

pub fn Review.new(list: Readings) -> Review {
  claim result.list == list and result.seen.is_empty() and result.watch.broken.is_empty()

  Review { list, watch: Watch.new(list), checked: List.filled(list.size, 0) }
}

// Checks a sample, unless it's a repeat. By its time, its boot began at `began`.
pub fn Review.add(edit self, sample: Observation, began: MonotonicTime) {
  require sample.reading < @list.size
  spec added = SampleKey { boot: sample.boot, reading: sample.reading, number: sample.number }
  claim every key: SampleKey { @seen.has(key) == ((old @seen).has(key) or key == added) }
  claim watch.keeps_all(old @watch, @watch)
  claim if (old @seen).has(added) {
    identical(@watch, old @watch)
  } else {
    @watch.has_checked(sample.boot, sample.reading, sample.number, sample.numbers)
  }

  Observation { boot, reading, number, .. } = sample
  if not @seen.add(sample.key()) { return }
  edit account = @accounts.get_or_insert_by(boot, () => Account.new(@list))
  account.note_sample(@list[reading], number)
  account.note_start(began)
  @watch.check(sample)
  @checked[reading] += 1
}

// How many samples of each reading the car took, in all its boots.
pub fn Review.taken(self) -> List<Int> {
  accounts = Boots.new(@list, Past { accounts: @accounts }).accounts.values()
  @list.map(reading => accounts.sum(account => account.lasted / reading.fresh_ms + 1))
}

pub data Finding { limit: Limit, excursion: Excursion }

// Every excursion, by its starting time, and then by the list's order, low before high.
pub fn Review.findings(self) -> List<Finding> {
  claim every limit, by_boot in @watch.broken {
    every _, in_boot in by_boot {
      every excursion in in_boot.all { result.has(Finding { limit, excursion }) }
    }
  }

  var found = List<Finding>()
  for limit, by_boot in @watch.broken {
    for _, in_boot in by_boot {
      for excursion in in_boot.all { found.push(Finding { limit, excursion }) }
    }
  }

  found.sort_by(each => (each.excursion.first.taken_at, each.limit.reading, Int(each.limit.side)))
  found
}
