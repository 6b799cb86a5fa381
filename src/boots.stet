// Remembers every boot that's in the history file, or has been heard since. Any of them may be
// heard again, if the crew goes to another car and back.
import ./gaps { number_limit }
import ./readings { Reading, Readings }
import ./track { Fate, Track }
import ./wire { Uptime }

// When a boot began, by the first that's known of it and by the latest. Those differ if the car's
// clock has drifted or the date has been set, so each serves for its own end of the boot.
pub data Start { first: MonotonicTime, latest: MonotonicTime }

// All that's known of one boot, with a track for each reading. The boot got to the uptime
// `reached`, going by it alone, and `lasted` takes it on to when the next one began.
pub data Account { tracks: List<Track>, reached: Size = 0, lasted: Size = 0, start: Start? = none }

pub fn Account.new(list: Readings) -> Account {
  claim result.tracks.size == list.size and result.reached == 0
  claim every blank in result.tracks {
    every number in 0..number_limit { blank.fate(number) is :missing }
  }

  Account { tracks: List.filled(list.size, Track.new()) }
}

pub fn Account.note_sample(edit self, reading: Reading, number: u32) {
  @reached = max(@reached, reading.uptime_of(number))
}

pub fn Account.note_start(edit self, began: MonotonicTime) {
  @start = Start { first: @start?.first else began, latest: began }
}

// Takes in all that was known of the boot, apart from which samples had been received.
fn Account.carry_over(edit self, known: Account) {
  require @tracks.size == known.tracks.size
  claim @tracks.size == known.tracks.size and @reached >= known.reached
  claim every i, each in @tracks {
    every number in 0..number_limit {
      (each.fate(number) is :received) == ((old @tracks)[i].fate(number) is :received)
    }
  }

  for i, earlier in known.tracks { @tracks[i].give_up_before(earlier.cutoff) }
  (@reached, @start) = (max(@reached, known.reached), known.start else @start)
}

// How far the boot had got if it was still going at that time.
fn Account.uptime_at(self, time: MonotonicTime) -> Size {
  claim result >= @reached

  start = @start else return @reached
  max(@reached, (time - start.latest).ms())
}

// What earlier runs of the tuner saved, and the boot that they saved from last.
pub data Past { accounts: Map<u32, Account> = Map(), last: u32? = none }

// The current boot's tracks are lent out, so those in its account are behind until it's left.
pub type Boots {
  pub readonly list: Readings,
  pub readonly accounts: Map<u32, Account>,
  pub readonly current: u32?,
  pub readonly lost: List<Int>,  // for each reading, in all the other boots
}
  claim every _, account in @accounts {
    account.tracks.size == @list.size and account.lasted >= account.reached
  }
  claim every _, account in @accounts { lasts_until_next(account, @accounts) }
  claim if @current is some(id) { @accounts.has(id) }
  claim @lost.size == @list.size
    and every i, reading in @list { @lost[i] == lost_besides(@accounts, @current, i, reading) }

// The uptime that one boot would have got to as another began, if that one began later.
spec fn uptime_as_begins(start: Start?, other: Start?) -> Int? {
  if start is some(own) and other is some(next) and next.first > own.first {
    return (next.first - own.latest).ms()
  }

  none
}

// A boot isn't counted beyond what it's known to have reached, except to take it on to when the
// next began. If there's a next one, it's counted that far.
spec fn lasts_until_next(account: Account, accounts: Map<u32, Account>) -> Bool {
  (every _, other in accounts {
    if uptime_as_begins(account.start, other.start) is some(uptime) {
      account.lasted <= max(account.reached, uptime)
    }
  })
    and if any _, other in accounts { uptime_as_begins(account.start, other.start) is not none } {
      any _, next in accounts {
        uptime_as_begins(account.start, next.start) is some(uptime)
          and account.lasted == max(account.reached, uptime)
      }
    } else {
      account.lasted == account.reached
    }
}

// No boot is added but `next`, and no start changes but its own, which was at `began`.
pub spec fn notes_only_start(
  before: Map<u32, Account>,
  after: Map<u32, Account>,
  next: u32,
  began: MonotonicTime,
) -> Bool {
  after.get(next) is some(account)
    and account.start == Start { first: before.get(next)?.start?.first else began, latest: began }
    and (before.has(next) or account.reached == 0)
    and every id: u32 {
      if id != next {
        after.has(id) == before.has(id) and after.get(id)?.start == before.get(id)?.start
      }
    }
}

pub spec fn fate_in(accounts: Map<u32, Account>, id: u32, reading: Int, number: Int) -> Fate {
  if accounts.get(id) is some(account) and account.tracks.get(reading) is some(found) {
    return found.fate(number)
  }

  :missing
}

// The same samples count as received in both.
spec fn receive_alike(a: Map<u32, Account>, b: Map<u32, Account>) -> Bool {
  every id: u32 {
    every i: Int {
      every number in 0..number_limit {
        (fate_in(a, id, i, number) is :received) == (fate_in(b, id, i, number) is :received)
      }
    }
  }
}

// All that a boot's log had dropped, and all else that it took and that never came.
spec fn lost_in(account: Account?, i: Int, reading: Reading) -> Int {
  if account is some(it) and it.tracks.get(i) is some(found) {
    return found.unreceived(it.lasted / reading.fresh_ms + 1)
  }

  0
}

spec fn lost_besides(accounts: Map<u32, Account>, current: u32?, i: Int, reading: Reading) -> Int {
  accounts.keys().sum(id => if id == current { 0 } else { lost_in(accounts.get(id), i, reading) })
}

spec fn are_starts_of(starts: [MonotonicTime], accounts: Map<u32, Account>) -> Bool {
  (every _, account in accounts {
    if account.start is some(start) { starts.has(start.first) }
  })
    and every began in starts {
      any _, account in accounts { account.start?.first == began }
    }
}

// Each boot is taken to have lasted until the next began. `starts` is in order.
fn Account.length(self, starts: [MonotonicTime]) -> Size {
  proved require starts.is_sorted()
  claim result >= @reached
  claim every accounts: Map<u32, Account> {
    if are_starts_of(starts, accounts) {
      lasts_until_next(Account { ..self, lasted: result }, accounts)
    }
  }

  start = @start else return @reached
  next = starts.get(starts.partition_point(other => other <= start.first)) else return @reached
  @uptime_at(next)
}

fn set_lengths(edit accounts: Map<u32, Account>) {
  claim every id: u32 {
    accounts.has(id) == (old accounts).has(id)
      and if accounts.get(id) is some(account) and (old accounts).get(id) is some(was) {
        identical(account, Account { ..was, lasted: account.lasted })
          and account.lasted >= was.reached
      }
  }

  claim every _, account in accounts { lasts_until_next(account, accounts) }

  starts = accounts.filter_map((_, account) => account.start?.first).sorted()
  prove are_starts_of(starts, accounts)
  for _, edit account in accounts { account.lasted = account.length(starts) }
  prove every _, account in accounts { lasts_until_next(account, old accounts) }
}

fn count_lost(list: Readings, accounts: Map<u32, Account>, current: u32?) -> List<Int> {
  proved require every _, account in accounts { account.tracks.size == list.size }
  claim result.size == list.size
    and every i, reading in list { result[i] == lost_besides(accounts, current, i, reading) }

  var totals = List<Int>()
  ids = accounts.keys()
  for i, reading in list {
    var lost = 0
    for at, id in ids {
      invariant lost == ids[..at].sum(other => if other == current {
        0
      } else {
        lost_in(accounts.get(other), i, reading)
      })

      if id == current { continue }
      account = accounts[id]
      lost += account.tracks[i].lost_if_over(account.lasted / reading.fresh_ms + 1)
    }

    totals.push(lost)
  }

  totals
}

// Until the car is heard, it's taken to be still on the boot that was saved from last.
pub fn Boots.new(list: Readings, take past: Past) -> Boots {
  require every _, account in past.accounts { account.tracks.size == list.size }
  require if past.last is some(id) { past.accounts.has(id) }
  claim result.list == list and result.current == old past.last
  claim every id: u32 {
    (account, was) = (result.accounts.get(id), (old past).accounts.get(id))
    identical(account?.tracks, was?.tracks)
      and account?.reached == was?.reached
      and account?.start == was?.start
  }

  var accounts = take past.accounts
  set_lengths(edit accounts)
  lost = count_lost(list, accounts, past.last)
  Boots { list, accounts, current: past.last, lost }
}

pub fn Boots.current_tracks(self) -> List<Track> {
  if @current is some(id) { @accounts[id].tracks } else { Account.new(@list).tracks }
}

// The uptime that the current boot has got to, if it's still going.
pub fn Boots.presumed_uptime(self, now: MonotonicTime) -> Uptime {
  id = @current else return 0
  min(@accounts[id].uptime_at(now), wire.max_uptime)
}

// Takes back the current boot's tracks, with the uptime that it may have got to, and goes on to
// the boot `next`, which began at that time.
pub fn Boots.switch(
  edit self,
  take tracks: List<Track>,
  reached: Size,
  next: u32,
  began: MonotonicTime,
) {
  require tracks.size == @list.size
  claim notes_only_start(old @accounts, @accounts, next, began)
  claim every id, was in old @accounts {
    @accounts.get(id) is some(account)
      and account.reached
        == if id == old @current { max(was.reached, reached) } else { was.reached }
  }

  claim every id: u32 {
    every i in 0..@list.size {
      every number in 0..number_limit {
        fate_in(@accounts, id, i, number)
          == if id == old @current {
            (old tracks)[i].fate(number)
          } else {
            fate_in(old @accounts, id, i, number)
          }
      }
    }
  }

  if @current is some(id) {
    edit account = @accounts[id]
    (account.tracks, account.reached) = (tracks, max(account.reached, reached))
  }

  @accounts.get_or_insert(next, Account.new(@list)).note_start(began)
  set_lengths(edit @accounts)
  @current = next
  @lost = count_lost(@list, @accounts, next)
}

// Takes back the current boot's tracks, and from now on counts as received just what `saved` has.
pub fn Boots.recount(edit self, take tracks: List<Track>, take saved: Past) {
  require tracks.size == @list.size
  require every _, account in saved.accounts { account.tracks.size == @list.size }
  require if saved.last is some(id) { saved.accounts.has(id) }
  claim if old @current is not none { @current == old @current }
  claim every id, was in old @accounts {
    @accounts.get(id) is some(account) and account.reached >= was.reached
  }

  claim receive_alike(@accounts, old saved.accounts)

  if @current is some(id) { @accounts[id].tracks = tracks }
  for id, known in @accounts {
    saved.accounts.get_or_insert(id, Account.new(@list)).carry_over(known)
  }

  (@accounts, @current) = (saved.accounts, @current else saved.last)
  set_lengths(edit @accounts)
  @lost = count_lost(@list, @accounts, @current)
}
