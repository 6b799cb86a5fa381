// Remembers every boot that's in the history file, or has been heard since. Any of them may be
// heard again, if the crew goes to another car and back.
import ./readings { Reading, Readings }
import ./track { Fate, Track }

// `tracks` has one for each reading. `reached` is an uptime that the boot is taken to have got to.
pub data Account { tracks: List<Track>, reached: Size = 0 }

pub fn Account.new(list: Readings) -> Account {
  Account { tracks: List.filled(list.size, Track.new()) }
}

// What earlier runs of the tuner saved, and the boot that they saved from last.
pub data Past { accounts: Map<u32, Account> = Map(), last: u32? = none }

// The current boot's tracks are lent out, so those in its account are behind until it's left.
pub type Boots {
  pub readonly list: Readings,
  pub readonly accounts: Map<u32, Account>,
  pub readonly current: u32?,
  pub readonly lost: List<Int>,  // for each reading, in all the other boots
}
  claim every _, account in @accounts { account.tracks.size == @list.size }
  claim if @current is some(id) { @accounts.has(id) }
  claim @lost.size == @list.size
    and every i, reading in @list { @lost[i] == lost_besides(@accounts, @current, i, reading) }

pub spec fn fate_in(accounts: Map<u32, Account>, id: u32, reading: Int, number: Int) -> Fate {
  if accounts.get(id) is some(account) and account.tracks.get(reading) is some(found) {
    return found.fate(number)
  }

  :missing
}

// All that the other boots' logs had dropped, and all else that they took and that never came.
spec fn lost_besides(accounts: Map<u32, Account>, current: u32?, i: Int, reading: Reading) -> Int {
  accounts.entry_list().sum(entry => {
    if entry.key != current and entry.value.tracks.get(i) is some(found) {
      found.unreceived(entry.value.reached / reading.fresh_ms + 1)
    } else {
      0
    }
  })
}

fn count_lost(list: Readings, accounts: Map<u32, Account>, current: u32?) -> List<Int> {
  proved require every _, account in accounts { account.tracks.size == list.size }
  claim result.size == list.size
    and every i, reading in list { result[i] == lost_besides(accounts, current, i, reading) }

  List.filled_by(list.size, i => {
    var lost = 0
    for id, account in accounts {
      if id != current {
        lost += account.tracks[i].lost_if_over(account.reached / list[i].fresh_ms + 1)
      }
    }

    lost
  })
}

// Until the car is heard, it's taken to be still on the boot that was saved from last.
pub fn Boots.new(list: Readings, take past: Past) -> Boots {
  require every _, account in past.accounts { account.tracks.size == list.size }
  require if past.last is some(id) { past.accounts.has(id) }

  lost = count_lost(list, past.accounts, past.last)
  Boots { list, accounts: past.accounts, current: past.last, lost }
}

pub fn Boots.current_tracks(self) -> List<Track> {
  if @current is some(id) { @accounts[id].tracks } else { Account.new(@list).tracks }
}

// Takes back the current boot's tracks, with the uptime that it may have got to, and goes on to
// the boot `next`.
pub fn Boots.switch(edit self, take tracks: List<Track>, reached: Size, next: u32) {
  require tracks.size == @list.size

  if @current is some(id) {
    edit account = @accounts[id]
    (account.tracks, account.reached) = (tracks, max(account.reached, reached))
  }

  if not @accounts.has(next) { @accounts[next] = Account.new(@list) }
  @current = next
  @lost = count_lost(@list, @accounts, next)
}
