// What a tuner takes from samples.csv, as it starts or after the file has been changed.
//
// Every whole row counts as received, even if its time or value can't be read, since fetching its
// sample again would save that twice. Only a row that can be read is checked against the limits.
import io
import ../boots { Account, Past }
import ../instant { Instant }
import ../readings { Reading, Readings, Side }
import ../watch { LimitBreach, Observation, SampleKey }
import ./rows { Row }

pub data Contents { past: Past = Past {}, breaches: List<LimitBreach> = [] }

// Which of a sample's readable rows are checked, if someone has given it several.
pub type Repeats = check_first | check_all

type BreachFinder { repeats: Repeats, seen: Set<SampleKey> = Set(), found: List<LimitBreach> = [] }

fn BreachFinder.add(edit self, listed: Reading, sample: Observation) {
  spec is_passed_over = old @repeats is :check_first and (old @seen).has(sample.key())
  claim every key: SampleKey {
    @seen.has(key) == ((old @seen).has(key) or (@repeats is :check_first and key == sample.key()))
  }

  claim @found.size >= old @found.size and @found[..old @found.size] == old @found
  claim every added in @found[old @found.size..] {
    sample.breach(listed, added.limit.side) == added
  }

  claim if is_passed_over {
    @found == old @found
  } else {
    every side: Side {
      if sample.breach(listed, side) is some(breach) { @found.has(breach) }
    }
  }

  if @repeats is :check_first and not @seen.add(sample.key()) { return }
  if sample.breach(listed, :low) is some(breach) { @found.push(breach) }
  if sample.breach(listed, :high) is some(breach) { @found.push(breach) }
}

// `numbers` has those of each boot's samples of each reading. They're kept out of the tracks until
// the end, since a track is only quick to take samples in order.
type Census { past: Past = Past {}, numbers: Map<(u32, Size), List<u32>> = Map() }

fn Census.add(edit self, list: Readings, row: Row, now: Instant) {
  edit account = @past.accounts.get_or_insert_by(row.boot, () => Account.new(list))
  account.note_sample(list[row.reading], row.number)
  if row.began(list, now) is some(began) { account.note_start(began) }
  @numbers.get_or_insert((row.boot, row.reading), []).push(row.number)
  @past.last = row.boot
}

fn Census.finish(take self) -> Past {
  for (boot, reading), numbers in @numbers {
    edit track = @past.accounts[boot].tracks[reading]
    for number in numbers.sorted() { _ = track.receive(number) }
  }

  @past
}

// A file that isn't there holds nothing.
pub fn read(file: Path, list: Readings, now: Instant, repeats: Repeats) -> Contents {
  input = io.reader(file) catch io.Error { reason: :missing, .. } { return Contents {} }
  var census = Census {}, finder = BreachFinder { repeats }
  rows.each_row(input, list, row => {
    census.add(list, row, now)
    listed = list[row.reading]
    if listed.has_limit() and row.observation(list) is some(sample) { finder.add(listed, sample) }
  })

  Contents { past: census.finish(), breaches: finder.found }
}

// Takes in rows that are waiting to be saved, and returns those that the file doesn't already have.
pub fn Contents.add_waiting(edit self, list: Readings, waiting: Str) -> Text {
  positions = rows.positions_in(list)
  var lacking = ""
  for line in waiting.lines() {
    row = rows.read(line, positions) else panic("the tuner can read its own rows")
    edit account = @past.accounts.get_or_insert_by(row.boot, () => Account.new(list))
    if account.tracks[row.reading].receive(row.number) { lacking += "{line}\n" }
  }

  lacking
}
