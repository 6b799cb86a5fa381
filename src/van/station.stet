// The tuner, and all else that the van's tasks share. They reach it through `Van`, one call at a
// time.
import ../display
import ../history { History }
import ../history/contents { Contents }
import ../history/rows
import ../instant { Instant }
import ../plan { Focus }
import ../readings { Readings }
import ../tuner { Tuner }
import ./waking_clock { WakingClock }

// A save that takes longer than this is warned of, since a disk that has hung reports no error.
const max_save_time = 3s

pub shared port Van = Station {
  next_request,
  hear,
  silence,
  screen,
  take_bell,
  now,
  begin_save,
  recount,
  end_save,
  set_radio_problem,
}

pub type Station {
  tuner: Tuner,
  clock: WakingClock,
  announced: Int = 0,  // how many excursions had started when the bell was last due
  new_rows: Text = "",
  radio_problem: Text? = none,
  disk_problem: Text? = none,
  saving_since: MonotonicTime? = none,
}

pub fn Station.new(list: Readings, focus: Focus, edit saved: History) -> Station {
  start = Instant.now()
  Contents { past, breaches } = saved.read_at_start(list, start)
  var clock = WakingClock.new(start)
  state = Tuner.new(list, u32(Random.below(1 << 32)), clock.now().time, past, breaches, focus)
  Station { tuner: state, clock }
}

fn Station.now(edit self) -> Instant {
  slept = @clock.slept
  now = @clock.now()
  if @clock.slept > slept { @tuner.note_jump(now.time) }
  now
}

fn Station.next_request(edit self) -> List<u8> {
  claim last Tuner.next_request returned request and result == request.encode()

  @tuner.next_request(@now().time).encode()
}

fn Station.hear(edit self, datagram: [u8]) {
  now = @now()
  @radio_problem = none
  for record in @tuner.hear(datagram, now) {
    @new_rows += rows.write(@tuner.list, record, now.date_of(record.taken_at))
  }
}

fn Station.silence(edit self) -> Duration { @now().time - @tuner.link.heard_at }

fn Station.set_radio_problem(edit self, take problem: Text?) { @radio_problem = problem }

fn Station.screen(edit self) -> Text {
  var warnings = ""
  if @radio_problem is some(problem) { warnings += "WARNING: can't reach the radio: {problem}\n" }
  if @saving_since is some(start) and Clock.monotonic() - start > max_save_time {
    warnings += "WARNING: can't save history: {history.stall_message}\n"
  } else if @disk_problem is some(problem) {
    warnings += "WARNING: can't save history: {problem}\n"
  }

  now = @now()
  display.live_screen(@tuner, now.time, warnings)
}

// Returns true if a new excursion has arrived since the last call.
fn Station.take_bell(edit self) -> Bool {
  replace(edit @announced, @tuner.watch.started) < @tuner.watch.started
}

// Returns the rows to save.
fn Station.begin_save(edit self) -> Text {
  @saving_since = Clock.monotonic()
  replace(edit @new_rows, "")
}

// Takes the gaps from a history file that has been changed, and returns the rows that are still to
// be saved. Those include any that came while the file was being read.
fn Station.recount(edit self, take held: Contents, unsaved: Str) -> Text {
  lacking = held.add_waiting(@tuner.list, unsaved + replace(edit @new_rows, ""))
  @tuner.recount(held.past, held.breaches)
  lacking
}

fn Station.end_save(edit self, take problem: Text?) {
  (@saving_since, @disk_problem) = (none, problem)
}
