// All that the van knows and decides. It uses no ports: it's given the time and what was heard, and
// returns what to send.
part tuner_rules

import ./alarms { Alarm }
import ./board { Board, Value }
import ./boots { Boots, Past }
import ./budget { Budget }
import ./gaps { number_limit }
import ./instant { Instant }
import ./link { Boot, Link }
import ./meter { Measurement, Meter }
import ./packets { Packets }
import ./plan { Focus, Plan }
import ./readings { Reading, Readings }
import ./recovery { Recovery, Tally }
import ./sync
import ./track { Fate }
import ./watch { Limit, LimitBreach, Observation, Watch }
import ./wire { Frame, Request, Sample, SampleId, Source, Uptime }

pub const request_interval = 1s
const max_events = 4

pub table Change | message: Str {
  connected      | "connected"
  dropped_out    | "the link dropped out"
  reconnected    | "reconnected"
  rebooted       | "the car rebooted, and its rates were restored"
}

pub data Event { at: MonotonicTime, change: Change }

// A sample that has arrived for the first time.
pub data Record { boot: u32, sample: Sample, source: Source, taken_at: MonotonicTime }

pub type Tuner {
  pub readonly list: Readings,
  pub readonly focus: Focus,
  pub readonly link: Link,
  packets: Packets = Packets.new(),
  meter: Meter = Meter.new(),
  pub readonly measured: Measurement? = none,
  pub readonly budget: Budget,
  pub readonly plan: Plan,
  pub readonly board: Board,
  recovery: Recovery,
  boots: Boots,
  pub readonly watch: Watch,
  pub readonly events: Deque<Event> = Deque(),
}
  claim plan.is_within(@list, @plan, @budget.current)
  claim plan.puts_safety_first(@list, @plan)
  claim plan.puts_history_last(@list, @plan)
  claim plan.asks_for_enough(@list, @plan, @budget.current)
  claim plan.puts_focus_next(@list, @plan, @budget.current, @focus)
  claim @plan == plan.choose(@list, @budget.current, @focus)
  claim @board.values.size == @list.size and @recovery.list == @list and @boots.list == @list
  claim if @link.boot is some(boot) { @boots.current == boot.id }
  // No value that's shown can keep the current boot's samples off the display.
  claim every shown in @board.values {
    if shown is some(value) { @link.boot is some(boot) and value.boot <= boot.order }
  }
  claim @watch.list == @list
  // A displayed value that breaks a limit has a line on the screen.
  claim every limit: Limit {
    if alarms.is_showing(@list, @board, limit) { @watch.broken.has(limit) }
  }
  claim every method { watch.keeps_all(old @watch, @watch) }
  claim every method { @list == old @list and @focus == old @focus }
  // Only hearing a frame changes the display or the boot. What's known of the samples also
  // follows the history file.
  claim every method except [hear, make_contact, accept] {
    @board == old @board and @link.boot == old @link.boot
  }
  claim every method except [hear, make_contact, accept, recount] {
    identical(@recovery.tracks, old @recovery.tracks) and identical(@boots, old @boots)
  }
  claim every method { board.never_goes_back(old @board, @board) }
  claim every method { link.order_only_rises(old @link.boot, @link.boot) }

// `past` and `breaches` are from the history file, as for `recount`.
pub fn Tuner.new(
  list: Readings,
  run: u32,
  now: MonotonicTime,
  take past: Past = Past {},
  breaches: [LimitBreach] = [],
  focus: Focus = none,
) -> Tuner {
  claim result.focus == focus
  claim result.watch.has_all(breaches) and watch.adds_only(Watch.new(list), result.watch, breaches)
  claim every boot: u32 {
    every i in 0..list.size {
      every number in 0..number_limit {
        result.fate(boot, i, number) == boots.fate_in((old past).accounts, boot, i, number)
      }
    }
  }

  claim every boot: u32 {
    (account, saved) = (result.boots.accounts.get(boot), (old past).accounts.get(boot))
    account?.reached == saved?.reached and account?.start == saved?.start
  }

  known = Boots.new(list, past)
  var watched = Watch.new(list)
  watched.add_saved(breaches)
  first_budget = Budget.new(plan.budget_for(list, plan.min_rates(list)))
  Tuner {
    list,
    focus,
    link: Link.new(run, wire.list_id(list), now),
    budget: first_budget,
    plan: plan.choose(list, first_budget.current, focus),
    board: Board.new(list.size),
    recovery: Recovery.new(list, known.current_tracks()),
    boots: known,
    watch: watched,
  }
}

fn Tuner.note(edit self, change: Change, now: MonotonicTime) {
  @events.push_back(Event { at: now, change })
  if @events.size > max_events { _ = @events.pop_front() }
}

// The budget and the plan only ever change together.
fn Tuner.change_budget(edit self, change: fn(edit Budget)) {
  change(edit @budget)
  @plan = plan.choose(@list, @budget.current, @focus)
}

// A jump in our clock may be just the date being corrected. Every frame would then seem to have
// waited that long in a queue, and the car's uptime to have fallen behind.
pub fn Tuner.note_jump(edit self, now: MonotonicTime) {
  (@meter, @measured) = (Meter.new(), none)
  @link.note_jump(now)
}

// Returns what to send to the car, once every `request_interval`. Each request has the whole plan,
// so the first one that a rebooted car hears restores its rates.
pub fn Tuner.next_request(edit self, now: MonotonicTime) -> Request {
  claim result.plan == @plan
  claim @link.awaits(result.ticket) and @link.asked.get(result.ticket.number) == now
  claim recovery.keeps_to(@list, result.wanted, result.plan.history)
  claim recovery.is_in_order(@list, result.wanted)
  claim if @link.state is :up and @link.boot is some(boot) {
    is_short = (old @packets).must_be_short()
    (old @recovery).is_best_choice(result.wanted, boot.uptime, result.plan.history, is_short)
  } else {
    result.wanted.is_empty()
  }

  if @link.notice_silence(now) {
    @note(:dropped_out, now)
    @measured = none
    @change_budget((edit it) => it.drop_out())
  }

  // The link isn't being measured meanwhile, and mustn't be too full for a new boot to be heard.
  if @link.state is :repeated_boot { @change_budget((edit it) => it.drop_out()) }

  ticket = @link.next_ticket(now)
  var request = Request { ticket, list_id: wire.list_id(@list), plan: @plan, wanted: [] }
  if @link.state is :up and @link.boot is some(boot) {
    room = @packets.room(request.encode().size)
    request.wanted = @recovery.choose(boot.uptime, @plan.history, room)
  }

  @packets.note_request(ticket, request.encode().size)
  request
}

fn Tuner.reconnect(edit self, change: Change, now: MonotonicTime) {
  @note(change, now)
  @measured = none
  if change is :reconnected { @meter.resume(now) } else { @meter = Meter.new() }
  @change_budget((edit it) => it.reconnect(change is :rebooted))
}

// Leaves the current boot, which may have got to the uptime `reached`, for the one that sent this.
fn switch_boots(
  edit known: Boots,
  edit current: Recovery,
  reached: Uptime,
  frame: Frame,
  now: MonotonicTime,
) {
  known.switch(current.tracks, reached, frame.boot, now - Duration.from_ms(frame.uptime))
  current = Recovery.new(known.list, known.current_tracks())
}

// Returns the boot that sent the frame, or none if the frame is to be ignored.
fn Tuner.make_contact(edit self, frame: Frame, now: MonotonicTime) -> Boot? {
  claim @board == old @board and reconnects(old self, self, frame, now)
  claim keeps_losses(old self, self, frame, now)
  claim keeps_fates(old self, self)
  claim if @link.repeated.has(frame.boot) { result is none }
  claim if result is some(boot) {
    @link.boot == boot and boot.id == frame.boot
  } else {
    not is_trusted(old @link, frame, now)
      and @link.boot == old @link.boot
      and identical(@recovery.tracks, old @recovery.tracks)
  }

  was_up = @link.state is :up
  match @link.hear(frame, now) {
    :ignored => return none
    :same_boot => if not was_up { @reconnect(:reconnected, now) }
    :new_boot(none) => {
      switch_boots(edit @boots, edit @recovery, 0, frame, now)
      @reconnect(:connected, now)
    }
    :new_boot(some(previous)) => {
      // The last boot is taken to have lasted as long as it could have, so that no loss is hidden.
      reached = previous.uptime_at(sync.latest_start(frame.uptime, now))
      switch_boots(edit @boots, edit @recovery, reached, frame, now)
      @reconnect(:rebooted, now)
    }
  }

  @link.boot
}

fn Tuner.measure(edit self, frame: Frame, now: MonotonicTime) {
  bytes = match frame.body {
    :status(_) => 0
    :samples(_, samples) => samples.sum(sample => @list[sample.id.reading].size())
  }

  measured = @meter.note(frame.uptime, frame.sent, bytes, now) else return
  @measured = measured
  live = plan.budget_for(@list, @plan.rates)
  @change_budget((edit it) => it.adjust(measured, live))
}

fn Tuner.accept(edit self, boot: Boot, source: Source, samples: [Sample]) -> List<Record> {
  proved require @link.boot == boot
  proved require are_checked(@watch, boot.id, samples)
  claim identical(@watch, old @watch)
  claim every sample in samples { is_up_to(@board, boot, sample.id) }
  claim every i, shown in @board.values {
    shown == (old @board).values[i]
      or (shown is some(value) and is_one_of(value, @list, i, boot, samples))
  }

  claim every sample in samples {
    @fate(boot.id, sample.id.reading, sample.id.number) is not :missing
  }

  claim every record in result { record.boot == boot.id and samples.has(record.sample) }
  claim are_news(old self, self, result) and changes_only(old self, self, result)

  var records = List<Record>()
  for at, sample in samples {
    invariant are_news(old self, self, records) and changes_only(old self, self, records)

    // The prover finds this by itself, but only after a long search.
    invariant every done in samples[..at] {
      @fate(boot.id, done.id.reading, done.id.number) is not :missing
    }

    SampleId { reading, number } = sample.id
    uptime = Uptime(@list[reading].uptime_of(number))
    taken_at = boot.began + Duration.from_ms(uptime)

    // The history gets the likeliest time, and the display the earliest, so that ages err on the
    // old side.
    earliest = min(taken_at, boot.sync.earliest(uptime))
    @board.offer(reading, Value {
      boot: boot.order,
      number,
      bytes: sample.value,
      taken_at: earliest,
    })

    if @recovery.receive(sample.id) {
      records.push(Record { boot: boot.id, sample, source, taken_at })
    }
  }

  records
}

// A sample can be displayed without being new, so this checks all that are heard.
fn Tuner.check_limits(edit self, boot: u32, began: Moment, samples: [Sample]) {
  claim are_checked(@watch, boot, samples)

  for at, sample in samples {
    invariant are_checked(@watch, boot, samples[..at])

    SampleId { reading, number } = sample.id
    listed = @list[reading]
    if not listed.has_limit() { continue }
    taken_at = began + Duration.from_ms(listed.uptime_of(number))
    numbers = listed.numbers(sample.value)
    @watch.check(Observation { boot, reading, number, taken_at, numbers })
  }
}

// Takes in a datagram from the radio, and returns the samples in it that are new.
pub fn Tuner.hear(edit self, datagram: [u8], now: Instant) -> List<Record> {
  spec heard = wire.decode_frame(datagram, old @list)
  claim if heard is none { identical(self, old self) and result.is_empty() }
  claim every record in result { is_checked(@watch, record.boot, record.sample) }
  claim forgets_nothing(old self, self)
  claim if heard is some(frame) and @link.repeated.has(frame.boot) {
    result.is_empty() and @board == old @board
  }

  claim if heard is some(frame) { shows_only_what_came(old self, self, frame) }
  claim if heard is some(frame) { shows_the_newest(old self, self, frame, now.time) }
  claim if heard is some(frame) { reconnects(old self, self, frame, now.time) }
  claim if heard is some(frame) { hides_no_gap(old self, self, frame, result) }
  claim if heard is some(frame) { records_only_news(old self, self, frame, result) }
  claim if heard is some(frame) { closes_gaps(old self, self, frame, now.time) }
  claim if heard is some(frame) { keeps_losses(old self, self, frame, now.time) }

  frame = wire.decode_frame(datagram, @list) else return []
  boot = @make_contact(frame, now.time) else return []
  @measure(frame, now.time)
  match frame.body {
    :samples(source, samples) => {
      @check_limits(boot.id, now.date_of(boot.began), samples)
      @accept(boot, source, samples)
    }
    :status(status) => {
      @packets.note_answer(status.ticket)
      @recovery.expire(status.oldest, frame.uptime)
      []
    }
  }
}

// The history file has been changed, and now holds `saved`. It may have samples that this run never
// heard, so `breaches` has all of its own.
pub fn Tuner.recount(edit self, take saved: Past, breaches: [LimitBreach]) {
  claim every boot: u32 {
    every i in 0..@list.size {
      every number in 0..number_limit {
        (@fate(boot, i, number) is :received)
          == (boots.fate_in((old saved).accounts, boot, i, number) is :received)
      }
    }
  }

  claim @watch.has_all(breaches)

  @boots.recount(@recovery.tracks, saved)
  @recovery = Recovery.new(@list, @boots.current_tracks())
  @watch.add_saved(breaches)
}

pub fn Tuner.alarms(self) -> List<Alarm> {
  claim every limit, _ in @watch.broken {
    any alarm in result { alarm.limit == limit }
  }

  claim every limit: Limit {
    (any alarm in result { alarm.limit == limit and alarm.is_active })
      == alarms.is_showing(@list, @board, limit)
  }

  alarms.by_urgency(@watch, @board)
}

// While the car is unheard it's taken to be still logging, so the gaps go on growing.
pub fn Tuner.tally(self, reading: Size, now: MonotonicTime) -> Tally {
  require reading < @list.size
  claim if @link.boot is some(boot) {
    reached = if @link.state is :up { boot.uptime } else { boot.uptime_at(now) }
    result.is_true_of(@recovery.tracks[reading], @list[reading], reached, @boots.lost[reading])
  } else {
    reached = @boots.presumed_uptime(now)
    result.is_true_of(@recovery.tracks[reading], @list[reading], reached, @boots.lost[reading])
  }

  uptime: Uptime = match @link.boot {
    none => @boots.presumed_uptime(now)
    some(boot) => if @link.state is :up { boot.uptime } else { boot.uptime_at(now) }
  }

  @recovery.tally(reading, uptime, @boots.lost[reading])
}

// While the car is repeating a boot number, nothing that's missing can be fetched. The reboot wiped
// its log, and its new samples aren't used.
pub fn Tuner.tally_to_show(self, reading: Size, now: MonotonicTime) -> Tally {
  require reading < @list.size
  spec counted = @tally(reading, now)
  claim result.missing + result.lost == counted.missing + counted.lost
  claim if @link.state is :repeated_boot {
    result.gaps == 0 and result.missing == 0
  } else {
    result == counted
  }

  tally = @tally(reading, now)
  if @link.state is not :repeated_boot { return tally }
  Tally { gaps: 0, missing: 0, lost: tally.lost + tally.missing }
}
