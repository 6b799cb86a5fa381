// Knows whether the car is in contact, which boot it's on, and how its clock lines up with ours.
import ./sync { Sync }
import ./wire { Frame, Status, Ticket, Uptime }

// The car answers a request every second, so this much silence is a dropout.
const max_silence = 3s

// If its frames keep coming but no answer has for this long, the car probably can't hear the van.
const max_answer_wait = 10s

// A slow radio can hold an answer in its queue for many requests.
pub const max_awaited = 60

// An uptime has to be this much further out than drift can explain, before a frame is taken to be
// from the future, or an answer to be from a boot with a repeated number.
const uptime_slack = 1s

pub type State = searching | up | down | wrong_list | repeated_boot

// `id` is the car's own name for a boot, and `order` counts the boots that we've seen. `began` is
// a best guess by our clock, and takes the car's to run at the same speed. `sync` is from the
// latest answer.
pub data Boot { id: u32, order: Size, began: MonotonicTime, uptime: Uptime, sync: Sync }

// The most that the car's clock could say at that time, if the boot lasted until then.
pub fn Boot.uptime_at(self, time: MonotonicTime) -> Uptime {
  claim result >= @uptime and result >= @sync.latest_uptime(time)

  max(@uptime, @sync.latest_uptime(time))
}

pub type Verdict = ignored | same_boot | new_boot(previous: Boot?)

// The current boot can't answer the request with less than `least_uptime`. That's settled as the
// request leaves, so it holds however late the answer is, and whatever overtakes it.
data Awaited { number: Size, sent_at: MonotonicTime, least_uptime: Int }

pub type Link {
  run: u32,
  list_id: u32,
  next_number: Size = 0,
  awaited: Deque<Awaited> = Deque(),
  pub readonly state: State = :searching,
  pub readonly boot: Boot? = none,
  pub readonly heard_at: MonotonicTime,
  answered_at: MonotonicTime,
  jumped_at: MonotonicTime = MonotonicTime.distant_past(),

  // The last uptime that was heard from each earlier boot.
  left_at: Map<u32, Uptime> = Map(),

  // The numbers that the car has given to more than one boot.
  pub readonly repeated: Set<u32> = Set(),

  // When each request left, by its ticket's number.
  pub readonly asked: ProofOnly<List<MonotonicTime>> = proof_only([]),

  // How many requests had left when the current boot was first heard.
  pub readonly asked_before_boot: ProofOnly<Size> = proof_only(0),
}
  // The requests that are awaited are the latest ones, and left after the boot was first heard.
  claim @asked_before_boot + @awaited.size <= @next_number == @asked.size
  claim every i, each in @awaited {
    each.number == @next_number - @awaited.size + i and @asked.get(each.number) == each.sent_at
  }
  claim @awaited.size <= max_awaited
  claim if @boot is some(boot) and @repeated.has(boot.id) { @state is :wrong_list | :repeated_boot }
  claim every method {
    every id in old @repeated { @repeated.has(id) }
  }
  claim every method { order_only_rises(old @boot, @boot) }

// A boot keeps its order for as long as it's the current one, and any other gets the next.
pub spec fn order_only_rises(before: Boot?, after: Boot?) -> Bool {
  if before is some(was) {
    after is some(now) and now.order == if now.id == was.id { was.order } else { was.order + 1 }
  }
}

pub spec fn Link.awaits(self, ticket: Ticket) -> Bool {
  ticket.run == @run and @next_number - @awaited.size <= ticket.number < @next_number
}

// The frame answers a request that's still awaited, and its boot's uptime has gone back, now or
// before.
pub spec fn Link.shows_repeat(self, frame: Frame) -> Bool {
  frame.body is :status(status) and any request in @awaited {
    status.ticket.run == @run
      and status.ticket.number == request.number
      and @is_repeat(frame, request)
  }
}

// The frame answers a request that's still awaited, and comes from a car with our list, whose boot
// has a number of its own.
pub spec fn Link.is_answer(self, frame: Frame) -> Bool {
  frame.body is :status(status)
    and status.list_id == @list_id
    and @awaits(status.ticket)
    and not @shows_repeat(frame)
}

// The frame is from the current boot. Its uptime isn't over a second ahead of our clock, or else of
// the fastest clock that the car may have.
pub spec fn Link.is_current(self, frame: Frame, now: MonotonicTime) -> Bool {
  @state is not :wrong_list | :repeated_boot
    and @boot is some(boot)
    and boot.id == frame.boot
    and (now - Duration.from_ms(frame.uptime) >= boot.began - 1s
      or frame.uptime <= boot.sync.latest_uptime(now) + 1000)
}

// The sync pairs the uptime in this answer with the time when its own request left.
pub spec fn Link.is_sync_of(self, synced: Sync, frame: Frame) -> Bool {
  frame.body is :status(status)
    and status.ticket.run == @run
    and synced.uptime == frame.uptime
    and @asked.get(status.ticket.number) == synced.asked_at
}

// `run` has to be random, so that an answer to an earlier run of the tuner isn't taken for ours.
pub fn Link.new(run: u32, list_id: u32, now: MonotonicTime) -> Link {
  Link { run, list_id, heard_at: now, answered_at: now }
}

// Our clock has jumped, by time that may not really have passed.
pub fn Link.note_jump(edit self, now: MonotonicTime) { @jumped_at = now }

// After a dropout, a rebooted car's uptime may have passed the last that was heard, and yet be far
// behind the time that has gone by. A reboot takes off all of the old uptime, so half of that is
// left as room for a clock that stalls or runs slow.
fn Link.least_uptime(self, now: MonotonicTime) -> Int {
  claim if @boot is some(boot) { result >= boot.uptime }

  boot = @boot else return 0
  passed = now - max(@answered_at, @jumped_at)
  max(boot.uptime, boot.sync.uptime / 2 + (passed - sync.drift_in(passed) - uptime_slack).ms())
}

pub fn Link.next_ticket(edit self, now: MonotonicTime) -> Ticket {
  claim @awaits(result) and result.number == old @asked.size and @asked == old @asked + [now]
  claim @awaited.size == min(old @awaited.size + 1, 60)
  claim if @boot is some(boot) {
    @awaited.last() is some(it) and it.least_uptime >= boot.uptime
  }

  (number, least_uptime) = (@next_number, @least_uptime(now))
  @next_number += 1
  @asked = proof_only(@asked + [now])
  @awaited.push_back(Awaited { number, sent_at: now, least_uptime })
  if @awaited.size > max_awaited { _ = @awaited.pop_front() }
  Ticket { run: @run, number }
}

// Returns true if the link has just dropped out.
pub fn Link.notice_silence(edit self, now: MonotonicTime) -> Bool {
  if @state is not :up or now - @heard_at < max_silence { return false }
  @state = :down
  true
}

pub fn Link.is_one_way(self, now: MonotonicTime) -> Bool {
  @state is :up and now - @answered_at > max_answer_wait
}

// Returns the ticket's request, unless it isn't ours or a later one has been answered.
fn Link.redeem(edit self, ticket: Ticket) -> Awaited? {
  claim (result is not none) == (old self).awaits(ticket)
  claim if result is some(request) {
    ticket.number >= @asked_before_boot
      and @asked.get(ticket.number) == request.sent_at
      and request == (old @awaited)[ticket.number - (@next_number - old @awaited.size)]
  }

  if ticket.run != @run { return none }
  while @awaited.first() is some(first) and first.number <= ticket.number {
    _ = @awaited.pop_front()
    if first.number == ticket.number { return first }
  }

  none
}

// Every request that's awaited left after the earlier boots were last heard.
fn Link.is_repeat(self, frame: Frame, request: Awaited) -> Bool {
  least = if @boot?.id == frame.boot {
    request.least_uptime
  } else {
    @left_at.get(frame.boot) else 0
  }

  frame.uptime < least or @repeated.has(frame.boot)
}

fn Link.hear_answer(
  edit self,
  frame: Frame,
  status: Status,
  request: Awaited,
  now: MonotonicTime,
) -> Verdict {
  if @is_repeat(frame, request) {
    @repeated.add(frame.boot)
    @state = :repeated_boot
    return :ignored
  }

  if status.list_id != @list_id {
    @state = :wrong_list
    return :ignored
  }

  // The car read its clock after the request left, and before now.
  uptime = Duration.from_ms(frame.uptime)
  (earliest_start, latest_start) = (request.sent_at - uptime, now - uptime)
  synced = Sync { asked_at: request.sent_at, uptime: frame.uptime }
  if edit @boot is some(boot) and boot.id == frame.boot {
    // The guess only moves as far as this shows it to be wrong, so a slow trip doesn't spoil it.
    boot.began = max(earliest_start, min(boot.began, latest_start))
    (boot.uptime, boot.sync) = (max(boot.uptime, frame.uptime), synced)
    return :same_boot
  }

  // Answers to the other tickets may be from an earlier boot, and would look like another reboot.
  @awaited = Deque()
  @asked_before_boot = proof_only(@next_number)
  if @boot is some(boot) { @left_at[boot.id] = boot.uptime }
  order = (@boot?.order else 0) + 1
  next = Boot { id: frame.boot, order, began: earliest_start, uptime: frame.uptime, sync: synced }
  :new_boot(replace(edit @boot, next))
}

fn Link.hear_other(edit self, frame: Frame, now: MonotonicTime) -> Verdict {
  edit boot = @boot else return :ignored
  latest_start = now - Duration.from_ms(frame.uptime)

  // In a long dropout, a clock that keeps time can gain much more than `uptime_slack`.
  is_from_future = latest_start < boot.began - uptime_slack
    and frame.uptime > boot.sync.latest_uptime(now) + uptime_slack.ms()
  if @state is :wrong_list | :repeated_boot or boot.id != frame.boot or is_from_future {
    return :ignored
  }

  (boot.began, boot.uptime) = (min(boot.began, latest_start), max(boot.uptime, frame.uptime))
  :same_boot
}

// Only the answer to a recent request can show a new boot, since any other frame may be a late one.
pub fn Link.hear(edit self, frame: Frame, now: MonotonicTime) -> Verdict {
  // A frame is only used as part of the boot that sent it.
  claim match result {
    :ignored => @boot == old @boot
    :same_boot => @boot?.id == frame.boot and (old @boot)?.id == frame.boot
    :new_boot(previous) =>
      @boot?.id == frame.boot and previous == old @boot and previous?.id != frame.boot
  }

  // An earlier boot is never taken for a later one: the new one has answered a request that left
  // after the one before it was first heard.
  claim if result is :new_boot(_) {
    (old self).is_answer(frame)
      and frame.body is :status(status)
      and status.ticket.number >= old @asked_before_boot
      and @asked_before_boot == @asked.size
  } else {
    @asked_before_boot == old @asked_before_boot
  }

  // A number is taken for a repeated one just when an answer shows it, and from then on nothing is
  // used from it. Only an answer with another number ends that state.
  claim every id: u32 {
    @repeated.has(id)
      == ((old @repeated).has(id) or (id == frame.boot and (old self).shows_repeat(frame)))
  }

  claim if @repeated.has(frame.boot) { result is :ignored }
  claim (@state is :repeated_boot)
    == if frame.body is :status(status) and (old self).awaits(status.ticket) {
      @repeated.has(frame.boot)
    } else {
      old @state is :repeated_boot
    }

  // Any other answer restores contact, whatever came before, and so do samples from the current
  // boot.
  claim if (old self).is_answer(frame) { result is not :ignored }
  claim if frame.body is :samples(_, _) {
    (result is not :ignored) == (old self).is_current(frame, now)
  }

  claim if result is not :ignored {
    @state is :up and @heard_at == now and @boot is some(boot) and boot.uptime >= frame.uptime
  }

  // A request is awaited until it or a later one is answered, or a new boot is heard.
  claim every ticket: Ticket {
    if (old self).awaits(ticket) and not @awaits(ticket) {
      result is :new_boot(_)
        or (frame.body is :status(status) and status.ticket.number >= ticket.number)
    }
  }

  // A boot's clock is only ever set by an answer from that boot.
  claim if result is not :ignored and @boot is some(boot) {
    @is_sync_of(boot.sync, frame) or (result is :same_boot and boot.sync == (old @boot)?.sync)
  }

  verdict = if frame.body is :status(status) and @redeem(status.ticket) is some(request) {
    @answered_at = now
    @hear_answer(frame, status, request, now)
  } else {
    @hear_other(frame, now)
  }

  if verdict is not :ignored { (@state, @heard_at) = (:up, now) }
  verdict
}
