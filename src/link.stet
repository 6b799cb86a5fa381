// Knows whether the car is in contact, which boot it's on, and how its clock lines up with ours.
import ./sync { Sync }
import ./wire { Frame, Status, Ticket, Uptime }

// The car answers a request every second, so this much silence is a dropout.
const max_silence = 3s

// A slow radio can hold an answer in its queue for many requests.
const max_awaited = 60

// How far the car's clock may get ahead of ours between two statuses.
const max_drift = 1s

pub type State = searching | up | down | wrong_list

// `id` is the car's own name for a boot, and `order` counts the boots that we've seen. `began` is
// by our clock, and takes the car's to run at the same speed. `sync` is from the latest answer.
pub data Boot { id: u32, order: Size, began: MonotonicTime, uptime: Uptime, sync: Sync }

// The most that the car's clock could say at that time, if the boot lasted until then.
pub fn Boot.uptime_at(self, time: MonotonicTime) -> Uptime {
  max(@uptime, @sync.latest_uptime(time))
}

pub type Verdict = ignored | same_boot | new_boot(previous: Boot?)

data Awaited { number: Size, sent_at: MonotonicTime }

pub type Link {
  run: u32,
  list_id: u32,
  next_number: Size = 0,
  awaited: Deque<Awaited> = Deque(),
  pub readonly state: State = :searching,
  pub readonly boot: Boot? = none,
  pub readonly heard_at: MonotonicTime,
  pub readonly answered_at: MonotonicTime,
}

// `run` has to be random, so that an answer to an earlier run of the tuner isn't taken for ours.
pub fn Link.new(run: u32, list_id: u32, now: MonotonicTime) -> Link {
  Link { run, list_id, heard_at: now, answered_at: now }
}

pub fn Link.next_ticket(edit self, now: MonotonicTime) -> Ticket {
  number = @next_number
  @next_number += 1
  @awaited.push_back(Awaited { number, sent_at: now })
  if @awaited.size > max_awaited { _ = @awaited.pop_front() }
  Ticket { run: @run, number }
}

// Returns true if the link has just dropped out.
pub fn Link.notice_silence(edit self, now: MonotonicTime) -> Bool {
  if @state is not :up or now - @heard_at < max_silence { return false }
  @state = :down
  true
}

// Returns when the ticket was sent, unless it isn't ours or a later one has been answered.
fn Link.redeem(edit self, ticket: Ticket) -> MonotonicTime? {
  if ticket.run != @run { return none }
  while @awaited.first() is some(first) and first.number <= ticket.number {
    _ = @awaited.pop_front()
    if first.number == ticket.number { return first.sent_at }
  }

  none
}

fn Link.hear_answer(edit self, frame: Frame, status: Status, sent_at: MonotonicTime) -> Verdict {
  if status.list_id != @list_id {
    @state = :wrong_list
    return :ignored
  }

  // The car read its clock after the request left, so it can't have booted earlier than this.
  began = sent_at - Duration.from_ms(frame.uptime)
  synced = Sync { asked_at: sent_at, uptime: frame.uptime }
  if edit @boot is some(boot) and boot.id == frame.boot {
    (boot.began, boot.uptime, boot.sync) = (began, max(boot.uptime, frame.uptime), synced)
    return :same_boot
  }

  // Answers to the other tickets may be from an earlier boot, and would look like another reboot.
  @awaited = Deque()
  order = (@boot?.order else 0) + 1
  next = Boot { id: frame.boot, order, began, uptime: frame.uptime, sync: synced }
  :new_boot(replace(edit @boot, next))
}

fn Link.hear_other(edit self, frame: Frame, now: MonotonicTime) -> Verdict {
  edit boot = @boot else return :ignored
  latest_start = now - Duration.from_ms(frame.uptime)
  if @state is :wrong_list or boot.id != frame.boot or latest_start < boot.began - max_drift {
    return :ignored
  }

  (boot.began, boot.uptime) = (min(boot.began, latest_start), max(boot.uptime, frame.uptime))
  :same_boot
}

// Only the answer to a recent request can show a new boot, since any other frame may be a late one.
pub fn Link.hear(edit self, frame: Frame, now: MonotonicTime) -> Verdict {
  verdict = if frame.body is :status(status) and @redeem(status.ticket) is some(sent_at) {
    @answered_at = now
    @hear_answer(frame, status, sent_at)
  } else {
    @hear_other(frame, now)
  }

  if verdict is not :ignored { (@state, @heard_at) = (:up, now) }
  verdict
}
