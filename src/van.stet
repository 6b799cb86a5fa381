// Runs the tuner. Asking, listening, drawing and saving are separate tasks, so that none holds up
// another.
import addr
import error
import io
import net
import settings
import sockets
import tasks
import ./display
import ./history { History }
import ./plan { Focus }
import ./readings { Readings }
import ./tuner
import ./van/station { Station, Van }
import ./wire

// After this much silence, the tuner checks whether the radio or the van has a new address.
const redial_after = 10s

fn ask(socket: net.Socket) {
  // Nothing goes to the car but the request that the tuner has just made.
  claim before Udp.write(_, datagram) {
    last Van.next_request returned request and request == datagram
  }

  claim never uses Udp except [Udp.write]

  // A request that can't be sent is like one that the radio lost, and the next says it all again.
  _ = Udp.write(socket, Van.next_request())
}

// The van's address and the radio's, as far as they can be found.
data Addresses { van: addr.Addr?, radio: Set<addr.Addr> }

// The car sends to wherever its last request came from, and the van can't know which that was. So
// there's one socket for each pair of addresses, which stays open and is always listened to.
type Line { addresses: Addresses, socket: net.Socket }

fn dial(car: settings.Peer) -> Line? {
  radio = if Dns.lookup(car.host) is :ok(found) { Set.of(found) } else { Set<addr.Addr>() }
  problem: Text = match take Udp.connect(car.host, car.port) {
    :ok(socket) => {
      Van.set_radio_problem(none)
      van = Datagrams.local_address(socket)?.endpoint()?.address
      return Line { addresses: Addresses { van, radio }, socket }
    }
    :refused(reason) => "{reason}"
    :denied => "the system forbids it"
    :too_many => "there's no socket to spare"
    :timed_out | :canceled | :malformed => "looking up its name failed"
  }

  Van.set_radio_problem(problem)
  none
}

// Starts on the last of the lines. Returns a new one if none of them has the present addresses, or
// none if it's canceled.
fn keep_asking(car: settings.Peer, lines: [Line]) -> Line? {
  var current = lines.size - 1, dialed_at = Clock.monotonic()
  loop {
    ask(lines[current].socket)
    if tasks.sleep(tuner.request_interval) is not :woke { return none }
    if Clock.monotonic() - dialed_at < redial_after or Van.silence() < redial_after { continue }
    dialed = dial(car) else continue
    current = lines.find_where(line => line.addresses == dialed.addresses) else return dialed
    dialed_at = Clock.monotonic()
  }
}

// Returns if it's canceled, or any of the sockets has broken.
fn keep_listening(lines: [Line]) {
  tasks.each_index(lines.size, i => {
    while not tasks.is_canceled() {
      var datagram = List<u8>()
      match Udp.receive(lines[i].socket, edit datagram, wire.max_datagram_bytes) {
        :ok(_, _) => Van.hear(datagram)
        :refused | :timed_out => {}  // Nothing listens while the car is rebooting.
        :closed | :canceled | :malformed => break
      }
    }

    tasks.cancel_siblings()
  })
}

fn keep_connected(car: settings.Peer) {
  loop {
    var lines = List<Line>(), next = dial(car)
    while next.take() is some(line) {
      lines.push(line)
      next = tasks.cancel_when(() => keep_asking(car, lines), () => keep_listening(lines))
    }

    if tasks.sleep(tuner.request_interval) is not :woke { return }
  }
}

// A terminal is redrawn in place, and anything else gets a new screen every second.
fn keep_showing() {
  is_terminal = Terminal.is_terminal(:output)
  while tasks.sleep(if is_terminal { 250ms } else { 1s }) is :woke {
    bell = if is_terminal and Van.take_bell() { "\u{7}" } else { "" }
    screen = Van.screen()
    output = if not is_terminal {
      "{screen}\n"
    } else if Terminal.size(:output) is :ok(columns, rows) and rows > 0 {
      display.for_terminal(screen, columns, rows)
    } else {
      display.for_terminal(screen, 80, 24)
    }

    io.write_stdout("{output}{bell}") catch io.Error { reason: :canceled, .. } { return }
  }
}

fn save(list: Readings, edit saved: History) {
  saved.notice_change(list, Van.now(), (take held, unsaved) => { Van.recount(held, unsaved) })

  saved.save()
}

// A disk that fails doesn't stop the display, which the crew needs more. Once this is canceled it
// saves the last rows, and fails if it can't.
fn keep_saving(list: Readings, edit saved: History) {
  while tasks.sleep(1s) is :woke {
    saved.add(Van.begin_save())
    save(list, edit saved) catch e {
      Van.end_save("{e}")
      continue
    }

    Van.end_save(none)
  }

  saved.add(Van.begin_save())
  if not saved.unsaved.is_empty() { save(list, edit saved) }
}

// Runs until it's canceled, or the display can't be written.
pub fn run(list: Readings, focus: Focus, car: settings.Peer, edit saved: History) {
  claim never uses Udp except [Udp.connect, Udp.receive, Udp.close, ask]

  with Van = Station.new(list, focus, edit saved) {
    // Unsaved history is what's reported, even if the display failed first.
    var disk_failure: error.Error? = none, display_failure: io.Error? = none
    _ = tasks.all(
      () => keep_saving(list, edit saved) catch e {
        disk_failure = error.other("some history wasn't saved: {e}")
      },
      () => keep_showing(),
      () => keep_connected(car),
    ) catch e {
      display_failure = e
    }

    if disk_failure is some(e) { fail e }
    if display_failure is some(e) { fail e }
  }
}
