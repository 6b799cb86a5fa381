// The van's sockets, over which it asks the car and listens to it.
import addr
import net
import settings
import sockets
import tasks
import ../tuner
import ../wire
import ./station { Van }

// After this much silence, the tuner checks whether the radio or the van has a new address.
const redial_after = 10s

// The van's address and the radio's, as far as they can be found.
data Addresses { van: addr.Addr?, radio: Set<addr.Addr> }

// The car sends to wherever its last request came from, and the van can't know which that was. So
// there's one socket for each pair of addresses, which stays open and is always listened to.
type Line { addresses: Addresses, socket: net.Socket }

fn dial(car: settings.Peer) -> Line? {
  radio = if Dns.lookup(car.host) is :ok(found) { Set.of(found) } else { Set<addr.Addr>() }
  problem: Text = match take Udp.connect(car.host, car.port) {
    :ok(socket) => {
      Van.set_radio_problem(none)
      van = Datagrams.local_address(socket)?.endpoint()?.address
      return Line { addresses: Addresses { van, radio }, socket }
    }
    :refused(reason) => "{reason}"
    :denied => "the system forbids it"
    :too_many => "there's no socket to spare"
    :timed_out | :canceled | :malformed => "looking up its name failed"
  }

  Van.set_radio_problem(problem)
  none
}

pub fn ask(socket: net.Socket) {
  // Nothing goes to the car but the request that the tuner has just made.
  claim before Udp.write(_, datagram) {
    last Van.next_request returned request and request == datagram
  }

  claim never uses Udp except [Udp.write]

  // A request that can't be sent is like one that the radio lost, and the next says it all again.
  _ = Udp.write(socket, Van.next_request())
}

type StopReason = needs_new_line(Line) | canceled

// Starts on the last of the lines, and after a long silence moves to the one that has the present
// addresses. It stops if none of them does.
fn keep_asking(car: settings.Peer, lines: [Line]) -> StopReason {
  var current = lines.size - 1, dialed_at = Clock.monotonic()
  loop {
    ask(lines[current].socket)
    if tasks.sleep(tuner.request_interval) is not :woke { return :canceled }
    if Clock.monotonic() - dialed_at < redial_after or Van.silence() < redial_after { continue }
    dialed = dial(car) else continue
    current = lines.find_where(line => line.addresses == dialed.addresses)
      else return :needs_new_line(dialed)
    dialed_at = Clock.monotonic()
  }
}

// Returns if it's canceled, or any of the sockets has broken.
fn keep_listening(lines: [Line]) {
  tasks.each_index(lines.size, i => {
    while not tasks.is_canceled() {
      var datagram = List<u8>()
      match Udp.receive(lines[i].socket, edit datagram, wire.max_datagram_bytes) {
        :ok(_, _) => Van.hear(datagram)
        :refused | :timed_out => {}  // Nothing listens while the car is rebooting.
        :closed | :canceled | :malformed => break
      }
    }

    tasks.cancel_siblings()
  })
}

// The listeners are started for a fixed list of lines, so adding a line means starting them again.
// Returns if it's canceled, or any of the sockets has broken.
fn use_lines(car: settings.Peer, take first: Line) {
  var lines: List<Line> = [first]
  loop {
    match take tasks.cancel_when(() => keep_asking(car, lines), () => keep_listening(lines)) {
      :needs_new_line(line) => lines.push(line)
      :canceled => return
    }
  }
}

// Runs until it's canceled. If a socket breaks or can't be opened, it starts afresh.
pub fn keep_connected(car: settings.Peer) {
  loop {
    if dial(car) is some(line) { use_lines(car, line) }
    if tasks.sleep(tuner.request_interval) is not :woke { return }
  }
}
