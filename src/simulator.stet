// Puts a simulated drive on a UDP socket, so that the tuner can be tried without a car.
import net
import tasks
import ./car
import ./drive { Conditions, Drive }
import ./readings { Readings }
import ./wire

// Runs until it's canceled, or the socket is closed.
pub fn serve(socket: net.Socket, list: Readings, conditions: Conditions) {
  start = Clock.monotonic()
  var simulation = Drive.new(list, conditions, u64(Random.below(Int.max_value())))
  var van: net.Peer? = none, next_tick = 0s
  while not tasks.is_canceled() {
    now = Clock.monotonic() - start
    if now >= next_tick {
      next_tick = now.round_down(car.tick) + car.tick
      for datagram in simulation.advance(now) {
        // A datagram that can't be sent is one more that the radio lost.
        if van is some(peer) { _ = Udp.reply(socket, peer, datagram) }
      }

      continue
    }

    var datagram = List<u8>()
    received = tasks.limit_waits(next_tick - now, () => {
      Udp.receive(socket, edit datagram, wire.max_datagram_bytes)
    })

    match received {
      :ok(_, sender) => if simulation.hear(datagram, Clock.monotonic() - start) { van = sender }
      :timed_out | :canceled | :refused => {}
      :closed | :malformed => return
    }
  }
}
