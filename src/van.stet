// Runs the tuner. Asking, listening, drawing and saving are separate tasks, so that none holds up
// another.
import error
import io
import settings
import tasks
import ./history { History }
import ./plan { Focus }
import ./readings { Readings }
import ./van/drawing
import ./van/radio
import ./van/saving
import ./van/station { Station, Van }

// Runs until it's canceled, or the display can't be written.
pub fn run(list: Readings, focus: Focus, car: settings.Peer, edit saved: History) {
  claim never uses Udp except [Udp.connect, Udp.receive, Udp.close, radio.ask]

  with Van = Station.new(list, focus, edit saved) {
    // Unsaved history is what's reported, even if the display failed first.
    var disk_failure: error.Error? = none, display_failure: io.Error? = none
    _ = tasks.all(
      () => saving.keep_saving(list, edit saved) catch e {
        disk_failure = error.other("some history wasn't saved: {e}")
      },
      () => drawing.keep_drawing(),
      () => radio.keep_connected(car),
    ) catch e {
      display_failure = e
    }

    if disk_failure is some(e) { fail e }
    if display_failure is some(e) { fail e }
  }
}
