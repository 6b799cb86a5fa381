// Puts the live screen on the output, and rings the bell.
import io
import tasks
import ../display
import ./station { Van }

// A terminal is redrawn in place, and anything else gets a new screen every second.
pub fn keep_drawing() {
  is_terminal = Terminal.is_terminal(:output)
  while tasks.sleep(if is_terminal { 250ms } else { 1s }) is :woke {
    bell = if is_terminal and Van.take_bell() { "\u{7}" } else { "" }
    screen = Van.screen()
    output = if not is_terminal {
      "{screen}\n"
    } else if Terminal.size(:output) is :ok(columns, rows) and rows > 0 {
      display.for_terminal(screen, columns, rows)
    } else {
      display.for_terminal(screen, 80, 24)
    }

    io.write_stdout("{output}{bell}") catch io.Error { reason: :canceled, .. } { return }
  }
}
