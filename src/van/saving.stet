// Takes the Station's new rows to the history file, once a second.
import tasks
import ../history { History }
import ../readings { Readings }
import ./station { Van }

fn save(list: Readings, edit saved: History) {
  saved.notice_change(list, Van.now(), (take held, unsaved) => { Van.recount(held, unsaved) })

  saved.save()
}

// A disk that fails doesn't stop the display, which the crew needs more. Once this is canceled it
// saves the last rows, and fails if it can't.
pub fn keep_saving(list: Readings, edit saved: History) {
  while tasks.sleep(1s) is :woke {
    saved.add(Van.begin_save())
    save(list, edit saved) catch e {
      Van.end_save("{e}")
      continue
    }

    Van.end_save(none)
  }

  saved.add(Van.begin_save())
  if not saved.unsaved.is_empty() { save(list, edit saved) }
}
