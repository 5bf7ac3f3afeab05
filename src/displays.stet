// Serves the stops' displays. Each has a task of its own, which makes a picture just before it
// sends it. So no message is queued for a display, and a slow one delays only itself.
import json
import tasks
import server/listener
import ./keeper { Keeper }
import ./rota

const max_id_bytes = 1024

pub type Rows = Int where it >= 1

pub data Settings {
  refresh: Duration,
  rows: Rows?,  // the most arrivals to send
}

// A message outlasts two late or lost refreshes.
fn Settings.lifetime(self) -> Duration { @refresh * 3 }

// Reads a stop's id, and then sends that stop's picture at each refresh.
pub fn serve(edit display: listener.Connection, settings: Settings) {
  display.mark_idle()
  id = display.read_line(max_id_bytes).utf8_lossy()

  // A display that takes nothing for this long has only void messages waiting.
  display.write_timeout = settings.lifetime()
  loop {
    message = rota.for_display(() => picture_line(id.trim(), settings)) catch _ {
      fail listener.EndReason.aborted
    }

    line = message else return display.send("\{\"error\":\"no such stop\"}\n")
    display.send(line)
    display.flush()
    pause(edit display, settings.refresh)
  }
}

// Returns none if no stop has this id.
fn picture_line(stop_id: Str, settings: Settings) -> Text? {
  var picture = try Keeper.picture(stop_id, Clock.now(), settings.lifetime())
  if settings.rows is some(rows) { picture.arrivals.truncate(rows) }
  "{json.encode(picture)}\n"
}

// Nothing wakes a display early.
const no_news = tasks.Notify.new()

// Unlike a sleep, this ends the session as soon as the display hangs up or the program is told to
// stop. Anything else that the display sends is ignored.
fn pause(edit display: listener.Connection, time: Duration) {
  until = Clock.monotonic() + time
  while Clock.monotonic() < until {
    // Input that has already arrived takes no wait, so a noisy display has to get in line.
    if display.buffered_size() > 0 {
      rota.for_display(() => {}) catch _ { fail listener.EndReason.aborted }
      display.skip(display.buffered_size())
    }

    display.mark_idle()
    if display.wait_for_input_or(no_news, until - Clock.monotonic(), () => false) is not :input {
      return
    }
  }
}
