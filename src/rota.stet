// Shares the program's time between displays and feeds. Tasks get equal turns, so without this a
// feed would get as little time as any one of thousands of displays.
import semaphore
import tasks

// Only so many displays come between one of a feed's turns and the next, and the rest wait in line.
// With fewer, a feed that floods would have a turn of its own after every few pictures.
pub const displays_at_once = 32

// After slower work than this, they go in single file. A feed can't take in more at one turn than
// its socket holds, so its turns mustn't be far apart.
const slow_work = 2ms

pub shared port Line = semaphore.Semaphore
pub shared port SingleFile = semaphore.Semaphore
pub shared port DisplayTime = Meter { add, total, latest }

// The time that has been spent on displays.
pub type Meter { spent: Duration = 0s, last_spent: Duration = 0s }

pub fn Meter.new() -> Meter { Meter {} }

pub fn Meter.add(edit self, time: Duration) {
  @spent += time
  @last_spent = time
}

pub fn Meter.total(self) -> Duration { @spent }

pub fn Meter.latest(self) -> Duration { @last_spent }

// Does some work for a display when its turn comes. It fails if the task is canceled in line.
pub fn for_display<R>(work: nonblocking fn() -> R) -> R {
  semaphore.with_permit(Line, () => {
    // A line only forms if a display keeps its place while the other tasks run.
    _ = tasks.sleep(0s)
    if DisplayTime.latest() <= slow_work { return metered(work) }
    semaphore.with_permit(SingleFile, () => {
      _ = tasks.sleep(0s)
      metered(work)
    })
  })
}

fn metered<R>(work: nonblocking fn() -> R) -> R {
  start = Clock.monotonic()
  result = work()
  DisplayTime.add(Clock.monotonic() - start)
  result
}

// A feed's turn lasts as long as the displays have taken since its last one, up to this limit.
const longest_turn = 250ms

pub type FeedTurn { ends: MonotonicTime, display_time: Duration }

pub fn FeedTurn.new() -> FeedTurn {
  FeedTurn { ends: Clock.monotonic(), display_time: DisplayTime.total() }
}

// Lets the other tasks run if the turn is over. It returns false if the task has been canceled.
pub fn FeedTurn.carry_on(edit self) -> Bool {
  if Clock.monotonic() < @ends { return true }
  if not tasks.yield_now() { return false }
  before = replace(edit @display_time, DisplayTime.total())
  @ends = Clock.monotonic() + min(@display_time - before, longest_turn)
  true
}
