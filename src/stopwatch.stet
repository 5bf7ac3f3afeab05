// Times one minibus over the legs of one route.
import ./geometry { Metres }
import ./network { Route }

// A move between two fixes, in metres along the route. `took` is none if the minibus was loading or
// waiting for passengers, since that says nothing about the road.
pub data Step { from: Metres, to: Metres, took: Duration? } where from <= to

pub data LegTime { leg: Size, took: Duration }

// The part of the current leg that has been timed so far.
pub type Stopwatch {
  pub readonly metres: Metres = 0,
  elapsed: Duration = 0s,
  is_void: Bool = false,
}

pub fn Stopwatch.new() -> Stopwatch { Stopwatch {} }

// The current leg won't count, however much of it is timed.
pub fn Stopwatch.void_leg(edit self) { @is_void = true }

// Counts a step, and returns the legs that it finished. A leg counts if at least half of it was
// timed, and the rest is taken to go at the same pace.
pub fn Stopwatch.run(edit self, route: Route, step: Step) -> List<LegTime> {
  require @metres <= step.from
  claim @metres <= step.to

  var finished = List<LegTime>(), at = step.from
  for leg in 0..route.calls.size - 1 {
    line = finish_line(route, leg)
    if not (step.from < line <= step.to) { continue }
    @count(step, line - at)
    at = line

    start = route.calls[leg].at
    if not @is_void and @metres * 2 >= line - start {
      finished.push(LegTime { leg, took: @elapsed * (route.calls[leg + 1].at - start) / @metres })
    }

    self = Stopwatch.new()
  }

  @count(step, step.to - at)
  finished
}

// Counts so many metres of a step, with their share of its time.
fn Stopwatch.count(edit self, step: Step, metres: Metres) {
  require @metres + metres <= step.to

  took = step.took else return
  @metres += metres
  @elapsed += if step.to > step.from { took * metres / (step.to - step.from) } else { took }
}

// A minibus often pulls up short of its last stop, so the last leg's timing ends this much early.
const last_stretch_metres = 120

fn finish_line(route: Route, leg: Size) -> Metres {
  require leg + 1 < route.calls.size

  (start, end) = (route.calls[leg].at, route.calls[leg + 1].at)
  is_last = leg == route.calls.size - 2
  if is_last { end - min(last_stretch_metres, (end - start) / 2) } else { end }
}
