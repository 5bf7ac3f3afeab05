// Remembers what came of the last few minibuses at each call, and warns when they're turning short.
import ./geometry { Metres }
import ./journeys { Outcome }
import ./reports { Plate }

// Crews change their ways, so an outcome is forgotten after this long, or once this many have been
// settled since.
const memory = 1h
const outcomes_kept = 10

// One crew's turn says little about the next.
const least_turns = 2

// A minibus that's further than this beyond a turn's place hasn't turned there.
const clear_metres = 100

// An outcome at one call. `settled` is the time of the report that settled it.
pub data Entry { plate: Plate, turned_at: Metres?, settled: Moment }

// So many minibuses turned short, of so many, and the earliest of them at this place on the route.
pub data Tally { turned: Int, of: Int, earliest: Metres }

// Each list is for a route and a call's distance along it, and ends with the entry settled last.
pub type History { by_call: Map<(Size, Metres), List<Entry>> = Map() }
  // No minibus is remembered twice at one call.
  claim every _, entries in @by_call {
    entries.size <= 10 and every plate: Plate { entries.count(entry => entry.plate == plate) <= 1 }
  }

pub fn History.new() -> History { History {} }

pub fn History.at(self, route: Size, call: Metres) -> [Entry] {
  @by_call.get((route, call)) else []
}

pub fn History.record(edit self, plate: Plate, outcome: Outcome, settled: Moment) {
  // It replaces the plate's old outcome, and pushes out only the one that was settled first.
  claim @at(outcome.route, outcome.call)
    == (
      (old self).at(outcome.route, outcome.call).filter(entry => entry.plate != plate)
        + [Entry { plate, turned_at: outcome.turned_at, settled }]
    ).last_items(10)
  claim every route: Size, call: Metres {
    (route == outcome.route and call == outcome.call)
      or @at(route, call) == (old self).at(route, call)
  }

  edit entries = @by_call.get_or_insert((outcome.route, outcome.call), [])
  entries.retain(entry => entry.plate != plate)
  entries.push(Entry { plate, turned_at: outcome.turned_at, settled })
  if entries.size > outcomes_kept { entries.remove(0) }
}

// Whether it's a turn of the last hour, and isn't over 100 m behind a minibus that has come this
// far.
pub spec fn Entry.warns(self, progress: Int, now: Moment) -> Bool {
  now - 1h <= @settled <= now + 1h and @turned_at is some(place) and progress <= place + 100
}

pub spec fn Entry.reassures(self, now: Moment) -> Bool {
  now - 1h <= @settled <= now + 1h and @turned_at is none
}

// Returns what a call should be warned of, for a minibus that has come `progress` metres.
pub fn History.warning(self, route: Size, call: Metres, progress: Metres, now: Moment) -> Tally? {
  spec known = @at(route, call)
  claim (result is not none) == (known.count(entry => entry.warns(progress, now)) >= 2)
  claim if result is some(tally) {
    tally.turned == known.count(entry => entry.warns(progress, now))
      and tally.of == tally.turned + known.count(entry => entry.reassures(now))
  }

  // One minibus alone never causes a warning.
  claim every plate: Plate {
    if result is not none {
      known.any(entry => entry.plate != plate and entry.warns(progress, now))
    }
  }

  entries = @at(route, call)
  turned = entries.count(entry => entry.turn_ahead(progress, now) is not none)
  if turned < least_turns { return none }
  reached = entries.count(entry => entry.is_recent(now) and entry.turned_at is none)
  earliest = try entries.filter_map(entry => entry.turn_ahead(progress, now)).min()
  Tally { turned, of: turned + reached, earliest }
}

fn Entry.is_recent(self, now: Moment) -> Bool { (now - @settled).abs() <= memory }

// Returns the turn's place, if it's recent and a minibus that has come this far may yet turn there.
fn Entry.turn_ahead(self, progress: Metres, now: Moment) -> Metres? {
  place = try @turned_at
  if @is_recent(now) and progress - place <= clear_metres { place } else { none }
}
