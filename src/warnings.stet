// Remembers what came of the last few minibuses at each call, and warns when they're turning short.
import ./geometry { Metres }
import ./journeys { Outcome }
import ./reports { Plate }

// Crews change their ways, so an outcome is forgotten after this long, or once this many have been
// settled since.
const memory = 1h
const outcomes_kept = 10

// One crew's turn says little about the next.
const least_turns = 2

// A minibus that's further than this beyond a turn's place hasn't turned there.
const clear_metres = 100

// An outcome at one call. `settled` is the time of the report that settled it.
pub data Entry { plate: Plate, turned_at: Metres?, settled: Moment }

// So many minibuses turned short, of so many, and the earliest of them at this place on the route.
pub data Tally { turned: Int, of: Int, earliest: Metres }

// Each list is for a route and a call's distance along it, and ends with the entry settled last.
pub type History { by_call: Map<(Size, Metres), List<Entry>> = Map() }

pub fn History.new() -> History { History {} }

pub fn History.at(self, route: Size, call: Metres) -> [Entry] {
  @by_call.get((route, call)) else []
}

pub fn History.record(edit self, plate: Plate, outcome: Outcome, settled: Moment) {
  edit entries = @by_call.get_or_insert((outcome.route, outcome.call), [])
  entries.retain(entry => entry.plate != plate)
  entries.push(Entry { plate, turned_at: outcome.turned_at, settled })
  if entries.size > outcomes_kept { entries.remove(0) }
}

// Returns what a call should be warned of, for a minibus that has come `progress` metres.
pub fn History.warning(self, route: Size, call: Metres, progress: Metres, now: Moment) -> Tally? {
  entries = @at(route, call)
  turned = entries.count(entry => entry.turn_ahead(progress, now) is not none)
  if turned < least_turns { return none }
  reached = entries.count(entry => entry.is_recent(now) and entry.turned_at is none)
  earliest = try entries.filter_map(entry => entry.turn_ahead(progress, now)).min()
  Tally { turned, of: turned + reached, earliest }
}

fn Entry.is_recent(self, now: Moment) -> Bool { (now - @settled).abs() <= memory }

// Returns the turn's place, if it's recent and a minibus that has come this far may yet turn there.
fn Entry.turn_ahead(self, progress: Metres, now: Moment) -> Metres? {
  place = try @turned_at
  if @is_recent(now) and progress - place <= clear_metres { place } else { none }
}
