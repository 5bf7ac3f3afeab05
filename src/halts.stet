// Decides whether a minibus is standing, for how long, and at which stop. A halt is a spell that it
// spends in one place. `Halt` gives the answers, and the rest of this file is what it goes by.
import ./fixes { Fix }
import ./geometry { Point }
import ./network { Network }
import ./witnesses { Witness }

// A minibus hasn't moved on while it stays within this distance.
pub const halt_metres = 40

// A minibus is standing once it has stayed in one place for this long.
const standing_after = 1m

// A minibus that stands this close to a stop is waiting at it.
pub const stop_metres = 60

pub type Halt {
  pooled: Spots = Spots {},                   // how long, and where, by all the feeds together
  per_tracker: TrackerHalt = TrackerHalt {},  // how long, by each tracker alone
  kerbs: Kerbs = Kerbs {},                    // which stops it has kept close to
}

pub fn Halt.new() -> Halt { Halt {} }

pub fn Halt.observe(edit self, network: Network, fix: Fix) {
  @pooled.observe(fix.point, fix.witness())
  @per_tracker.observe(fix.point, fix.witness())
  @kerbs.observe(network.stops_near(fix.point, stop_metres), fix.time)
}

// Either measure is enough to show that the minibus has stayed.
pub fn Halt.length(self) -> Duration { max(@pooled.longest()?.stayed else 0s, @per_tracker.length) }

pub fn Halt.is_standing(self) -> Bool { @length() >= standing_after }

// Returns the stop that a standing minibus is waiting at, if any, given its latest fix.
pub fn Halt.stop(self, network: Network, fix: Fix) -> Size? {
  claim if result is some(stop) { stop < network.stops.size }

  // Only the pooled measure gives one place for the halt. The other has one for each tracker.
  if @pooled.longest() is some(spot) and spot.stayed >= standing_after {
    if network.stop_near(spot.point, stop_metres) is some(stop) { return stop }
  }

  // That place may be missing, or be from before the minibus pulled up. So a stop will also do if
  // all the positions of the last minute were close to it.
  close = network.stops_near(fix.point, stop_metres)
    .filter(stop => @kerbs.has_kept_to(stop, fix.time - standing_after))
  network.nearest_stop(fix.point, close)
}

// Returns the halt that's to observe the next fix after a silence. A minibus that's near where it
// was last seen has stood there throughout, even if that's out of reach of its spots. No position
// from before the silence is of the last minute, so the kerbs start again.
pub fn Halt.after_silence(self, last: Fix, next: Fix) -> Halt {
  last_seen = Spot { point: last.point, witness: last.witness() }
  is_at_spot = @pooled.has_near(next.point)
  is_at_tracker = (@per_tracker.places() + [last_seen]).any(spot => spot.is_near(next.point))
  Halt {
    pooled: if is_at_spot { @pooled } else { Spots { spots: [last_seen] } },
    per_tracker: if is_at_tracker { @per_tracker } else { TrackerHalt {} },
  }
}

// Where a feed put the minibus, and how long it has been seen to stay near there.
data Spot { point: Point, witness: Witness, stayed: Duration = 0s }

fn Spot.last_seen(self) -> Witness { Witness { ..@witness, time: @witness.time + @stayed } }

fn Spot.is_near(self, point: Point) -> Bool { point.is_within(halt_metres, @point) }

// Trackers can disagree by more than `halt_metres`, so each has its own spots. It has several,
// since the first may be from before the minibus pulled up, and GPS error can then take it out of
// reach.
const spots_per_feed = 4
const spot_interval = 15s

// The places that a minibus has stayed near. Another feed's is dropped 90 s after it was seen
// there.
type Spots { spots: List<Spot> = [] }

fn Spots.longest(self) -> read Spot? { @spots.max_by(spot => spot.stayed) }

fn Spots.has_near(self, point: Point) -> Bool { @spots.any(spot => spot.is_near(point)) }

// Takes in the next position, and starts again from there if the minibus has moved on.
fn Spots.observe(edit self, point: Point, witness: Witness) {
  is_known_feed = @spots.any(spot => spot.witness.feed == witness.feed)
  if is_known_feed and not @has_near(point) { @spots.clear() }
  @spots.retain(spot => spot.is_near(point) or spot.last_seen().overrules(witness))
  for edit spot in @spots {
    if spot.is_near(point) { spot.stayed = witness.time - spot.witness.time }
  }

  own = @spots.filter(spot => spot.witness.feed == witness.feed)
  if own.size < spots_per_feed and own.all(spot => spot.stayed >= spot_interval) {
    @spots.push(Spot { point, witness })
  }
}

// Trackers that are further apart than this can't be taken to show the same halt.
const apart_metres = 100

// A halt that lasts for as long as no tracker sees the minibus move. Trackers that disagree can
// take turns so slowly that their pooled spots lapse in between, so here each is compared with
// itself.
type TrackerHalt {
  by_feed: Map<Size, Spots> = Map(),
  since: Moment? = none,  // the first position after any tracker last had the minibus elsewhere
  length: Duration = 0s,  // the time since then, or 0 s if the latest position leaves that in doubt
}

// Where each tracker has had the minibus, of those that have seen it during this halt.
fn TrackerHalt.places(self) -> List<Spot> {
  since = @since else return []
  @by_feed.filter_map((_, own) => own.longest()).filter(spot => spot.last_seen().time >= since)
}

fn TrackerHalt.observe(edit self, point: Point, witness: Witness) {
  // Where this tracker had the minibus until now, and where it has it with this position.
  edit own = @by_feed.get_or_insert(witness.feed, Spots {})
  earlier: Spot? = own.longest()
  own.observe(point, witness)
  here: Spot = own.longest() else Spot { point, witness }

  if @last_elsewhere(here, earlier) is some(left) { @begin_after(left) }
  since = @since else witness.time
  @since = since

  length = witness.time - since
  spread = @places().map(spot => point.metres_to(spot.point)).max() else 0
  is_sure = @is_backed_by(here, earlier, spread) and rules_out_crawling(here, length, spread)
  @length = if is_sure { length } else { 0s }
}

// Returns the latest time at which a tracker had the minibus somewhere else than here, given the
// place that this one had until now.
fn TrackerHalt.last_elsewhere(self, here: Spot, earlier: Spot?) -> Moment? {
  var times = @places()
    .filter(spot => not spot.point.is_within(apart_metres + halt_metres, here.point))
    .map(spot => spot.last_seen().time)

  // If it has only dropped a spot from before the minibus pulled up, its later ones stand.
  if earlier is some(spot) and spot.witness != here.witness {
    times.push(if here.stayed > 0s { spot.witness.time } else { spot.last_seen().time })
  }

  times.max()
}

// The minibus was elsewhere at this time. If that's within the halt, a new one began after it.
fn TrackerHalt.begin_after(edit self, left: Moment) {
  since = @since else return
  if left < since { return }
  @since = @places().map(spot => spot.witness.time).filter(time => time > left).min()
  @length = 0s
}

// Whether the latest position agrees that the minibus has stayed. `spread` is how many metres it is
// from the furthest of the trackers' places.
fn TrackerHalt.is_backed_by(self, here: Spot, earlier: Spot?, spread: Size) -> Bool {
  if here.stayed > 0s { return true }  // Its own tracker has had it here before.
  if spread > apart_metres { return false }

  // A new tracker has seen no move. One that has may have seen it before the halt began, but that
  // takes another's word for the halt.
  earlier is none or @length > 0s
}

// What lies between two trackers may be ground that the minibus has covered. That's ruled out once
// this one has seen it stand, or once covering it that slowly would be standing anyway.
fn rules_out_crawling(here: Spot, length: Duration, spread: Size) -> Bool {
  here.stayed >= standing_after or standing_after * spread <= length * halt_metres
}

// How long a minibus has kept close to each stop that it's close to now.
type Kerbs {
  // For each of those stops, the time of the minibus's latest position that wasn't close, if any.
  away_at: Map<Size, Moment?> = Map(),
  last: Moment? = none,
}

// Takes in the stops that the next position is close to.
fn Kerbs.observe(edit self, stops: [Size], time: Moment) {
  @away_at.retain((stop, _) => stops.has(stop))
  for stop in stops {
    if not @away_at.has(stop) { @away_at[stop] = @last }
  }

  @last = time
}

// Whether all its positions from this time on were close to a stop.
fn Kerbs.has_kept_to(self, stop: Size, from: Moment) -> Bool {
  @away_at.get(stop) is some(away) and not (away is some(time) and time >= from)
}
