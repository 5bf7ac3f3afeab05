// Measures how long a minibus has stayed in one place.
import ./geometry { Point }
import ./witnesses { Witness }

// A minibus hasn't moved on while it stays within this distance.
pub const halt_metres = 40

// A minibus is standing once it has stayed in one place for this long.
pub const standing_after = 1m

// Where a feed put the minibus, and how long it has been seen to stay near there.
pub data Spot { point: Point, witness: Witness, stayed: Duration = 0s }

// Trackers can disagree by more than `halt_metres`, so each has its own spots. It has several,
// since the first may be from before the minibus pulled up, and GPS error can then take it out of
// reach.
const spots_per_feed = 4
const spot_interval = 15s

// The places that a minibus has stayed near. Another feed's is dropped 90 s after it was seen
// there.
type Spots { spots: List<Spot> = [] }

fn Spots.longest(self) -> read Spot? { @spots.max_by(spot => spot.stayed) }

// Takes in the next position, and starts again from there if the minibus has moved on.
fn Spots.observe(edit self, point: Point, witness: Witness) {
  is_known_feed = @spots.any(spot => spot.witness.feed == witness.feed)
  if is_known_feed and not @spots.any(spot => spot.is_near(point)) { @spots.clear() }
  @spots.retain(spot => spot.is_near(point) or spot.last_seen().overrules(witness))
  for edit spot in @spots {
    if spot.is_near(point) { spot.stayed = witness.time - spot.witness.time }
  }

  own = @spots.filter(spot => spot.witness.feed == witness.feed)
  if own.size < spots_per_feed and own.all(spot => spot.stayed >= spot_interval) {
    @spots.push(Spot { point, witness })
  }
}

// Trackers can take turns too slowly to share their spots, so each is also compared only with
// itself. That's for those that are this close together.
const apart_metres = 100

// The minibus has stayed for as long as no tracker has seen it move.
type Relay { by_feed: Map<Size, Spots> = Map(), since: Moment? = none, length: Duration = 0s }

// Where each tracker has had the minibus, of those that have seen it during this halt.
fn Relay.places(self) -> List<Spot> {
  since = @since else return []
  @by_feed.filter_map((_, own) => own.longest()).filter(spot => spot.last_seen().time >= since)
}

fn Relay.observe(edit self, point: Point, witness: Witness) {
  edit own = @by_feed.get_or_insert(witness.feed, Spots {})
  earlier: Spot? = own.longest()
  own.observe(point, witness)
  here: Spot = own.longest() else Spot { point, witness }
  if @last_elsewhere(here, earlier) is some(left) and @since is some(since) and left >= since {
    @since = @places().map(spot => spot.witness.time).filter(time => time > left).min()
    @length = 0s
  }

  since = @since else witness.time
  @since = since
  length = witness.time - since
  spread = @places().map(spot => point.metres_to(spot.point)).max() else 0

  // A tracker that has seen the minibus move may have done so before the halt began, but that takes
  // another's word for the halt.
  agrees = here.stayed > 0s or (spread <= apart_metres and (earlier is none or @length > 0s))

  // Until a tracker has seen it stand, what lies between them may be ground that it has covered.
  is_slow = here.stayed >= standing_after or standing_after * spread <= length * halt_metres
  @length = if agrees and is_slow { length } else { 0s }
}

// Returns the latest time at which a tracker had the minibus somewhere else than here, given the
// place that this one had until now.
fn Relay.last_elsewhere(self, here: Spot, earlier: Spot?) -> Moment? {
  var times = @places()
    .filter(spot => not spot.point.is_within(apart_metres + halt_metres, here.point))
    .map(spot => spot.last_seen().time)

  // If it has only dropped a spot from before the minibus pulled up, its later ones stand.
  if earlier is some(spot) and spot.witness != here.witness {
    times.push(if here.stayed > 0s { spot.witness.time } else { spot.last_seen().time })
  }

  times.max()
}

pub type Halt { shared: Spots = Spots {}, relay: Relay = Relay {} }

pub fn Halt.new() -> Halt { Halt {} }

// Of the places where it has lately been seen, the one that it has stayed near for longest.
pub fn Halt.longest(self) -> read Spot? { @shared.longest() }

pub fn Halt.length(self) -> Duration { max(@longest()?.stayed else 0s, @relay.length) }

pub fn Halt.observe(edit self, point: Point, witness: Witness) {
  @shared.observe(point, witness)
  @relay.observe(point, witness)
}

// Returns the halt that's to observe the next position after a silence. A minibus that's near where
// it was last seen has stood there throughout, even if that's out of reach of its spots.
pub fn Halt.after_silence(self, last_seen: Spot, next: Point) -> Halt {
  var halt = copy self
  if not @shared.spots.any(spot => spot.is_near(next)) { halt.shared.spots = [last_seen] }
  if not (@relay.places() + [last_seen]).any(spot => spot.is_near(next)) { halt.relay = Relay {} }
  halt
}

fn Spot.last_seen(self) -> Witness { Witness { ..@witness, time: @witness.time + @stayed } }

fn Spot.is_near(self, point: Point) -> Bool { point.is_within(halt_metres, @point) }
