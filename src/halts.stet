// Measures how long a minibus has stayed in one place.
import ./geometry { Point }
import ./witnesses { Witness }

// A minibus hasn't moved on while it stays within this distance.
pub const halt_metres = 40

// Where a feed put the minibus, and how long it has been seen to stay near there.
pub data Spot { point: Point, witness: Witness, stayed: Duration = 0s }

// Trackers can disagree by more than `halt_metres`, so each has its own spots. It has several,
// since the first may be from before the minibus pulled up, and GPS error can then take it out of
// reach.
const spots_per_feed = 4
const spot_interval = 15s

pub type Halt { spots: List<Spot> = [] }

pub fn Halt.new() -> Halt { Halt {} }

pub fn Halt.longest(self) -> read Spot? { @spots.max_by(spot => spot.stayed) }

pub fn Halt.length(self) -> Duration { @longest()?.stayed else 0s }

// Takes in the next position, and starts again from there if the minibus has moved on.
pub fn Halt.observe(edit self, point: Point, witness: Witness) {
  is_known_feed = @spots.any(spot => spot.witness.feed == witness.feed)
  if is_known_feed and not @spots.any(spot => spot.is_near(point)) { @spots.clear() }
  @spots.retain(spot => spot.is_near(point) or spot.last_seen().overrules(witness))
  for edit spot in @spots {
    if spot.is_near(point) { spot.stayed = witness.time - spot.witness.time }
  }

  own = @spots.filter(spot => spot.witness.feed == witness.feed)
  if own.size < spots_per_feed and own.all(spot => spot.stayed >= spot_interval) {
    @spots.push(Spot { point, witness })
  }
}

// Returns the halt that's to observe the next position after a silence. A minibus that's near where
// it was last seen has stood there throughout, even if that's out of reach of its spots.
pub fn Halt.after_silence(self, last_seen: Spot, next: Point) -> Halt {
  if @spots.any(spot => spot.is_near(next)) { self } else { Halt { spots: [last_seen] } }
}

fn Spot.last_seen(self) -> Witness { Witness { ..@witness, time: @witness.time + @stayed } }

fn Spot.is_near(self, point: Point) -> Bool { point.is_within(halt_metres, @point) }
