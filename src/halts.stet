// Measures how long a minibus has stayed in one place.
import ./geometry { Point }
import ./witnesses { Witness }

// A minibus hasn't moved on while it stays within this distance.
const halt_metres = 40

// Where a feed first put the minibus during this halt. Trackers can disagree by more than
// `halt_metres`, so each has its own.
data Spot { point: Point, witness: Witness }

pub type Halt { spots: List<Spot>, pub readonly length: Duration = 0s } where spots.size > 0

pub fn Halt.new(point: Point, witness: Witness) -> Halt {
  Halt { spots: [Spot { point, witness }] }
}

pub fn Halt.point(self) -> Point { @spots[0].point }

// Takes in the next position, and starts again from there if the minibus has moved on.
pub fn Halt.observe(edit self, point: Point, witness: Witness) {
  if not @spots.any(spot => spot.witness.feed == witness.feed) {
    @spots.push(Spot { point, witness })
  }

  if @spots.first_where(spot => point.is_within(halt_metres, spot.point)) is some(spot) {
    @length = max(@length, witness.time - spot.witness.time)
  } else {
    self = Halt.new(point, witness)
  }
}
