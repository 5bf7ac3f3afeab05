// Keeps a minibus from being matched again to a route that a feed has just seen it reverse on. A
// track knows that too, but is lost at a detour or a jump, while a feed that lags may still be
// showing the way out. Whether the crew was turning short is for short_turns.stet to say.
import ./runs { Runs }
import ./witnesses { Witness }

// It's keyed by route and feed.
pub type Reversals { seen: Map<(Size, Size), Witness> = Map() }

pub fn Reversals.new() -> Reversals { Reversals {} }

// Takes in the runs, after a position from this witness. A reversal stands for 90 s, or until its
// own feed sees the minibus go forward.
pub fn Reversals.observe(edit self, followed: Runs, witness: Witness) {
  @seen.retain(((route, feed), turn) => {
    turn.stands_at(witness.time)
      and not (feed == witness.feed and followed.has_gone_forward(route, feed))
  })

  for route in followed.reversed_at(witness) { @seen[(route, witness.feed)] = witness }
}

// Returns the routes on which another feed than this witness's has seen it turn.
pub fn Reversals.against(self, witness: Witness) -> List<Size> {
  @seen.filter_map(((route, _), turn) => if turn.overrules(witness) { route } else { none })
}
