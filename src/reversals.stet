// Keeps a minibus from being matched again to a route that a feed has just seen it reverse on. A
// track knows that too, but is lost at a detour or a jump, while a feed that lags may still be
// showing the way out. Whether the crew was turning short is for short_turns.stet to say.
import ./runs { Run }
import ./witnesses { Witness }

// It's keyed by route and feed.
pub type Reversals { seen: Map<(Size, Size), Witness> = Map() }

pub fn Reversals.new() -> Reversals { Reversals {} }

// Takes in each route's runs, after a position from this witness.
pub fn Reversals.observe(edit self, followed: Map<Size, List<Run>>, witness: Witness) {
  @seen.retain((_, turn) => turn.stands_at(witness.time))
  for route, on_route in followed {
    if on_route.all(run => run.track.has_turned_at(witness)) {
      @seen[(route, witness.feed)] = witness
    } else if on_route.any(run => run.track.has_gone_forward(witness.feed)) {
      _ = @seen.swap_remove((route, witness.feed))
    }
  }
}

// Returns the routes on which another feed than this witness's has seen it turn.
pub fn Reversals.against(self, witness: Witness) -> List<Size> {
  @seen.filter_map(((route, _), turn) => if turn.overrules(witness) { route } else { none })
}
