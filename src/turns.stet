// Remembers which feeds have seen a minibus turn back on which routes. A track knows that too, but
// is lost at a detour or a jump, while a feed that lags may still be showing the way out.
import ./runs { Run }
import ./witnesses { Witness }

// It's keyed by route and feed.
pub type Turns { seen: Map<(Size, Size), Witness> = Map() }

pub fn Turns.new() -> Turns { Turns {} }

// Takes in each route's runs, after a position from this witness.
pub fn Turns.observe(edit self, followed: Map<Size, List<Run>>, witness: Witness) {
  @seen.retain((_, turn) => turn.stands_at(witness.time))
  for route, on_route in followed {
    if on_route.all(run => run.track.has_turned_at(witness)) {
      @seen[(route, witness.feed)] = witness
    } else if on_route.any(run => run.track.has_advanced(witness.feed)) {
      _ = @seen.swap_remove((route, witness.feed))
    }
  }
}

// Returns the routes on which another feed than this witness's has seen it turn.
pub fn Turns.against(self, witness: Witness) -> List<Size> {
  @seen.filter_map(((route, _), turn) => if turn.overrules(witness) { route } else { none })
}
