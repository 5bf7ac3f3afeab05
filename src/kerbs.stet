// Remembers how long a minibus has kept close to each stop that it's close to now.

pub type Kerbs {
  // For each of those stops, the time of the minibus's latest position that wasn't close, if any.
  away_at: Map<Size, Moment?> = Map(),
  last: Moment? = none,
}

pub fn Kerbs.new() -> Kerbs { Kerbs {} }

// Takes in the stops that the next position is close to.
pub fn Kerbs.observe(edit self, stops: [Size], time: Moment) {
  @away_at.retain((stop, _) => stops.has(stop))
  for stop in stops {
    if not @away_at.has(stop) { @away_at[stop] = @last }
  }

  @last = time
}

// Whether all its positions from this time on were close to a stop.
pub fn Kerbs.has_kept_to(self, stop: Size, from: Moment) -> Bool {
  @away_at.get(stop) is some(away) and not (away is some(time) and time >= from)
}
