// What it takes to establish a track, over any number of marks.
part of tracks

// If each feed's marks only stand still or go backward along the route, apart from one that may be
// anywhere, the track is never established. This is never run, and is proved to return true.
pub fn one_wild_mark_establishes_nothing(marks: [Mark], wild: Size) -> ProofOnly<Bool> {
  proved require marks.size > 0
  proved require every at, mark in marks {
    at == wild or stays_behind(marks, at, wild, mark.witness.feed, mark.metres)
  }

  claim result

  var track = Track.new(marks[0])
  for at in 1..marks.size {
    invariant every feed, trail in track.trails {
      if not trail.predates_turn {
        seen = trail.advances
        if stays_behind(marks, at, wild, feed, seen.last) {
          seen.count <= if wild < at { 1 } else { 0 }
        } else {
          seen.count == 0 and wild < at
        }
      }
    }

    _ = track.advance(marks[at])
  }

  proof_only(not track.is_established())
}

// Whether none of a feed's marks from this index on is further along, except the wild one.
spec fn stays_behind(marks: [Mark], from: Int, wild: Int, feed: Size, metres: Int) -> Bool {
  every at, mark in marks {
    if at >= from and at != wild and mark.witness.feed == feed { mark.metres <= metres }
  }
}
