// Remembers which route each feed says that a minibus is serving.
import ./witnesses { Witness }

// A report's route name. The lack of one is kept too, so that an older report can't bring one back.
data Sign { name: Text?, witness: Witness }

// It has each feed's newest sign, in the order that they were heard.
pub type Signs { heard: List<Sign> = [] }

pub fn Signs.new() -> Signs { Signs {} }

pub fn Signs.hear(edit self, name: Text?, witness: Witness) {
  if @heard.find_where(sign => sign.witness.feed == witness.feed) is some(own) {
    if witness.time <= @heard[own].witness.time { return }
    @heard.remove(own)
  }

  @heard.push(Sign { name, witness })
}

// Moves on to the time of the minibus's newest report. A sign can be later than that only if this
// machine's clock has been set back, and would then shut out the true ones.
pub fn Signs.lapse(edit self, time: Moment) {
  @heard.retain(sign => sign.witness.time <= time and sign.witness.stands_at(time))
}

// Returns the latest name, or the first heard of those that tie. A feed that names no route doesn't
// erase what another has said.
pub fn Signs.name(self) -> Str? {
  @heard.max_by(sign => (sign.name is not none, sign.witness.time))?.name
}
