// Decides what a minibus is doing, which a display shows as its status.
import ./fixes { Fix }
import ./halts { Halt }
import ./network { Network }
import ./termini { TerminusVisit }

// The cases that hold a number name a stop.
pub type Activity =
  | moving
  | loading(Size)  // at the terminus of its route
  | near(Size)     // passing through a terminus, where it may yet stop to load
  | waiting(Size)  // standing at a stop along the way, for passengers
  | held_up        // standing between stops
  | parked

// Whether time that's spent like this is part of the time that the road takes.
pub table Activity.is_driving(self) -> Bool {
  :moving or :near(_) or :held_up       => true
  :loading(_) or :waiting(_) or :parked => false
}

// Takes the halt and the visit as they are after this fix, and whether it's driving any route.
pub fn classify(
  network: Network,
  fix: Fix,
  halt: Halt,
  visit: TerminusVisit?,
  is_under_way: Bool,
) -> Activity {
  if is_parked(halt) { return :parked }
  if visit is some(at) {
    return if is_under_way { :near(at.stop) } else { :loading(at.stop) }
  }

  if not halt.is_standing() { return :moving }
  if halt.stop(network, fix) is some(stop) { :waiting(stop) } else { :held_up }
}

const parked_after = 1h

pub fn is_parked(halt: Halt) -> Bool { halt.length() >= parked_after }

// Positions can't tell a rest from a jam, so a longer halt between stops is taken for a rest.
const longest_jam = 15m

pub fn is_resting(network: Network, fix: Fix, halt: Halt, visit: TerminusVisit?) -> Bool {
  halt.length() > longest_jam and visit is none and halt.stop(network, fix) is none
}
