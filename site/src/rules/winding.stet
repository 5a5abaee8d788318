// Turns a pointer's circles into notes. Points are measured from the crank's hub, with y downward,
// in units where the knob is 62 away.
import math { pi }

pub const degrees_per_note = 180.0

// Near the hub, a tiny slip would count as a huge turn.
const dead_zone = 15.0

// In one move, more than this is a cut across the middle and not a turn.
const largest_sweep = 120.0

pub type Winding {
  bearing: F64?,
  // How far the crank has gone toward the next note.
  pub readonly degrees: F64 = 0.0,
}

pub fn Winding.new(x: F64, y: F64) -> Winding { Winding { bearing: bearing_of(x, y) } }

// Returns true if the move plays a note. Going backward unwinds, but never past the last note.
pub fn Winding.move_to(edit self, x: F64, y: F64) -> Bool {
  before = replace(edit @bearing, bearing_of(x, y))
  (some(from), some(to)) = (before, @bearing) else return false
  sweep = shortest_way(to - from)
  if sweep.abs() > largest_sweep { return false }
  @degrees = max(0.0, @degrees + sweep)
  if @degrees < degrees_per_note { return false }
  @degrees -= degrees_per_note
  true
}

fn bearing_of(x: F64, y: F64) -> F64? {
  if x.hypot(y) < dead_zone { none } else { y.atan2(x) * 180.0 / pi }
}

fn shortest_way(degrees: F64) -> F64 { degrees - 360.0 * (degrees / 360.0).round() }
