// The loop of tilts that the motor repeats.
import math { tau }
import shading { Vec2, cos, direction, sin, vec2 }
import ./lattice { Tilt }
import ./plane

// A lap is one trip around the loop. It has twelve beats for each of the six directions.
pub const beats_per_lap = 72
pub type Beat = Int where 0 <= it < beats_per_lap

pub data Rocking { tilts: List<Tilt> } where tilts.size == beats_per_lap

pub fn next_beat(beat: Beat) -> Beat { (beat + 1) % beats_per_lap }

pub fn previous_beat(beat: Beat) -> Beat { (beat + beats_per_lap - 1) % beats_per_lap }

pub table Motion | label: Str {
  clover         | "Clover"
  orbit          | "Orbit"
  eight          | "Eight"
  seesaw         | "Seesaw"
}

// Each tilt is taken from the middle of its beat, where no two grooves are equally steep.
pub fn Motion.rocking(self) -> Rocking {
  angles = List.filled_by(beats_per_lap, beat => (F32(beat) + 0.5) * tau / beats_per_lap)
  Rocking { tilts: angles.map(angle => plane.tilt_of(@lean(angle))) }
}

fn Motion.lean(self, angle: F32) -> Vec2 {
  match self {
    :clover => direction(angle) * 0.55 + direction(-2 * angle) * 0.44
    :orbit => direction(angle) * 0.85
    :eight => vec2(sin(angle) * 0.9, sin(2 * angle) * 0.5)
    :seesaw => direction(0.2) * (sin(angle) * 0.9)
  }
}

// Closes a stroke of leans into a loop, and spaces the beats evenly along it. It's none if the
// stroke is empty.
pub fn Rocking.drawn(stroke: [Vec2]) -> Rocking? {
  points = (stroke + [try stroke.first()]).map(point => point / max(point.length(), 1))
  var distances: List<F32> = [0]
  for k in 1..points.size {
    distances.push(distances[k - 1] + (points[k] - points[k - 1]).length())
  }

  beat_length = distances[points.size - 1] / beats_per_lap
  tilts = List.filled_by(beats_per_lap, beat => {
    plane.tilt_of(point_along(points, distances, F32(beat) * beat_length))
  })

  Rocking { tilts }
}

// `distances` has how far along the line each of its points is.
fn point_along(points: [Vec2], distances: [F32], distance: F32) -> Vec2 {
  ahead = distances.find_where(other => other > distance) else return points[0]
  share = (distance - distances[ahead - 1]) / (distances[ahead] - distances[ahead - 1])
  points[ahead - 1].mix(points[ahead], share)
}

pub fn Rocking.reversed(self) -> Rocking { Rocking { tilts: @tilts.reversed() } }

// The lean at some share of the way from one beat's tilt to the next one's.
pub fn Rocking.lean(self, beat: Beat, share: F32 = 0) -> Vec2 {
  claim if share == 0 { result == plane.lean_of(@tilts[beat]) }

  plane.lean_of(@tilts[beat]).mix(plane.lean_of(@tilts[next_beat(beat)]), share)
}
