// Tracks, loops and marbles, for the tests of rolling.
import shading { vec2 }
import ../lattice { Place, Tilt }
import ../marbles { MarbleId, Marbles }
import ../rocking { Beat, Motion, Rocking, beats_per_lap }
import ../track { Capacity, SeatId, Track }

pub const toward_east = Tilt { east: 1000, southeast: 500 }
pub const toward_west = Tilt { east: -1000, southeast: -500 }

// Seat 0 is a hub, with branches to seat 1 in the southeast, seat 2 in the east, and seat 3 in the
// west. Its exits are in that order.
pub fn fork(east_capacity: Capacity = 1, hub_capacity: Capacity = 1) -> Track {
  var track = Track()
  middle = Place { q: 0, r: 0 }
  hub = track.add_seat(middle, hub_capacity)
  track.join(hub, track.add_seat(middle.moved(:southeast, 1), 1))
  track.join(hub, track.add_seat(middle.moved(:east, 2), east_capacity))
  track.join(hub, track.add_seat(middle.moved(:west, 1), 1))
  track
}

// Puts marble 0 in the first of the seats, marble 1 in the second, and so on.
pub fn seated(take track: Track, seats: [SeatId]) -> Marbles {
  var marbles = Marbles(track, seats.size)
  for marble, seat in seats { expect marbles.put(MarbleId(marble), seat) }
  marbles
}

// Rolls a real marble until it begins a lap where it has before, and returns its seat before each
// beat from that lap on.
pub fn watch_alone(track: Track, rocking: Rocking, seat: SeatId, beat: Beat) -> List<SeatId?> {
  var alone = seated(track, [seat]), visited = List<SeatId?>()
  for tilt in rocking.tilts[beat..] { alone.roll(tilt) }
  loop {
    for start in 0..visited.size by beats_per_lap {
      if visited[start] == alone.spots[0] { return visited[start..] }
    }

    for tilt in rocking.tilts {
      visited.push(alone.spots[0])
      alone.roll(tilt)
    }
  }
}

pub type Loop = chosen(Motion) | reversed(Motion) | drawn((i8, i8), List<(i8, i8)>)

pub fn Loop.rocking(self) -> Rocking {
  match self {
    :chosen(motion) => motion.rocking()
    :reversed(motion) => motion.rocking().reversed()
    :drawn(first, rest) => Rocking.drawn(([first] + rest).map(((x, y)) => vec2(F32(x), F32(y))))
      else panic("the stroke isn't empty")
  }
}
