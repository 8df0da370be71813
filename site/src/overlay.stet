// Paints the carving by what would become of a lone marble that was set down there now. The color
// is strong along the routes that it would repeat, and faint where it would only be passing.
import gpu
import graphics { RenderPass }
import shading { Rgb, Rgba, Vec2, abs, fract, rgb, rgba, saturate, smoothstep }
import ./hollows
import ./plane
import ./rocking { Beat }
import ./route { Fate, Hop, Route }
import ./stage { Stage, distance_to_line }
import ./survey { Survey }
import ./track { SeatId, Track, Walls }

const sticks_color = rgb(1.15, 0.06, 0.09)
const clockwise_color = rgb(0.03, 0.8, 0.55)
const counterclockwise_color = rgb(0.3, 0.3, 1.3)

// How far past a hollow's lip its paint may reach.
const spread: F32 = 0.95

// What the viewer has chosen to see. With the beads in view, the paint is kept quieter.
pub table Layers | label: Str | paint_strength: F32 {
  beads          | "Beads"    | 0
  both           | "Both"     | 0.45
  overlay        | "Overlay"  | 1
}

// Each fate has a channel of the texture that `draw_spots` draws.
table channel_of(fate: Fate) -> Rgb {
  :sticks           => rgb(1, 0, 0)
  :clockwise        => rgb(0, 1, 0)
  :counterclockwise => rgb(0, 0, 1)
}

fn color_of(channels: Rgb) -> Rgb {
  sticks_color * channels.r + clockwise_color * channels.g + counterclockwise_color * channels.b
}

// The paint around one seat. It's on the route if a marble from there would keep coming back to it.
data Spot { point: Vec2, radius: F32, walls: Walls, channel: Rgb, is_on_route: Bool }

// A stretch of groove that a circulating marble only gains ground along in one direction.
// Opposite circuits may share one, so `stagger` puts the chevrons of one between the other's.
data Arrow { from: Vec2, to: Vec2, forward: Vec2, color: Rgb, stagger: F32 }

// `visitors` has the routes that pass through each seat.
pub type Overlay { pub readonly survey: Survey, visitors: List<List<SeatId>>, arrows: List<Arrow> }
  claim @visitors.size == @survey.track.seats.size
  claim every seat, starts in @visitors {
    every route in @survey.routes { starts.has(route.start()) == route.passes(seat) }
  }
  // There's an arrow wherever a circuit gains ground, for that circuit's fate, and nowhere else.
  claim every route in @survey.routes {
    every hop in route.one_way {
      any arrow in @arrows {
        identical(arrow, arrow_along(hop, @survey.track, route.fate))
      }
    }
  }
  claim every arrow in @arrows {
    any route in @survey.routes {
      any hop in route.one_way {
        identical(arrow, arrow_along(hop, @survey.track, route.fate))
      }
    }
  }

pub fn Overlay.new(take survey: Survey) -> Overlay {
  claim identical(result.survey, survey)

  var visitors = List.filled(survey.track.seats.size, List<SeatId>()), one_way = Set<(Hop, Fate)>()
  for done, route in survey.routes {
    invariant visitors.size == survey.track.seats.size
    invariant every seat, starts in visitors {
      every k, other in survey.routes {
        starts.has(other.start()) == (k < done and other.passes(seat))
      }
    }

    invariant every other in survey.routes[..done] {
      every hop in other.one_way { one_way.has((hop, other.fate)) }
    }

    invariant every (hop, fate) in one_way {
      any other in survey.routes { other.fate == fate and other.one_way.has(hop) }
    }

    for at, hop in route.hops {
      invariant visitors.size == survey.track.seats.size
      invariant every seat, starts in visitors {
        every k, other in survey.routes {
          starts.has(other.start())
            == if k == done {
              any made in route.hops[..at] { made.from == seat }
            } else {
              k < done and other.passes(seat)
            }
        }
      }

      if not visitors[hop.from].has(route.start()) { visitors[hop.from].push(route.start()) }
    }

    for hop in route.one_way { one_way.add((hop, route.fate)) }
  }

  arrows = one_way.map(((hop, fate)) => arrow_along(hop, survey.track, fate))
  Overlay { survey, visitors, arrows }
}

// An arrow stops at a pocket's rim, or it would tangle with the others there.
fn arrow_along(hop: Hop, track: Track, fate: Fate) -> Arrow {
  (start, end) = (track.seats[hop.from], track.seats[hop.to])
  (from, to) = (plane.point_of(start.place), plane.point_of(end.place))
  forward = (to - from).normalize_or_zero()
  Arrow {
    from: from + forward * (hollows.radius_for(start.capacity) - 0.2),
    to: to - forward * (hollows.radius_for(end.capacity) - 0.2),
    forward,
    color: color_of(channel_of(fate)),
    stagger: if fate == :clockwise { 0 } else { 0.5 },
  }
}

fn Overlay.spots_before(self, beat: Beat) -> List<Spot> {
  claim result.size == @survey.track.seats.size
  claim every id, spot in result {
    seat = @survey.track.seats[id]
    route = @survey.route_from(id, beat)
    identical(spot.point, plane.point_of(seat.place))
      and spot.walls == seat.walls
      and identical(spot.channel, channel_of(route.fate))
      and spot.is_on_route == route.passes(id)
  }

  List.filled_by(@visitors.size, id => {
    seat = @survey.track.seats[id]
    route = @survey.route_from(id, beat)
    Spot {
      point: plane.point_of(seat.place),
      radius: hollows.radius_for(seat.capacity) + spread,
      walls: seat.walls,
      channel: channel_of(route.fate),
      is_on_route: @visitors[id].has(route.start()),
    }
  })
}

// Draws a texture in which the strongest channel at each pixel is the fate of the nearest seat. Its
// alpha says whether that's on a route.
pub fn Overlay.draw_spots(self, edit pass: RenderPass, stage: Stage, beat: Beat) {
  claim before Overlay.spots_before(_, painted) { painted == beat }

  pass.camera = stage.camera
  pass.draw_quads(
    gpu.Buffer.of(@spots_before(beat)),
    :max,
    spot => stage.quad_around(spot.point, spot.point, spot.radius),
    (pixel, spot) => {
      offset = stage.point_under(pixel) - spot.point
      nearness = max(
        min(spot.radius - offset.length(), hollows.inside_walls(offset, spot.walls) + spread),
        0,
      )
      (spot.channel * nearness).with_alpha(if spot.is_on_route { nearness } else { 0 })
    },
  )
}

// The light that the paint adds to the wood, given a pixel of that texture and how far it is inside
// a hollow. There's a line along each lip, which shows even where beads fill the groove.
pub fn paint(spots: Rgba, inside: F32, stage: Stage, strength: F32) -> Rgb {
  nearest = max(max(spots.r, spots.g), max(spots.b, 0.001))
  channels = spots.rgb().map(channel => (channel / nearest).powi(8))
  emphasis = 0.33 + 0.67 * saturate(spots.a / nearest).powi(4)
  lip = stage.coverage(abs(inside + 0.1) - 0.06)
  glow = smoothstep(-hollows.margin, 0.1, inside) * 0.13 * strength * strength
  color_of(channels) * ((lip * 0.65 + glow) * emphasis * strength)
}

// Chevrons creep along the floor of each circuit, the way that it's traveled.
pub fn Overlay.draw_arrows(self, edit pass: RenderPass, stage: Stage, beats: F32, strength: F32) {
  pass.draw_quads(
    gpu.Buffer.of(@arrows),
    :max,
    arrow => stage.quad_around(arrow.from, arrow.to, 0.5),
    (pixel, arrow) => {
      point = stage.point_under(pixel)
      aside = abs(arrow.forward.cross(point - arrow.from))
      along = (point.dot(arrow.forward) + aside) / 2 + arrow.stagger
      stripe = abs(fract(along - beats / 12) - 0.5) * 2
      beyond = max(distance_to_line(point, arrow.from, arrow.to) - 0.5, aside - 0.36)
      outside = max(beyond, (stripe - 0.13) * 0.7)
      (arrow.color * (stage.coverage(outside) * 0.8 * strength)).opaque()
    },
  )
}
