// The table: a slab of oiled walnut with a brass rim, over a dark desk.
import graphics { Fragment, Texture }
import shading { Rgb, Vec2, Vec3, exp, noise, rgb, round, saturate, sin, smoothstep, step, vec2 }
import ./carving
import ./hollows
import ./overlay
import ./stage { Stage }

// From the middle of the table to the middle of a side, in beads.
const apothem: F32 = 60

const heartwood = rgb(0.045, 0.018, 0.009)
const sapwood = rgb(0.17, 0.07, 0.027)
const groove_floor = rgb(0.011, 0.006, 0.004)
const brass = rgb(0.62, 0.40, 0.13)
const lamplight = rgb(1, 0.86, 0.68)

// `relief` is what hollows.draw drew, and `spots` is what Overlay.draw_spots did.
pub fn color_at(
  pixel: Fragment,
  stage: Stage,
  relief: Texture,
  spots: Texture,
  paint_strength: F32,
) -> Rgb {
  point = stage.point_under(pixel)
  outside = outside_table(point)
  behind = desk(pixel.position_2d(), stage)
  if outside > stage.pixel { return behind }

  top = carved(polished(point, stage) * dimple(point, stage), pixel, stage, relief)
  (x, y) = (pixel.column(), pixel.row())
  paint =
    overlay.paint(spots.load(x, y), relief.load(x, y).r - hollows.margin, stage, paint_strength)
  behind.mix(with_rim(top + paint, point, stage), stage.coverage(outside))
}

// The distance to a hexagon with rounded corners, which is negative inside it.
fn outside_table(point: Vec2) -> F32 {
  (rounding, slant) = (F32(5), vec2(0.8660254, -0.5))
  mirrored = point.abs()
  folded = mirrored - slant * (2 * max(mirrored.dot(slant), 0))
  half_side = (apothem - rounding) * 0.57735
  offset = folded - vec2(shading.clamp(folded.x, -half_side, half_side), apothem - rounding)
  offset.length() * shading.sign(offset.y) - rounding
}

// The side that's raised shows more of its edge, and throws a longer shadow.
fn desk(seen: Vec2, stage: Stage) -> Rgb {
  point = stage.unproject(seen)
  felt = rgb(0.008, 0.018, 0.024) * (0.3 + exp(-(seen / 95).length_squared()) * 1.1)
  height = 1 - stage.lean.dot(point) / 110
  shadow = smoothstep(7 * height, -4, outside_table(point - vec2(2.2, 3.4) * height))
  edge = outside_table(point - vec2(0, 0.7) + stage.lean * 1.3)
  (felt * (1 - shadow * 0.85)).mix(heartwood * 0.4, stage.coverage(edge))
}

fn polished(point: Vec2, stage: Stage) -> Rgb {
  wander = noise(point * vec2(0.012, 0.05)) * 9 + noise(point * vec2(0.04, 0.13)) * 1.6
  rings = 0.5 + 0.5 * sin(point.y * 0.55 + wander * 2.4)
  pores = noise(vec2(point.x * 0.22, point.y * 3.1 + wander * 3))

  // The finest fibers only show close up, and would shimmer from farther away.
  fibers = (noise(vec2(point.x * 0.9, point.y * 11 + wander * 11)) - 0.5)
    * smoothstep(0.12, 0.04, stage.pixel)
  grain = heartwood.mix(sapwood, 0.18 + rings * 0.36 + pores * 0.3 + fibers * 0.25)

  // The lamp's reflection slides over the polish as the table leans.
  sheen = exp(-((point - vec2(-12, -16) + stage.lean * 46) / 52).length_squared())
  grain * (0.72 + sheen * 0.62) + lamplight * (sheen * sheen * 0.022 * (0.4 + pores))
}

// A small dent marks each dot, to carve by. Every second row of them is shifted by a half.
fn dimple(point: Vec2, stage: Stage) -> F32 {
  cell = vec2(1, 1.7320508) * carving.spacing
  in_even_row = point - (point / cell).map(round) * cell
  in_odd_row = in_even_row.abs() - cell / 2
  distance = min(in_even_row.length(), in_odd_row.length())
  1 - 0.65 * stage.coverage(distance - 0.17) * step(outside_table(point), -3)
}

// Cuts the hollows into the surface. Their walls face the way that the relief climbs.
fn carved(surface: Rgb, pixel: Fragment, stage: Stage, relief: Texture) -> Rgb {
  (x, y) = (Int(pixel.column()), Int(pixel.row()))
  inside = relief.load(x, y).r - hollows.margin
  inward = vec2(
    relief.load(x + 1, y).r - relief.load(x - 1, y).r,
    relief.load(x, y + 1).r - relief.load(x, y - 1).r,
  ) / (2 * stage.pixel)

  facing = inward.dot(stage.light().xy())
  lip = smoothstep(-0.24 - stage.pixel * 0.5, 0, inside)
  top = surface * (1 + lip * facing * 1.3) + lamplight * (lip * saturate(facing) * 0.05)
  wall = exp(-max(inside, 0) * 2.6)
  floor = (groove_floor + surface * (wall * saturate(facing + 0.1) * 0.8))
    * (1 - wall * saturate(-facing) * 1.2)
  top.mix(floor, stage.coverage(-inside))
}

// A brass band runs around the edge, and glows along the low side.
fn with_rim(surface: Rgb, point: Vec2, stage: Stage) -> Rgb {
  outside = outside_table(point)
  outward = vec2(
    outside_table(point + vec2(0.1, 0)) - outside,
    outside_table(point + vec2(0, 0.1)) - outside,
  ) * 10
  across = saturate(outside / 1.5 + 1) * 2 - 1
  normal = Vec3.of(outward * across * 0.6, 0.8).normalize_or_zero()
  metal = brass * (0.1 + 0.5 * saturate(normal.dot(stage.light())).powi(2))
    + lamplight * (saturate(normal.dot(stage.shine())).powi(40) * 0.35)

  lowness = saturate(stage.lean.dot(point) / apothem).powi(4)
  shaded = surface * (1 - smoothstep(-2.6, -1.4, outside) * 0.6)
  shaded.mix(metal + rgb(1, 0.62, 0.2) * (lowness * 0.55), stage.coverage(-1.5 - outside))
}
