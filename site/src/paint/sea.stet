// The tomato sea, with the marks that a chartmaker would draw on it in cream.
import math { tau }
import shading { Rgb, Vec2, direction, floor, noise, smoothstep, srgb, vec2 }
import ../land/grid { radius }
import ./relief { Ground }
import ./scene { Scene, hash, off_whole, toward_light }
import ./whirlpool { Whirlpool }

const abyss = srgb(0x73100f)
const deep = srgb(0xa81f14)
pub const tomato = srgb(0xc9381a)
const shallows = srgb(0xec7430)
const oil = srgb(0xf59a28)
pub const cream = srgb(0xffe9c8)

const compass = vec2(-17, 42)

pub fn color_at(place: Vec2, ground: Ground, vortex: Whirlpool, scene: Scene) -> Rgb {
  water = broth(place, scene.time)
    .mix(shallows, smoothstep(-4.2, 0.5, ground.height) * 0.75)
    .mix(abyss, ground.dug * 0.95)
  chart = max(coast_ripples(ground, scene), compass_rose(place - compass, scene))
  wall_shadow = smoothstep(radius - 3.5, radius + 2, (place + toward_light * 2).length())
  stirred = vortex.stir(with_oil(water, place, scene), cream, place, scene.time)
  stirred.mix(cream, chart) * (min(ground.light, 1) * (1 - wall_shadow * 0.6))
}

// Slow marbling, with flecks of pulp.
fn broth(place: Vec2, time: F32) -> Rgb {
  drift = vec2(noise(place * 0.05 + time * 0.03), noise(place * 0.05 - time * 0.025 + 9))
  swirled = place + drift * 22
  marbling = noise(swirled * 0.09) * 0.65 + noise(swirled * vec2(0.2, 0.45)) * 0.35
  deep.mix(tomato, smoothstep(0.2, 0.8, marbling)) * (0.94 + noise(swirled * 2.2) * 0.12)
}

// Beads of oil ride slowly around the bowl. Each square of a turning grid may hold one.
fn with_oil(water: Rgb, place: Vec2, scene: Scene) -> Rgb {
  turn = direction(scene.time * 0.006)
  turned = place.rotate(turn)
  square = (turned / 4).map(floor)
  size = hash(square).powi(9) * 0.95
  middle = square * 4 + 1 + vec2(hash(square + 31), hash(square + 57)) * 2
  offset = (turned - middle).rotate(turn * vec2(1, -1))
  bead = scene.inside(offset.length() - size) * smoothstep(0.1, 0.2, size)
  edge = smoothstep(size * 0.5 - 0.01, size, offset.length())
  glint = smoothstep(size * 0.3 + 0.01, 0, (offset - toward_light * (size * 0.5)).length())
  water.mix(oil, bead * (0.1 + edge * 0.25)) + bead * glint * 0.35
}

// Old maps repeat a coastline out to sea. These lines lap slowly toward the shore.
fn coast_ripples(ground: Ground, scene: Scene) -> F32 {
  away = off_whole(ground.near_land * 4.2 - scene.time * 0.12)
  scene.line(away) * smoothstep(0.03, 0.7, ground.near_land) * (1 - ground.dug) * 0.3
}

// An eight-pointed star, and the rhumb lines that run out from it across the sea.
fn compass_rose(offset: Vec2, scene: Scene) -> F32 {
  (distance, turns) = (offset.length(), offset.y.atan2(offset.x) / tau)
  rhumbs = scene.line(off_whole(turns * 32) * tau / 32 * distance) * smoothstep(2.6, 6, distance)
  ring = scene.line(distance - 2.6)
  star = max(
    compass_points(offset, 3.9, scene),
    compass_points(offset.rotate(direction(tau / 8)), 2.5, scene),
  )
  max(star * 0.55, ring * 0.3 + rhumbs * 0.035)
}

// Four points, each with one side darker than the other.
fn compass_points(offset: Vec2, length: F32, scene: Scene) -> F32 {
  folded = offset.abs()
  (along, across) = (max(folded.x, folded.y), min(folded.x, folded.y))
  is_lit = offset.x * offset.y * (folded.x - folded.y) > 0
  scene.inside(across - (length - along) * 0.2) * (if is_lit { 1 } else { 0.3 })
}
