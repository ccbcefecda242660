// Dry land, from sauce-stained beaches to peaks as pale as Parmesan.
import shading { Rgb, Vec2, rgb, smoothstep, srgb, vec2 }
import ../land/serving
import ../spelling/alphabet { Letter, letter_at, letter_count }
import ./pasta { Piece }
import ./relief { Ground, Relief }
import ./scene { Scene, hash, off_whole }
import ./survey { Patch }

pub const piece_size: F32 = 1.05
const contour_step: F32 = 2.5

const beach = srgb(0xee9a42)
const lowland = srgb(0xf3cd7c)
const crust = srgb(0xd89c4c)
pub const guest_blue = srgb(0x8fd0ff)
const summit = srgb(0xfff6e0)
const ink = srgb(0x6b2410)

const tints = List.filled_by(letter_count, k => srgb(tint_code(letter_at(k))))

table tint_code(letter: Letter) -> u32 {
  'l' or 'a' => 0xf0dfb4
  't' or 'p' => 0xf9b4a0
  'r' or 'i' => 0xcf9a68
  'n' or 'm' => 0xd6d98a
  's'        => 0xd3aec6
  'd'        => 0xffab4a
  else       => 0xffdc55
}

// The light in the shadows has bounced off the soup.
const shade = rgb(0.24, 0.11, 0.09)

// The map is tinted by hand, with a color for each stranded letter, and one for all of the guest's.
pub fn tint_of(shape: F32, place: Vec2) -> Rgb {
  if place.y > serving.guest_waters + 5 { return guest_blue }
  tints[shape.to_int_clamped(0, letter_count - 1)]
}

// What shows between the letters.
pub fn bedrock(ground: Ground) -> Rgb { color_of(crust, ground) }

fn color_of(dough: Rgb, ground: Ground) -> Rgb {
  tint = beach
    .mix(dough, smoothstep(-1.5, 1.5, ground.height))
    .mix(summit, smoothstep(9, 14, ground.height))
  tint * shade.mix(shading.white, min((ground.light - 0.3) / 0.7, 0.5 + ground.light / 2))
}

// Each plot shows the top three letters of its pile. They show faintly through shallow soup too.
pub fn piece_of(patch: Patch, depth: F32, terrain: Relief) -> Piece {
  shape = if depth == 0 {
    patch.shapes.x
  } else if depth == 1 {
    patch.shapes.y
  } else {
    patch.shapes.z
  }

  // How a letter lies depends on its level in the pile, so it stays put as others land on it.
  seed = patch.at * 7.3 + (patch.count - depth) * vec2(17, 59)
  at = patch.at + (vec2(hash(seed), hash(seed + 71)) - 0.5) * 0.6
  ground = terrain.at(at)
  dryness = smoothstep(-0.8, 0.4, ground.height)
  dough = if depth < patch.rise { tint_of(shape, patch.at) } else { lowland }
  color = color_of(dough, ground) * (1.14 - depth.sqrt() * 0.2 - hash(seed + 13) * 0.12)
  Piece {
    shape,
    at,
    size: piece_size,
    angle: (hash(seed + 29) - 0.5) * 1.7,
    color,
    opacity: shading.step(0, shape) * max(dryness, smoothstep(-3.6, 0, ground.height) * 0.16),
  }
}

// Contour lines and the coast, in sepia ink, for the blend :multiply.
pub fn ink_at(place: Vec2, terrain: Relief, scene: Scene) -> Rgb {
  height = terrain.at(place).height
  rise =
    vec2(terrain.at(place + vec2(0.2, 0)).height, terrain.at(place + vec2(0, 0.2)).height) - height
  slope = rise.length() / 0.2 + 0.01
  contour =
    scene.line(off_whole(height / contour_step) * contour_step / slope) * shading.step(4.5, height)
  shading.white.mix(ink, max(contour * 0.4, scene.line(height / slope) * 0.55))
}
