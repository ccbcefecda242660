// The tablecloth, and the china bowl, whose rim is painted like the border of a chart.
import math { tau }
import shading { Rgb, Vec2, direction, noise, smoothstep, srgb, vec2 }
import ../land/grid { radius }
import ../spelling/alphabet { letter_count }
import ./pasta { Piece }
import ./scene { Scene, off_whole, toward_light }

pub const rim_radius: F32 = 56

const china = srgb(0xf7f1e3)
const cobalt = srgb(0x27468c)
const dark_thread = srgb(0x14293d)
const light_thread = srgb(0x2f5570)

pub fn color_at(place: Vec2, scene: Scene) -> Rgb {
  cloth(place, scene).mix(rim(place, scene), scene.inside(place.length() - rim_radius))
}

fn cloth(place: Vec2, scene: Scene) -> Rgb {
  woven = place.rotate(vec2(0.99, 0.14))
  check = scene.inside(off_whole(woven.x / 11) * 11 - 2.75)
    + scene.inside(off_whole(woven.y / 11) * 11 - 2.75)
  threads = noise(woven * vec2(3.5, 0.4)) + noise(woven * vec2(0.4, 3.5))
  shadow = smoothstep(rim_radius + 6, rim_radius - 5, (place + toward_light * 4).length())
  lamplight = 0.45 + 0.55 * smoothstep(140, 40, place.length())
  dark_thread.mix(light_thread, check * 0.3 + threads * 0.2) * (lamplight * (1 - shadow * 0.85))
}

fn rim(place: Vec2, scene: Scene) -> Rgb {
  out = place.length() - radius
  facing_light = place.normalize_or_zero().dot(toward_light)

  // The wall climbs steeply out of the soup, and the lip rolls over the other way.
  tilt = smoothstep(4.9, 6.2, out) - smoothstep(1.5, 0.4, out)
  shade = 0.9 + tilt * facing_light * 0.25 - tilt.abs() * 0.22
  glint = smoothstep(0.3, 0, (out - 5.45).abs()) * smoothstep(0.85, 1, facing_light)
  stain = smoothstep(0.3 + noise(place * 0.35) * 0.9, 0, out)
  china.mix(cobalt, border(place, scene) * 0.93).mix(shading.rgb(0.8, 0.2, 0.03), stain * 0.8)
      * shade
    + glint * 0.3
}

// Two rules with a block between them for every other degree or so, and a third near the lip.
fn border(place: Vec2, scene: Scene) -> F32 {
  out = place.length() - radius
  block_length = tau * radius / 78
  along = off_whole(place.y.atan2(place.x) / tau * 78) * block_length
  blocks = scene.inside(max((out - 1.85).abs() - 0.3, along - block_length / 4))
  rules = min(((out - 1.85).abs() - 0.3).abs() - 0.06, (out - 5.1).abs() - 0.1)
  max(blocks, scene.inside(rules))
}

// The alphabet runs round the rim, in place of degrees.
pub fn lettering() -> List<Piece> {
  List.filled_by(letter_count, k => {
    angle = F32(k) * tau / F32(letter_count)
    Piece {
      shape: F32(k),
      at: direction(angle - tau / 4) * (radius + 3.6),
      size: 1.75,
      angle,
      color: cobalt,
    }
  })
}
