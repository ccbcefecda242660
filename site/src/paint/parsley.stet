// A sprig of parsley on each old slope. Together they make forests.
import shading { Quad, Rgba, Vec2, direction, noise, saturate, smoothstep, srgb, vec2 }
import ./relief { Relief }
import ./scene { Scene, hash, toward_light }
import ./survey { Patch }

const young_leaf = srgb(0x8aad38)
const old_leaf = srgb(0x2f6226)
const shadow_color = srgb(0x1c2a0c)

pub data Sprig { at: Vec2, radius: F32, turn: F32, color: shading.Rgb }

// Some soil is kinder than the rest, so forests start there, spread, and leave clearings.
pub fn sprig_on(patch: Patch, terrain: Relief) -> Sprig {
  seed = patch.at * 5.1
  soil = noise(patch.at * 0.24) * 0.85 + hash(seed) * 0.25 - patch.height * 0.02
  growth = saturate((soil - 0.85 + patch.parsley.sqrt() * 0.45) * 7) * saturate(patch.parsley * 12)
  at = patch.at + (vec2(hash(seed + 3), hash(seed + 47)) - 0.5) * 0.7
  Sprig {
    at,
    radius: growth.sqrt() * (0.55 + hash(seed + 19) * 0.35),
    turn: hash(seed + 83) * 6,
    color: young_leaf.mix(old_leaf, growth * (0.45 + hash(seed + 61) * 0.55))
      * terrain.at(at).light,
  }
}

pub fn Sprig.quad(self) -> Quad { Quad.square(@at, @radius * 1.4) }

// The leaf and its shadow, for the blend :premultiplied.
pub fn Sprig.color_at(self, uv: Vec2, scene: Scene) -> Rgba {
  offset = (uv - 0.5) * 2.8
  cover = scene.inside(@distance_to_edge(offset) * @radius)
  shadow = smoothstep(0.15, -0.2, @distance_to_edge(offset + toward_light * 0.25)) * 0.65
  vein = smoothstep(0.07, 0, (@angle_of(offset) * 1.5).sin().abs() * offset.length())
  leaf = @color * (0.7 + offset.length() * 0.5 + offset.dot(toward_light) * 0.45 + vein * 0.5)
  (shadow_color.opaque() * shadow).mix(leaf.opaque(), cover)
}

fn Sprig.angle_of(self, offset: Vec2) -> F32 { offset.y.atan2(offset.x) + @turn }

// Three leaflets, with toothed edges.
fn Sprig.distance_to_edge(self, offset: Vec2) -> F32 {
  angle = @angle_of(offset)
  offset.length() - 0.2 - (angle * 1.5).cos().abs().sqrt() * 0.62 - (angle * 7.5).cos().abs() * 0.18
}
