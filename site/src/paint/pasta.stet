// One piece of pasta, wherever it is.
import shading { Quad, Rgb, Rgba, Vec2, direction, rgb, saturate, smoothstep, vec2 }
import ./glyphs { Glyphs, reach }
import ./scene { Scene, toward_light }

// These are in the units of the letters' grid.
const dough_radius: F32 = 1.15
const letter_pitch: F32 = 9

// Sauce clings to the edges of the dough.
const sauce = rgb(0.8, 0.42, 0.2)
const shadow_color = rgb(0.16, 0.018, 0.004)

// `size` is the width that it takes up in a word.
pub data Piece { shape: F32, at: Vec2, size: F32, angle: F32, color: Rgb, opacity: F32 = 1 }

pub fn Piece.quad(self) -> Quad {
  across = direction(@angle) * (if @opacity > 0 { @size * reach / letter_pitch } else { 0 })
  Quad { center: @at, across, down: across.perpendicular() }
}

// The dough and the shadow that it casts, for the blend :premultiplied.
pub fn Piece.color_at(self, uv: Vec2, shapes: Glyphs, scene: Scene) -> Rgba {
  light = toward_light.rotate(direction(-@angle))
  stroke = shapes.nearest_stroke(@shape, uv)
  cover = scene.inside((stroke.distance - dough_radius) * @size / letter_pitch)
  facing = stroke.offset.dot(light) / dough_radius
  edge = saturate(stroke.distance / dough_radius).powi(3)
  gleam = smoothstep(0.35, 0, (facing - 0.45).abs())
  dough = @color.mix(@color * sauce, edge * 0.75) * (1 + facing * 0.2 + gleam * 0.14)

  blocker = shapes.nearest_stroke(@shape, uv + light * 0.045)
  shadow = smoothstep(dough_radius + 0.9, dough_radius - 0.5, blocker.distance) * 0.6
  (shadow_color.opaque() * shadow).mix(dough.opaque(), cover) * @opacity
}

// The same letter as a thin line of glaze, for the rim of the bowl.
pub fn Piece.glaze_at(self, uv: Vec2, shapes: Glyphs, scene: Scene) -> Rgba {
  stroke = shapes.nearest_stroke(@shape, uv)

  // As from a broad nib, upright strokes are thicker than level ones.
  half_width = 0.3 + 0.4 * stroke.offset.normalize_or_zero().x.abs()
  @color.with_alpha(scene.inside((stroke.distance - half_width) * @size / letter_pitch))
}
