// The marks that moving letters leave in the cream on top of the soup.
import shading { Quad, Rgba, Vec2, smoothstep }
import ./scene { Scene }
import ./sea { cream }

pub data Eddy { at: Vec2, radius: F32, strength: F32 }

// A short, straight piece of a letter's trail.
pub data Wake { from: Vec2, to: Vec2, strength: F32 }

pub fn Eddy.quad(self) -> Quad { Quad.square(@at, @radius) }

// Three arms that wind inward.
pub fn Eddy.color_at(self, place: Vec2, scene: Scene) -> Rgba {
  offset = (place - @at) / @radius
  out = offset.length()
  arms = smoothstep(0.3, 1, (offset.y.atan2(offset.x) * 3 + out * 17 - scene.time * 9).sin())
  cream.with_alpha(arms * smoothstep(1, 0.7, out) * smoothstep(0.25, 0.6, out) * @strength * 0.5)
}

pub fn Wake.quad(self) -> Quad {
  across = (@to - @from) / 2
  down = across.normalize_or_zero().perpendicular() * (0.1 + @strength * 0.3)
  Quad { center: @from + across, across, down }
}

pub fn Wake.color_at(self, uv: Vec2) -> Rgba {
  cream.with_alpha(smoothstep(0.5, 0, (uv.y - 0.5).abs()) * @strength * 0.45)
}
