// The whirlpool, which every pair of swapped letters winds a little tighter.
import shading { Rgb, Vec2, direction, noise, smoothstep }
import ../land/country { Country }

pub data Whirlpool { at: Vec2, radius: F32, strength: F32 }

pub fn Whirlpool.of(land: Country) -> Whirlpool {
  swaps = F32(land.chronicle.swaps)
  Whirlpool { at: land.whirlpool, radius: land.whirlpool_radius(), strength: swaps / (swaps + 5) }
}

// Darkens the water toward the throat, and streaks it with arms of foam.
pub fn Whirlpool.stir(self, water: Rgb, foam: Rgb, place: Vec2, time: F32) -> Rgb {
  offset = (place - @at) / @radius
  out = offset.length()
  if out >= 1 { return water }

  angle = offset.y.atan2(offset.x) + (out + 0.04).ln() * 3.6 - time * 1.6
  streaks = noise(direction(angle) * 3.5 + out * 2)
  arms = smoothstep(0.55, 1.25, (angle * 3).sin() * 0.45 + streaks) * smoothstep(0.03, 0.25, out)
  throat = water * (1 - smoothstep(0.85, 0, out) * 0.9 * @strength)
  throat.mix(foam, arms * smoothstep(1, 0.3, out) * 0.75 * @strength)
}
