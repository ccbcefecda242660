// Steam, which serves as the country's weather.
import shading { Rgba, Vec2, noise, rgb, smoothstep, vec2 }
import ../land/grid { radius }

pub fn color_at(place: Vec2, time: F32) -> Rgba {
  blown = place * vec2(0.085, 0.03) + vec2(-0.02, 0.07) * time
  curled = blown + vec2(noise(blown * 1.7 + time * 0.05), noise(blown * 1.3 + 7)) * 1.1
  wisps = smoothstep(0.5, 1, noise(curled) * 0.7 + noise(curled * 3.1) * 0.3)
  rgb(1, 0.85, 0.62)
    .with_alpha(wisps * 0.045 * smoothstep(radius + 12, radius - 15, place.length()))
}
