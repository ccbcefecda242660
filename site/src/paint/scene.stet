// What every shader needs to know about the frame.
import shading { Camera2d, Vec2, smoothstep, vec2 }

// As on any good map, the light comes from the north-west.
pub const toward_light = vec2(-0.6, -0.8)

// `pixel` is the size of one pixel, in plots. `time` moves the ripples and the steam.
pub data Scene { camera: Camera2d, pixel: F32, time: F32 }

// How much of a pixel is inside a shape, given how far outside its edge the pixel is.
pub fn Scene.inside(self, distance: F32) -> F32 {
  smoothstep(@pixel * 0.7, @pixel * -0.7, distance)
}

// How much of a pixel is covered by a hairline that's this far away.
pub fn Scene.line(self, distance: F32) -> F32 { smoothstep(@pixel * 1.2, 0, distance.abs()) }

// How far x is from the nearest whole number.
pub fn off_whole(x: F32) -> F32 { (shading.fract(x + 0.5) - 0.5).abs() }

// A number from 0 to 1 that looks random. Unlike shading's, it needs no 64-bit sums on a GPU.
pub fn hash(seed: Vec2) -> F32 {
  spread = (seed * vec2(0.1031, 0.0973) + 0.37).map(shading.fract)
  mixed = spread + spread.dot(vec2(spread.y, spread.x) + 33.33)
  shading.fract((mixed.x + mixed.y) * mixed.x)
}
