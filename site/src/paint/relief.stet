// Turns the piles of letters into smooth, lit ground for the other shaders to read.
import graphics { Frame, Grid, Texture }
import shading { Vec2, noise, rgba, saturate, transparent, vec2 }
import ../land/grid { side }
import ./scene { toward_light }
import ./survey { Patch }

// The ground has this many samples across each plot.
const detail = 6

// How many plots from a coast its ripples reach.
const coast_reach = 4

// `height` is 0 at the waterline, and `light` is 1 on level ground. `near_land` and `dug` run from
// 0 to 1.
pub data Ground { height: F32, light: F32, near_land: F32, dug: F32 }

pub data Relief { texture: Texture }

pub fn Relief.at(self, place: Vec2) -> Ground {
  texel = @texture.sample(uv_of(place))
  Ground { height: texel.r, light: texel.g, near_land: texel.b, dug: texel.a }
}

pub fn Relief.draw(edit frame: Frame, patches: Grid<Patch>) -> Relief {
  coarse = frame.render_to_texture(side, side, transparent, (edit pass) => pass.fill(pixel => {
    patch = patches.at(pixel.column(), pixel.row())
    shading.rgb(
      patch.height,
      nearness_of_land(patches, pixel.column(), pixel.row()),
      saturate(-patch.rise / 20),
    )
  }))

  texture = frame.render_to_texture(side * detail, side * detail, transparent, (edit pass) => {
    pass.fill_with_alpha(:replace, pixel => {
      place = roughen((pixel.uv - 0.5) * F32(side))
      smooth = sample_smoothly(coarse, place)
      rgba(smooth.r, light_at(coarse, place, smooth.r), smooth.g, smooth.b)
    })
  })

  Relief { texture }
}

fn uv_of(place: Vec2) -> Vec2 { place / F32(side) + 0.5 }

fn nearness_of_land(patches: Grid<Patch>, x: Size, y: Size) -> F32 {
  var nearest = F32(coast_reach)
  for down in -coast_reach..=coast_reach {
    for across in -coast_reach..=coast_reach {
      if patches.at(x + across, y + down).height > 0 {
        nearest = min(nearest, vec2(F32(across), F32(down)).length())
      }
    }
  }

  1 - nearest / F32(coast_reach)
}

// Nudges a place by less than half a plot, so that coasts don't follow the grid.
fn roughen(place: Vec2) -> Vec2 {
  place + (vec2(noise(place * 0.9), noise(place * 0.9 + 40)) - 0.5) * 0.7
}

// A cubic spline through sixteen plots, from four samples that the GPU has already blended.
fn sample_smoothly(coarse: Texture, place: Vec2) -> shading.Rgba {
  corner = (place - 0.5).map(shading.floor) + 0.5
  t = place - corner
  (square, cube) = (t * t, t * t * t)
  (second, last) = (cube / 2 - square + 2.0 / 3.0, cube / 6)
  far_share = (square - cube + t) / 2 + 1.0 / 6.0 + last
  near = uv_of(corner - 1 + second / (vec2(1, 1) - far_share))
  far = uv_of(corner + 1 + last / far_share)
  top = coarse.sample(near).mix(coarse.sample(vec2(far.x, near.y)), far_share.x)
  bottom = coarse.sample(vec2(near.x, far.y)).mix(coarse.sample(far), far_share.x)
  top.mix(bottom, far_share.y)
}

// A slope that faces the light is brighter, and high ground casts a shadow behind it.
fn light_at(coarse: Texture, place: Vec2, height: F32) -> F32 {
  here = max(height, 0)
  climb = (max(sample_smoothly(coarse, place + toward_light * 0.4).r, 0) - here) / 0.4
  var shadow: F32 = 0
  for k in 1..=5 {
    reach = F32(k) * 0.9
    blocker = coarse.sample(uv_of(place + toward_light * reach)).r
    shadow = max(shadow, saturate((blocker - here - reach * 1.7) / 3))
  }

  (1 - (climb * 0.45).clamp(-4, 4).tanh() * 0.5) * (1 - shadow * 0.4)
}
