// Dry land, tinted by its height from sauce-stained beaches to peaks as pale as Parmesan.
import shading { Rgb, rgb, smoothstep, srgb }
import ./relief { Ground }

const beach = srgb(0xee9a42)
const lowland = srgb(0xf0c56e)
const upland = srgb(0xe0a24c)
const summit = srgb(0xfff6e0)

// The light in the shadows has bounced off the soup.
const shade = rgb(0.24, 0.11, 0.09)

pub fn color_of(ground: Ground) -> Rgb {
  tint = beach
    .mix(lowland, smoothstep(0, 2.5, ground.height))
    .mix(upland, smoothstep(4.2, 7.5, ground.height))
    .mix(summit, smoothstep(8.5, 13, ground.height))
  tint * shade.mix(shading.white, (ground.light - 0.3) / 0.7)
}
