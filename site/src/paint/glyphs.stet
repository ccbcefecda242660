// The shapes of the pasta. Each letter is a few strokes on a grid that's 6 wide and 8 high, and is
// drawn as a tube of dough around them.
import gpu
import graphics { Texture }
import shading { Vec2, rgba, saturate, vec2 }
import ../spelling/alphabet { Letter, letter_count, rank }

// Each pair of digits is a point. A stroke that begins with ~ has its corners rounded off.
const outlines: List<Text> = [
  "083068 1656", "0008 ~00505404 ~04646808", "~614000084867", "0008 ~002060682808", "60000868 0444",
  "600008 0444", "~614000086864 6444", "0008 6068 0464", "3038 1050 1858", "~5055581806",
  "0008 6005 2468", "000868", "0800356068", "08006860", "~300008686030", "0008 ~00606505",
  "~300008686030 4668", "0008 ~00606505 3568", "~6140000464682807", "0060 3038", "~000408686460",
  "003860", "0018335860", "0068 6008", "003460 3438", "00600868",
]

// A letter's tile reaches this far from its middle, in the grid's units.
pub const reach: F32 = 6.5
const tile_pixels = 64

data Segment { shape: F32, from: Vec2, to: Vec2 }

// For each pixel of each letter's tile, the texture has the way there from the nearest stroke.
pub data Glyphs { texture: Texture }

// Where a point lies from the middle of the nearest stroke.
pub data Nearest { offset: Vec2, distance: F32 }

// How shaders name a letter.
pub fn shape_of(letter: Letter) -> F32 { F32(rank(letter)) }

pub fn Glyphs.new() -> Glyphs {
  segments = gpu.Buffer.of(all_segments())
  texture = graphics.create_writable_texture(letter_count * tile_pixels, tile_pixels)
  texture.fill((x, y) => {
    tile = (vec2(F32(x), F32(y)) + 0.5) / F32(tile_pixels)
    point = (tile.map(shading.fract) - 0.5) * (2 * reach)
    var offset = vec2(reach, reach)
    for segment in segments.items() {
      if segment.shape != tile.x.floor() { continue }
      from_segment = segment.offset_of(point)
      if from_segment.length() < offset.length() { offset = from_segment }
    }

    rgba(offset.x, offset.y, offset.length(), 1)
  })

  Glyphs { texture }
}

// `uv` runs from (0, 0) to (1, 1) across the letter's tile.
pub fn Glyphs.nearest_stroke(self, shape: F32, uv: Vec2) -> Nearest {
  texel = @texture.sample(vec2((shape + shading.clamp(uv.x, 0.01, 0.99)) / F32(letter_count), uv.y))
  Nearest { offset: texel.rg(), distance: texel.b }
}

fn Segment.offset_of(self, point: Vec2) -> Vec2 {
  point
    - @from.mix(@to, saturate((point - @from).dot(@to - @from) / (@to - @from).length_squared()))
}

fn all_segments() -> List<Segment> {
  var segments = List<Segment>()
  for shape, outline in outlines {
    for stroke in outline.words() {
      points = match stroke.strip_prefix("~") {
        some(corners) => rounded(rounded(points_of(corners)))
        none => points_of(stroke)
      }

      for k in 1..points.size {
        segments.push(Segment { shape: F32(shape), from: points[k - 1], to: points[k] })
      }
    }
  }

  segments
}

fn points_of(digits: Str) -> List<Vec2> {
  List.filled_by(
    digits.size / 2,
    k => vec2(F32(digits[2 * k] - '0') - 3, F32(digits[2 * k + 1] - '0') - 4),
  )
}

// Cuts off each corner, and keeps the two ends where they are.
fn rounded(points: [Vec2]) -> List<Vec2> {
  var cut: List<Vec2> = [points[0]]
  for k in 1..points.size {
    cut.extend([points[k - 1].mix(points[k], 0.25), points[k - 1].mix(points[k], 0.75)])
  }

  cut + [points[points.size - 1]]
}
