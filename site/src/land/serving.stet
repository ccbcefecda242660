// The soup as it's served: three flat, oval banks with no hills or bays, in a shallow sea. Pasta
// settles by shape, so seams of a single letter run through the banks, waiting to be dug out.
import math { pi, tau }
import random { Rng }
import shading { Vec2, direction, mix, saturate, vec2 }
import ../spelling/alphabet { Letter, word_of }
import ./bowl { Bowl, Pile, sea_level }
import ./grid { Plot }

// The sea to the south of this line is kept for whoever is watching, and has a shoal for them.
pub const guest_waters: F32 = 30
pub const guest_shoal = vec2(0, 42.5)

const bank_height = 3
const sea_depth = 3

// All the Es lie in one branching seam, and these letters have a short one each.
const lesser_seams = word_of("lstrpnaihm")
const rubble = word_of("abcdfghijklmnopqrstuvwxyz")

// `heading` is the direction of its long axis.
data Bank { center: Vec2, radii: Vec2, heading: Vec2 }

// A straight piece of a seam.
data Seam { letter: Letter, from: Vec2, to: Vec2, radius: F32 }

pub type Layout { banks: List<Bank>, seams: List<Seam> = [], pub readonly whirlpool: Vec2 }

pub fn Layout.new(edit rng: Rng) -> Layout {
  bearing = F32(rng.float()) * tau
  banks: List<Bank> = [
    Bank { center: out_at(bearing, 19), radii: vec2(19, 12.5), heading: direction(bearing + 0.8) },
    Bank { center: out_at(bearing + 2.05, 32), radii: vec2(9.5, 6.5), heading: direction(bearing) },
    Bank {
      center: out_at(bearing - 1.95, 31),
      radii: vec2(8, 6),
      heading: direction(bearing - 0.5),
    },
  ]

  var layout = Layout { banks, whirlpool: out_at(bearing + pi, 22) }
  layout.lay_great_seam(edit rng)
  layout.lay_lesser_seams(edit rng)
  layout
}

// A place that's this far from the middle of the diner's waters, which are wider than they're tall.
fn out_at(bearing: F32, distance: F32) -> Vec2 {
  vec2(0, -7) + direction(bearing) * vec2(1, 0.8) * distance
}

fn Layout.lay_great_seam(edit self, edit rng: Rng) {
  bank = @banks[0]
  trunk = winding_seam('e', bank.coast(pi), bank.heading, 8, 1.9, edit rng)
  for k in 2..trunk.size {
    heading = bank.heading.rotate(direction(if k % 2 == 0 { 1.0 } else { -1.0 }))
    @seams.append(winding_seam('e', trunk[k].from, heading, 2, 1.2, edit rng))
  }

  @seams.append(trunk)

  // Its mouth spreads along the coast, so that a stray hill can't shut it off from the sea.
  for angle in [pi - 0.45, pi + 0.45] {
    @seams.push(Seam { letter: 'e', from: bank.coast(pi), to: bank.coast(F32(angle)), radius: 1.4 })
  }
}

fn Layout.lay_lesser_seams(edit self, edit rng: Rng) {
  for k, letter in rng.sample(lesser_seams, lesser_seams.size) {
    bank = @banks[k % @banks.size]
    mouth = bank.coast(F32(k / @banks.size) * 1.45 - 2.2)
    inland = (bank.center - mouth).normalize_or_zero()
    @seams.append(winding_seam(letter, mouth, inland, 1, 1.5, edit rng))
  }
}

// A seam of `length` pieces, which narrows as it goes.
fn winding_seam(
  letter: Letter,
  mouth: Vec2,
  heading: Vec2,
  length: Size,
  radius: F32,
  edit rng: Rng,
) -> List<Seam> {
  var pieces = List<Seam>(), from = mouth
  for k in 0..length {
    to = from + heading.rotate(direction(F32(rng.float()) * 1.7 - 0.85)) * 3.2
    pieces.push(Seam { letter, from, to, radius: mix(radius, 0.8, F32(k) / F32(length)) })
    from = to
  }

  pieces
}

// The places that mountains should keep away from, so as not to bury the fjord or the whirlpool.
pub fn Layout.reserved(self) -> List<Vec2> {
  @seams.filter(seam => seam.letter == 'e').map(seam => seam.from) + [@whirlpool]
}

pub fn Layout.serve(self, edit rng: Rng) -> Bowl {
  var piles = List<Pile>()
  for plot in 0..grid.plot_count { piles.push(@pile_at(plot, edit rng)) }
  Bowl.serve(piles) else panic("a serving takes far less than the supply of each letter")
}

fn Layout.pile_at(self, plot: Plot, edit rng: Rng) -> Pile {
  if not grid.is_in_bowl(plot) { return [] }
  place = grid.center(plot)
  size = sea_level + @height_at(place)
  if size >= sea_level and @seams.first_where(seam => seam.covers(place)) is some(seam) {
    return List.filled(size, seam.letter)
  }

  List.filled_by(size, _ => rubble[rng.below(rubble.size)])
}

fn Layout.height_at(self, place: Vec2) -> Int {
  if @banks.any(bank => bank.distance_to(place) < 0) { return bank_height }
  var offshore = max(((place - guest_shoal) * vec2(0.6, 1)).length() - 3, 0)
  for bank in @banks { offshore = min(offshore, bank.distance_to(place)) }
  -(offshore * 1.2).to_int_clamped(0, sea_depth)
}

fn Bank.coast(self, angle: F32) -> Vec2 { @center + (direction(angle) * @radii).rotate(@heading) }

// Roughly how far a place is from the coast. It's negative on the bank.
fn Bank.distance_to(self, place: Vec2) -> F32 {
  local = (place - @center).rotate(@heading * vec2(1, -1))
  ((local / @radii).length() - 1) * @radii.y
}

fn Seam.covers(self, place: Vec2) -> Bool {
  along = saturate((place - @from).dot(@to - @from) / (@to - @from).length_squared())
  (place - @from.mix(@to, along)).length() < @radius
}
