// What the GPU is told about the land.
import shading { Vec2, Vec3, saturate, vec3 }
import ../land/bowl { Pile, sea_level }
import ../land/grid { Plot }
import ../meal { Meal }
import ../spelling/alphabet { Letter }
import ./glyphs { shape_of }
import ./words

// A plot, as the GPU sees it. Its pile has `count` letters, `rise` more than it was served with.
// `shapes` has the top three, from the topmost down, with -1 where there's none.
pub data Patch {
  at: Vec2 = Vec2.zero(),
  count: F32 = 0,
  height: F32 = 0,
  rise: F32 = 0,
  parsley: F32 = 0,
  shapes: Vec3 = Vec3.zero(),
}

pub fn patches(dinner: Meal) -> List<Patch> {
  soup = dinner.country.bowl
  var all = List.filled_by(grid.plot_count, plot => patch_of(plot, soup.piles[plot], dinner))
  for plot, pile in lagging_piles(dinner) { all[plot] = patch_of(plot, pile, dinner) }
  all
}

// A correction changes the bowl at once, but its letters take a few seconds to be seen to move.
// This has the piles that they're leaving or going to, as those should look for now.
fn lagging_piles(dinner: Meal) -> Map<Plot, Pile> {
  piles = dinner.country.bowl.piles
  var shown = Map<Plot, Pile>()
  for word in reverse dinner.afloat {
    :corrected(correction) = word.outcome else continue
    age = F32(dinner.seconds - word.risen_at)
    if age < words.arrives and correction.stranded_at is some(plot) {
      _ = shown.get_or_insert(plot, piles[plot]).pop()
    }

    if age < words.sets_off
        and correction.quarried_at is some(plot)
        and correction.fix.missing() is some(letter) {
      shown.get_or_insert(plot, piles[plot]).push(letter)
    }
  }

  shown
}

fn patch_of(plot: Plot, pile: [Letter], dinner: Meal) -> Patch {
  Patch {
    at: grid.center(plot),
    count: F32(pile.size),
    height: drawn_height(pile.size - sea_level),
    rise: F32(pile.size - dinner.country.bowl.served[plot].size),
    parsley: dinner.country.chronicle.parsley(plot, dinner.country.bowl, dinner.seconds),
    shapes: vec3(shape_under(pile, 0), shape_under(pile, 1), shape_under(pile, 2)),
  }
}

// A step at the waterline keeps a lone dry plot or a narrow channel from being smoothed away.
fn drawn_height(height: Int) -> F32 {
  if height > 0 { F32(height) + 1 } else { max(F32(height) - 1.2, -4.2) }
}

fn shape_under(pile: [Letter], depth: Int) -> F32 {
  pile.get(pile.size - 1 - depth).map(letter => shape_of(letter)) else -1
}
