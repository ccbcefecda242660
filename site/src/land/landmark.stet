// A named place. It's called after one of the first misspellings that made it, and its title gets
// grander as it grows.
import shading { Vec2, vec2 }
import ../spelling/alphabet { Letter, capital }
import ./bowl { Bowl }
import ./grid { Plot }

pub type Kind = heap(Letter) | pit(Letter) | whirlpool | guest_heap

// `at` is the average of the places that its `corrections` have touched.
pub data Landmark { key id: Int, kind: Kind, namesake: Text, at: Vec2, corrections: Int = 1 }

pub fn Landmark.name(self) -> Text {
  "{if @kind == :guest_heap { "Your" } else { @namesake }} {title(@kind, @corrections)}"
}

table title(kind: Kind, corrections: Int) -> Str {
  :heap(_)    | 0..=49    => "Shoal"
  :heap(_)    | 50..=249  => "Knoll"
  :heap(_)    | 250..=599 => "Hills"
  :heap(_)    | _         => "Mountains"
  :pit(_)     | 0..=149   => "Cove"
  :pit(_)     | 150..=499 => "Bay"
  :pit(_)     | _         => "Fjord"
  :whirlpool  | 0..=49    => "Eddy"
  :whirlpool  | 50..=499  => "Whirlpool"
  :whirlpool  | _         => "Maelstrom"
  :guest_heap | 0..=4     => "Rock"
  :guest_heap | 5..=19    => "Skerries"
  :guest_heap | 20..=99   => "Island"
  :guest_heap | _         => "Kingdom"
}

pub fn Landmark.origin(self) -> Text {
  match @kind {
    :heap(letter) => "{@corrections.with_noun(capital(letter), "{capital(letter)}s")} stranded"
    :pit(letter) => "{@corrections.with_noun(capital(letter), "{capital(letter)}s")} dug out"
    :whirlpool => "{@corrections.with_noun("pair", "pairs")} turned round"
    :guest_heap => "{@corrections.with_noun("letter", "letters")} of yours"
  }
}

// The plot where it shows best, such as its summit. That's none until it's large enough to earn its
// name, and again if it has been dug away or buried.
pub fn Landmark.heart(self, soup: Bowl) -> Plot? {
  if @corrections < 12 and @kind != :guest_heap { return none }
  if @kind == :whirlpool { return grid.plot_at(@at) }
  nearby = List.filled_by(81, k => grid.plot_at(@at + vec2(F32(k % 9), F32(k / 9)) - 4))
  nearby.filter(plot => @shows_at(plot, soup)).max_by(plot => soup.rise(plot).abs())
}

// Mountains that have been quarried down to a shoal are no longer mountains.
fn Landmark.least_height(self) -> Int { min(@corrections / 100 - 1, 5) }

fn Landmark.shows_at(self, plot: Plot, soup: Bowl) -> Bool {
  match @kind {
    :heap(letter) => soup.rise(plot) > 0
      and soup.piles[plot].last() == letter
      and soup.height(plot) >= @least_height()
    :pit(_) => soup.rise(plot) <= -6 and not soup.is_dry(plot)
    else => soup.rise(plot) > 0
  }
}
