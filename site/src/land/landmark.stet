// A named place. Its name is a word, which is one of the first misspellings that made it, and a
// title, which gets grander as it grows.
import shading { Vec2, vec2 }
import ../spelling/alphabet { Letter, capital }
import ./bowl { Bowl, Correction }
import ./grid { Plot }
import ./last_few { is_last_few, most_words_listed }
import ./shore

const least_for_a_name = 12

pub type Kind = heap(Letter) | pit(Letter) | whirlpool | guest_heap

// Whether a correction did at a plot what the gazetteer says of this kind of place.
pub spec fn Kind.is_made_by(self, correction: Correction, plot: Plot) -> Bool {
  match self {
    :heap(letter) => correction.stranded_at == plot
      and correction.fix.spare() == letter
      and correction.writer == :diner
    :pit(letter) => correction.quarried_at == plot and correction.fix.missing() == letter
    :whirlpool => correction.fix.mend is :swap(_)
    :guest_heap => correction.stranded_at == plot and correction.writer == :guest
  }
}

// Whether a correction counts toward some place of this kind.
pub spec fn Kind.counts(self, correction: Correction) -> Bool {
  match self {
    :heap(letter) => correction.fix.spare() == letter and correction.writer == :diner
    :pit(letter) => correction.fix.missing() == letter
    :whirlpool => correction.fix.mend is :swap(_)
    :guest_heap => correction.fix.spare() is not none and correction.writer == :guest
  }
}

// How many of a landmark's corrections have touched one plot, and the last few, newest first.
data Site { count: Int, latest: List<Correction> }

// A correction that was credited to a landmark, and the plot that it touched there.
pub data Mark { correction: Correction, plot: Plot }

// `at` is the average of the places that its `corrections` have touched. `marks` has every one of
// them, which only proofs need. `offer_word` has the rule for its `word`.
pub type Landmark {
  pub readonly kind: Kind,
  pub readonly word: Text,
  pub readonly at: Vec2,
  pub readonly corrections: Int = 0,
  pub readonly marks: ProofOnly<List<Mark>> = proof_only([]),
  sites: Map<Plot, Site> = Map(),
}
  claim @corrections == @marks.size
  claim every mark in @marks {
    @kind.is_made_by(mark.correction, mark.plot) and @sites.has(mark.plot)
  }
  claim every plot, site in @sites {
    site.count == made_at(plot, @marks).size and is_last_few(site.latest, made_at(plot, @marks))
  }
  claim every plot, site in @sites {
    site.latest.size > 0 and every correction in site.latest { @kind.is_made_by(correction, plot) }
  }

// The corrections that left their marks on one plot, oldest first.
pub spec fn made_at(plot: Plot, marks: [Mark]) -> [Correction] {
  marks.filter(mark => mark.plot == plot).map(mark => mark.correction)
}

// A landmark as the map has it. Choosing it leads to its `heart`.
pub data Place {
  key id: Size,
  kind: Kind,
  name: Text,
  origin: Text,
  corrections: Int,
  name_at: Vec2,
  heart: Plot,
}

// Whether the ground bears out its name. The numbers are README.md's, and not the code's.
pub spec fn Place.is_borne_out(self, soup: Bowl) -> Bool {
  pile = soup.piles[@heart]
  rise = pile.size - soup.served[@heart].size
  match @kind {
    :heap(letter) => rise > 0 and pile.last() == letter
    :guest_heap => rise > 0
    :pit(_) => rise <= -12
      or (rise <= -6 and not soup.is_dry(@heart) and shore.has_land_on_both_sides(soup, @heart))
    :whirlpool => true
  }
}

pub fn Landmark.new(kind: Kind, word: Str, at: Vec2) -> Landmark { Landmark { kind, word, at } }

// A landmark starts with the word of its first correction. While an older landmark has the same
// word, it tries that of each new correction, until its word is settled. So two may share one.
//
// The guest's island takes part like any other, though it's always called "Your". Its word is never
// seen, but is still kept from later places.
pub fn offer_word(edit landmarks: List<Landmark>, id: Size, word: Str) {
  if landmarks[id].is_word_settled() { return }
  is_taken = landmarks[..id].any(older => older.word == landmarks[id].word)
  if is_taken { landmarks[id].word = word }
}

// A word is settled once it could be seen on the map, which the island's never is.
fn Landmark.is_word_settled(self) -> Bool { @kind != :guest_heap and @has_earned_a_name() }

pub fn Landmark.add(edit self, correction: Correction, plot: Plot) {
  proved require @kind.is_made_by(correction, plot)
  claim @marks == old @marks + [Mark { correction, plot }] and @kind == old @kind

  edit site = @sites.get_or_insert(plot, Site { count: 0, latest: [] })
  site.count += 1
  site.latest.insert(0, correction)
  site.latest.truncate(most_words_listed)
  @corrections += 1
  @marks = proof_only(@marks + [Mark { correction, plot }])
  if @kind != :whirlpool { @at = @at.mix(grid.center(plot), 1 / F32(@corrections)) }
}

// The last few of its own corrections that touched a plot, newest first.
pub fn Landmark.latest_at(self, plot: Plot) -> List<Correction> {
  claim is_last_few(result, made_at(plot, @marks))

  site = @sites.get(plot) else return []
  site.latest
}

// This is none until it's large enough to earn its name, and again once nothing of it shows.
pub fn Landmark.on_map(self, id: Size, soup: Bowl) -> Place? {
  claim if result is some(place) {
    place.id == id
      and place.kind == @kind
      and place.name == @name(soup)
      and place.corrections == @marks.size
      and @latest_at(place.heart).size > 0
  }

  claim if result is some(place) { place.is_borne_out(soup) }

  // One that has earned its name, and still shows, is never left off.
  claim (result is not none)
    == ((@corrections >= least_for_a_name or @kind == :guest_heap)
      and any plot, _ in @sites { @shows_at(plot, soup) })

  if not @has_earned_a_name() { return none }
  heart = try @heart(soup)
  Place {
    id,
    kind: @kind,
    name: @name(soup),
    origin: @origin(),
    corrections: @corrections,
    name_at: @name_at(heart, soup),
    heart,
  }
}

// A name goes a little to the south, so as not to hide what it names.
fn Landmark.name_at(self, heart: Plot, soup: Bowl) -> Vec2 {
  south = vec2(0, 3.5)
  if @kind is not :pit(_) { return @at + south }

  // Digging follows a coast, so its average may be far from the hole. A pit's name goes by its
  // heart instead, and keeps off the open shallows.
  hole = grid.center(heart)
  [hole + south, hole - south].first_where(place => {
    plot = grid.plot_at(place)
    soup.is_dry(plot) or shore.is_deep(soup, plot)
  }) else hole
}

pub fn Landmark.name(self, soup: Bowl) -> Text {
  claim @is_named_for_its_word(result)

  "{if @kind == :guest_heap { "Your" } else { @word }} {title(@kind, @stature(soup))}"
}

pub spec fn Landmark.is_named_for_its_word(self, name: Str) -> Bool {
  if @kind == :guest_heap { name.starts_with("Your ") } else { name.starts_with("{@word} ") }
}

// The guest's island is on the map from its first letter.
pub fn Landmark.has_earned_a_name(self) -> Bool {
  @corrections >= least_for_a_name or @kind == :guest_heap
}

// How many corrections count toward its title. Letters that were scraped from a coast or a hill
// leave no hole, so at least half of a pit's have to be missing from deep water.
fn Landmark.stature(self, soup: Bowl) -> Int {
  if @kind is not :pit(_) { return @corrections }
  deeps = @sites.keys().filter(plot => shore.is_deep(soup, plot))
  min(@corrections, 2 * deeps.sum(plot => @depth_at(plot, soup)))
}

table title(kind: Kind, stature: Int) -> Str {
  :heap(_)    | 0..=49    => "Shoal"
  :heap(_)    | 50..=249  => "Knoll"
  :heap(_)    | 250..=599 => "Hills"
  :heap(_)    | _         => "Mountains"
  :pit(_)     | 0..=149   => "Cove"
  :pit(_)     | 150..=499 => "Bay"
  :pit(_)     | _         => "Fjord"
  :whirlpool  | 0..=49    => "Eddy"
  :whirlpool  | 50..=499  => "Whirlpool"
  :whirlpool  | _         => "Maelstrom"
  :guest_heap | 0..=4     => "Rock"
  :guest_heap | 5..=19    => "Skerries"
  :guest_heap | 20..=99   => "Island"
  :guest_heap | _         => "Kingdom"
}

fn Landmark.origin(self) -> Text {
  match @kind {
    :heap(letter) => "{@corrections.with_noun(capital(letter), "{capital(letter)}s")} stranded"
    :pit(letter) => "{@corrections.with_noun(capital(letter), "{capital(letter)}s")} dug out"
    :whirlpool => "{@corrections.with_noun("pair", "pairs")} turned round"
    :guest_heap => "{@corrections.with_noun("letter", "letters")} of yours"
  }
}

// The plot where it shows best, such as its summit, of those that its own corrections touched.
fn Landmark.heart(self, soup: Bowl) -> Plot? {
  showing = @sites.keys().filter(plot => @shows_at(plot, soup))
  if @kind is not :pit(_) { return showing.max_by(plot => soup.rise(plot)) }

  // For a pit, that's one that it dug deep, in a stretch of deep water, and near its middle.
  showing.min_by(
    plot => (
      @depth_at(plot, soup) < shore.least_deep,
      grid.neighbors(plot).count(near => shore.is_deep(soup, near)) < 2,
      grid.distance_squared(plot, grid.plot_at(@at)),
    )
  )
}

// How many letters a pit has taken from a plot, as far as they haven't been made good.
fn Landmark.depth_at(self, plot: Plot, soup: Bowl) -> Int {
  min(@sites.get(plot)?.count else 0, -soup.rise(plot))
}

// Mountains that have been quarried down to a shoal are no longer mountains.
fn Landmark.least_height(self) -> Int { min(@corrections / 100 - 1, 5) }

fn Landmark.shows_at(self, plot: Plot, soup: Bowl) -> Bool {
  match @kind {
    :heap(letter) => @is_central(plot)
      and soup.rise(plot) > 0
      and soup.piles[plot].last() == letter
      and soup.height(plot) >= @least_height()
    :guest_heap => @is_central(plot) and soup.rise(plot) > 0
    :pit(_) => shore.is_deep(soup, plot) or shore.is_inlet(soup, plot)
    :whirlpool => true
  }
}

fn Landmark.is_central(self, plot: Plot) -> Bool {
  offset = (grid.center(plot) - @at).abs()
  max(offset.x, offset.y) <= 4.5
}
