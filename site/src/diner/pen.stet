// Where words float up. The sea is the page: a pen sweeps across it line by line, and skips the
// land. The diner's page takes far longer than a word stays afloat, so none of his comes up under
// another. The guest's is quicker, so a word of theirs may have to wait for an old one to sink.
import shading { Vec2, smoothstep, vec2 }
import ../land/country { Country }
import ../land/grid
import ../land/serving { guest_waters }

// `size` is the width of each letter. `reach` is how far the word may spread from its center, even
// with a letter added.
pub data Spot { center: Vec2, size: F32, reach: Vec2 }

// The space between words, in letters. It leaves room for the soup to add one.
const word_gap: F32 = 1.4

// `hands` has the size of the letters on each page in turn, and `leading` is the height of a line,
// in letters. `credit` is the time that has passed and that the pen hasn't yet used.
pub type Pen {
  top_left: Vec2,
  area: Vec2,
  page_seconds: F32,
  hands: List<F32>,
  leading: F32,
  skips_land: Bool = true,
  page: Int = 0,
  line: Int = 0,
  across: F32 = 0,
  credit: F32 = 0,
}

// He starts in a large, careful hand, and it shrinks whenever he gets carried away.
pub fn Pen.for_diner() -> Pen {
  Pen {
    top_left: vec2(-grid.radius, -45),
    area: vec2(2 * grid.radius, 45 + guest_waters),
    page_seconds: 8,
    hands: [2.9, 2.9, 2.3, 1.8, 1.5, 1.3, 1.1, 1.05, 1.05, 1.05, 1.05, 1.05, 1.05, 1.2, 1.5, 2.1],
    leading: 2.3,
  }
}

// The guest has only two lines, so land mustn't be able to block them.
pub fn Pen.for_guest() -> Pen {
  Pen {
    top_left: vec2(-30, guest_waters),
    area: vec2(60, 7.5),
    page_seconds: 7,
    hands: [2.3],
    leading: 1.6,
    skips_land: false,
  }
}

// A pen that has nothing to write can't save up its time.
pub fn Pen.wait(edit self, seconds: F32) { @credit = min(@credit, 0) + seconds }

// Takes a turn without writing, or returns false if the last one isn't over.
pub fn Pen.rest(edit self, seconds: F32) -> Bool {
  if @credit <= 0 { return false }
  @credit -= seconds
  true
}

// Moves on to open water that has room for this many letters, or returns none if the pen can't get
// there yet, or if a word in `taken` is still there.
pub fn Pen.find_room(edit self, letters: Size, land: Country, taken: [Spot] = []) -> Spot? {
  while @credit > 0 {
    // A word that's too long for a line is written smaller.
    size = min(@hand(), @area.x * 0.6 / (F32(letters) + word_gap))
    width = (F32(letters) + word_gap) * size
    down = (F32(@line) + 0.5) * @area.y / F32(@line_count())
    reach = vec2(F32(letters) / 2 + 0.6, 0.7) * size
    spot = Spot { center: @top_left + vec2(@across + width / 2, down), size, reach }
    if @across + width > @area.x {
      @start_line()
    } else if not @skips_land or spot.has_room(letters, land) {
      if taken.any(other => spot.crowds(other)) { return none }
      @move(width)
      return spot
    } else {
      @move(1)
    }
  }

  none
}

fn Pen.hand(self) -> F32 { @hands[@page % @hands.size] }

fn Pen.line_count(self) -> Int { (@area.y / (@hand() * @leading)).to_int_clamped(1, 100) }

fn Pen.move(edit self, distance: F32) {
  @across += distance
  @credit -= @page_seconds * distance / (@area.x * F32(@line_count()))
}

fn Pen.start_line(edit self) {
  @move(@area.x - @across)
  (@across, @line) = (0, @line + 1)
  if @line == @line_count() { (@line, @page) = (0, @page + 1) }
}

// The middle of a letter, in a word that has `letters` of them.
pub fn Spot.slot(self, index: Int, letters: Size) -> Vec2 {
  ruled = @center + vec2((F32(index) - F32(letters - 1) / 2) * @size, 0)
  ruled + vec2(0, sag_at(ruled))
}

// The current bends the diner's lines. It bends neighbors alike, so they stay clear of each other.
fn sag_at(place: Vec2) -> F32 {
  (place.x * 0.11 + place.y * 0.07).sin() * 2.6 * smoothstep(guest_waters, 5, place.y)
}

pub fn slope_at(place: Vec2) -> F32 { sag_at(place + vec2(0.5, 0)) - sag_at(place - vec2(0.5, 0)) }

fn Spot.crowds(self, other: Spot) -> Bool {
  gap = (@center - other.center).abs() - @reach - other.reach
  gap.x < 0 and gap.y < 0
}

fn Spot.has_room(self, letters: Size, land: Country) -> Bool {
  for index in 0..=letters {
    for edge in [vec2(0, -0.6), vec2(0, 0.6)] {
      corner = @slot(index, letters + 1) + edge * @size
      if not land.is_open_water(corner) { return false }
    }
  }

  true
}
