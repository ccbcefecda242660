// The dance of a correction. A word rises, an eddy forms at its fault, letters travel to and from
// the plots that the correction names, and the mended word sinks. All of it follows from the word's
// age, so nothing here is kept from frame to frame.
import math { pi, tau }
import shading { Vec2, direction, mix, saturate, smoothstep, srgb, vec2 }
import ../diner/pen
import ../land/bowl { Correction }
import ../land/grid { Plot }
import ../meal { Floater, Meal, seconds_afloat }
import ../spelling/alphabet { Letter }
import ./foam { Eddy, Wake }
import ./glyphs { shape_of }
import ./land
import ./pasta { Piece }
import ./sea

// These are ages, in seconds.
pub const sets_off: F32 = 1.7
pub const arrives: F32 = 4.5

const fresh_dough = srgb(0xffe6a2)
const wake_steps = 12

// `pieces` are the letters that stay in their words, and `travelers` are those that don't.
pub data Cast {
  pieces: List<Piece> = [],
  travelers: List<Piece> = [],
  eddies: List<Eddy> = [],
  wakes: List<Wake> = [],
}

// A word at one moment. Its `progress` runs from 0 to 1 as its letters travel.
data Stage { word: read Floater, age: F32, progress: F32 }

pub fn cast(dinner: Meal) -> Cast {
  var all = Cast {}
  for word in dinner.afloat {
    age = F32(dinner.seconds - word.risen_at)
    now = Stage { word, age, progress: saturate((age - sets_off) / (arrives - sets_off)) }
    if word.outcome is :corrected(correction) {
      all.add_correction(now, correction, dinner.country.whirlpool)
    } else {
      for index, letter in word.letters { all.pieces.push(now.piece(letter, now.slot(index))) }
    }
  }

  all
}

fn Stage.slot(self, index: Int) -> Vec2 { @word.spot.slot(index, @word.letters.size) }

// A letter that bobs in its word. Small words that need nothing done lie lower in the soup, so that
// the eye goes to the others.
fn Stage.piece(self, letter: Letter, at: Vec2) -> Piece {
  size = @word.spot.size
  lag = (at.x - @slot(0).x) / (size * F32(@word.letters.size)) * 0.25
  surfaced = smoothstep(0, 0.6, @age - lag)
    * smoothstep(F32(seconds_afloat), F32(seconds_afloat) - 0.8, @age)
  prominence = if @word.outcome is :corrected(_) {
    1
  } else {
    mix(0.3, 1, smoothstep(1.2, 2.3, size))
  }

  swell = @age * 1.7 + at.x / size * 0.9 + @word.spot.center.y
  Piece {
    shape: shape_of(letter),
    at: at + vec2(0, swell.sin() * 0.09 * size),
    size: size * mix(0.75, 1, surfaced),
    angle: pen.slope_at(at) + (swell * 1.3).cos() * 0.13,
    color: sea.tomato.mix(fresh_dough, surfaced * surfaced * prominence),
    opacity: surfaced * mix(0.45, 1, prominence),
  }
}

fn Cast.add_correction(edit self, now: Stage, correction: Correction, whirlpool: Vec2) {
  (fix, at) = (correction.fix, correction.fix.mend.at())
  mended_size = fix.mended().size
  leaving = match fix.mend {
    :insert(_, _) => 0
    :swap(_) => 2
    else => 1
  }

  // The letters that stay close ranks, or make room.
  for index, letter in fix.written {
    if at <= index < at + leaving { continue }
    new_index = if index < at { index } else { index + mended_size - fix.written.size }
    new_slot = now.word.spot.slot(new_index, mended_size)
    @pieces.push(
      now.piece(letter, now.slot(index).mix(new_slot, smoothstep(0.15, 0.6, now.progress)))
    )
  }

  if correction.stranded_at is some(plot) { @add_stranding(now, at, plot) }
  if correction.quarried_at is some(plot) and fix.missing() is some(letter) {
    @add_quarrying(now, letter, plot, now.word.spot.slot(at, mended_size))
  }

  if fix.mend is :swap(_) {
    @add_whirling(now, at, at + 1, whirlpool)
    @add_whirling(now, at + 1, at, whirlpool)
  }
}

fn Cast.add_stranding(edit self, now: Stage, index: Int, plot: Plot) {
  (from, to) = (now.slot(index), grid.center(plot))
  @add_eddy(from, now.word.spot.size * 1.2, now.age - sets_off - 0.2)
  @add_eddy(to, 1.2, now.age - arrives)
  if now.age >= arrives { return }

  afloat = now.piece(now.word.letters[index], from)
  @add_wake(now, progress => drift(from, to, progress))
  @travelers.push(Piece {
    ..afloat,
    at: drift(afloat.at, to, now.progress),
    size: mix(afloat.size, land.piece_size, now.progress.powi(3)),
    angle: afloat.angle + smoothstep(0, 0.6, now.progress) * tau,
    color: afloat.color.mix(land.tint_of(afloat.shape, to), smoothstep(0, 0.4, now.progress)),
  })
}

fn Cast.add_quarrying(edit self, now: Stage, letter: Letter, plot: Plot, to: Vec2) {
  from = grid.center(plot)
  @add_eddy(from, 1.4, now.age - sets_off)
  @add_eddy(to, now.word.spot.size * 1.2, now.age - arrives + 0.4)
  if now.age < sets_off { return }

  afloat = now.piece(letter, to)
  @add_wake(now, progress => drift(from, to, progress))
  @travelers.push(Piece {
    ..afloat,
    at: drift(from, afloat.at, now.progress),
    size: mix(land.piece_size, afloat.size, smoothstep(0, 0.4, now.progress)),
    angle: afloat.angle + smoothstep(0, 0.6, now.progress) * tau,
  })
}

// Two letters that are the wrong way round both go to the whirlpool, chase each other around it,
// and come back to each other's places.
fn Cast.add_whirling(edit self, now: Stage, index: Int, new_index: Int, whirlpool: Vec2) {
  (from, to) = (now.slot(index), now.slot(new_index))
  phase = F32(index) * pi
  @add_wake(now, progress => whirl(from, to, whirlpool, phase, progress))
  @travelers.push(
    now.piece(now.word.letters[index], whirl(from, to, whirlpool, phase, now.progress))
  )
}

// An eddy is strongest when `time` is 0, and lasts for a second on either side.
fn Cast.add_eddy(edit self, at: Vec2, radius: F32, time: F32) {
  if time.abs() < 1 {
    @eddies.push(Eddy { at, radius, strength: smoothstep(1, 0.2, time.abs()) })
  }
}

// A thread of cream that trails behind a letter, along its path.
fn Cast.add_wake(edit self, now: Stage, path: fn(F32) -> Vec2) {
  if not (0 < now.progress < 1) { return }
  boldness = (0.35 + now.word.spot.size / 4) * smoothstep(1, 0.85, now.progress)
  var ahead = path(now.progress)
  for step in 1..=wake_steps {
    lag = F32(step) / F32(wake_steps)
    behind = path(saturate(now.progress - lag * 0.16))
    @wakes.push(Wake { from: behind, to: ahead, strength: boldness * (1.05 - lag) })
    ahead = behind
  }
}

// Every current bends to the same side, so that they seem to be parts of one slow stir.
fn drift(from: Vec2, to: Vec2, progress: F32) -> Vec2 {
  along = smoothstep(0, 1, progress)
  from.mix(to, along) + (to - from).perpendicular() * ((along * pi).sin() * 0.22)
}

fn whirl(from: Vec2, to: Vec2, whirlpool: Vec2, phase: F32, progress: F32) -> Vec2 {
  caught = smoothstep(0.5, 0.12, (progress - 0.5).abs())
  home = from.mix(to, progress)
  swerve = (whirlpool - home).perpendicular() * ((caught * pi).sin() * (progress - 0.5) * 0.5)
  home.mix(whirlpool + direction(phase + progress * 4 * tau) * 2.4, caught) + swerve
}
