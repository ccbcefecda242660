// Where a spare letter is stranded. The eddies sort pasta by shape, and heap each letter on a peak
// of its own. When that's full they start another next to it, so a habit leaves a range.
import math { tau }
import random { Rng }
import shading { Vec2, direction, saturate, vec2 }
import ../spelling/alphabet { Letter }
import ./bowl { Bowl }
import ./grid { Plot }
import ./serving

const spur_count = 5

// `heading` is the angle that the range runs at, and `room` is how many more letters the peak
// takes.
data Peak { at: Vec2, heading: F32, room: Int }

pub type Ranges { reserved: List<Vec2>, growing: Map<Letter, Peak> = Map() }

pub fn Ranges.new(reserved: List<Vec2>) -> Ranges { Ranges { reserved } }

// A letter is dropped on one of the spurs that run out from its peak, which gives mountains ridges.
pub fn Ranges.landing(edit self, letter: Letter, soup: Bowl, edit rng: Rng) -> Plot {
  peak = @peak_for(letter, soup, edit rng)
  @growing[letter] = Peak { ..peak, room: peak.room - 1 }
  spur = direction(peak.heading + F32(rng.below(spur_count)) * tau / F32(spur_count))
  tumble(grid.plot_at(peak.at + spur * (F32(rng.float()).powi(2) * 6.5)), soup)
}

// The guest makes far fewer slips than the diner, so they all go to the same shoal.
pub fn guest_landing(soup: Bowl, edit rng: Rng) -> Plot {
  (across, down) = rng.normal32_pair()
  offset = vec2(across.clamp(-3, 3) * 1.3, down.clamp(-2, 2) * 0.7)
  tumble(grid.plot_at(serving.guest_shoal + offset), soup)
}

fn Ranges.peak_for(self, letter: Letter, soup: Bowl, edit rng: Rng) -> Peak {
  last = @growing.get(letter) else return @first_peak(soup, edit rng)
  if last.room > 0 { return last }

  // Now and then a range leaps a strait.
  stride: F32 = if rng.chance(0.2) { 11 } else { 5.5 }
  choices = List.filled_by(5, _ => {
    heading = last.heading + F32(rng.float()) * 2 - 1
    Peak { at: last.at + direction(heading) * stride, heading, room: rng.between(120, 520) }
  })

  next = @least_crowded(choices, soup)
  if @is_out_of_bounds(next.at) { @first_peak(soup, edit rng) } else { next }
}

fn Ranges.first_peak(self, soup: Bowl, edit rng: Rng) -> Peak {
  choices = List.filled_by(24, _ => {
    at = vec2(0, -6) + direction(F32(rng.float()) * tau) * vec2(38, 29) * F32(rng.float()).sqrt()
    Peak { at, heading: F32(rng.float()) * tau, room: 260 }
  })

  @least_crowded(choices, soup)
}

fn Ranges.least_crowded(self, choices: [Peak], soup: Bowl) -> Peak {
  choices.min_by(peak => @crowding(peak.at, soup)) else panic("there's always a choice")
}

fn Ranges.crowding(self, place: Vec2, soup: Bowl) -> F32 {
  var total: F32 = if @is_out_of_bounds(place) { 1000 } else { 0 }
  for _, peak in @growing { total += saturate(1 - (peak.at - place).length() / 22) * 12 }
  for k in 0..8 {
    total += F32(soup.height(grid.plot_at(place + direction(F32(k) * tau / 8) * 4))) / 8
  }

  total
}

fn Ranges.is_out_of_bounds(self, place: Vec2) -> Bool {
  place.length() > grid.radius - 9
    or place.y > serving.guest_waters - 7
    or @reserved.any(kept => (kept - place).length() < 11)
}

// A letter rolls downhill until it finds a slope that can hold it. Some plots hold a steeper one
// than others, so that hills don't come out as pyramids.
fn tumble(start: Plot, soup: Bowl) -> Plot {
  var plot = start
  loop {
    lowest = grid.neighbors(plot).filter(grid.is_in_bowl).min_by(other => soup.height(other))
      else return plot
    steepest = (2 + shading.random(plot) * 3).to_int_clamped()
    if soup.height(plot) - soup.height(lowest) < steepest { return plot }
    plot = lowest
  }
}
