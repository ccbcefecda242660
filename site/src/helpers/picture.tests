// Looks at the picture that the GPU draws, in the plain window.
import shading { Vec2, vec2 }
import test_tabs { BrowserTab, TestColor, css, wait }
import ./steps { frames_a_second, plain_window }

// Drawing in software is slow, so only the last frame is drawn.
pub fn skip(tab: BrowserTab, time: Duration) {
  frame = 1s / frames_a_second
  tab.set_gpu_drawing(false)
  wait(time - frame)
  tab.set_gpu_drawing(true)
  wait(frame)
}

pub fn pixel_of(place: Vec2) -> (F64, F64) {
  (width, height) = plain_window
  (F64(width) / 2 + F64(place.x) * 5, F64(height) / 2 + F64(place.y) * 5)
}

pub fn color_at(tab: BrowserTab, place: Vec2) -> TestColor {
  (x, y) = pixel_of(place)
  tab.color_at(css("canvas"), x, y)
}

// Letters and leaves are full of holes and shadows, so this looks at nine pixels across one plot.
pub fn shows_near(tab: BrowserTab, place: Vec2, is_wanted: fn(TestColor) -> Bool) -> Bool {
  for k in 0..9 {
    if is_wanted(color_at(tab, place + (vec2(F32(k % 3), F32(k / 3)) - 1) * 0.4)) { return true }
  }

  false
}

pub fn is_soup(color: TestColor) -> Bool { color.r > 130 and color.g < color.r / 2 }

pub fn is_pasta(color: TestColor) -> Bool {
  color.r > 130 and color.r >= color.g > color.r * 2 / 3 and color.b < color.g
}

pub fn is_parsley(color: TestColor) -> Bool { color.g > color.r + 10 and color.g > color.b + 20 }

pub fn is_deep(color: TestColor) -> Bool { 40 < color.r < 135 and color.g < color.r / 2 }

pub fn is_china(color: TestColor) -> Bool { color.r > 200 and color.b > 190 }

pub fn is_blue(color: TestColor) -> Bool { color.b > color.r + 15 }
