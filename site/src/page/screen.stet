// The canvas, the part of the table that it shows, and the GPU that draws on it.
import browser
import gpu
import graphics
import extra/gestures { Motion }
import ../land/grid { Plot }
import ../meal { Meal }
import ../paint/painter { Painter }
import ./viewport { Viewport }

// Each GPU that the browser hands over has a number, since everything has to be made afresh on it.
type Gpu = awaited | missing | ready(number: Int)

pub var canvas: HTMLCanvasElement? = none
pub var sight = Viewport {}
var column: HTMLElement? = none
var device = Gpu.awaited

pub live lacks_gpu = @device == :missing

pub fn draw_on(canvas: HTMLCanvasElement) { @canvas = canvas }

// The two columns of papers are alike. In a narrow window they take no room beside the bowl.
pub fn keep_clear_of(papers: HTMLElement) { @column = papers }

pub fn look(motion: Motion) { @sight.follow(motion) }

pub fn center_on(plot: Plot, least_scale: F64 = 1) {
  @sight.center_on(grid.center(plot), least_scale: least_scale)
}

pub fn show_all() {
  @sight = Viewport { width: @sight.width, height: @sight.height, margin: @sight.margin }
}

pub fn measure(canvas: HTMLCanvasElement) {
  measured = Viewport {
    width: F64(max(canvas.client_width, 1)),
    height: F64(max(canvas.client_height, 1)),
    margin: F64(@column?.offset_width else 0),
    lens: @sight.lens,
  }

  if measured != @sight { @sight = measured }
}

// A browser may take its GPU away, as after a long sleep, and then have none for a while.
task find_gpu {
  var found = 0
  loop {
    if await gpu.start() {
      found += 1
      @device = :ready(found)
      await gpu.lost()
      @device = :awaited
    } else {
      @device = :missing
    }

    await sleep(2s)
  }
}

// A painter, and the GPU that it was made on. The loop over frames keeps one from frame to frame.
pub type Easel { painter: Painter, gpu_number: Int }

pub fn draw(
  edit easel: Easel?,
  canvas: HTMLCanvasElement,
  dinner: Meal,
  time: F32,
  shows_words: Bool,
) {
  :ready(gpu_number) = @device else return
  if easel?.gpu_number != gpu_number { easel = Easel { painter: Painter.new(), gpu_number } }
  graphics.resize_to_display(canvas)
  if edit easel is some(ready) {
    ready.painter.draw(canvas, dinner, @sight.camera(), time, shows_words: shows_words)
  }
}
