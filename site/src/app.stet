// The page: it serves a meal, moves it on with each frame, and has it drawn.
import browser
import gpu
import graphics
import shading { Camera2d, vec2 }
import ./meal { Meal }
import ./paint/painter { Painter }

var screen: HTMLCanvasElement? = none
var has_gpu: Bool? = none

// A browser may take its GPU away, as after a long sleep, and then have none for a while.
task find_gpu {
  loop {
    @has_gpu = await gpu.start()
    if @has_gpu == true {
      await gpu.lost()
      @has_gpu = none
    }

    await sleep(2s)
  }
}

task play {
  run while @has_gpu == true and @screen is some(canvas)

  var dinner = Meal.new(143), artist = Painter.new()

  var last_frame = await Window.next_frame()
  loop {
    now = await Window.next_frame()

    // A hidden tab gets no frames, so the gap is limited.
    dinner.advance(min((now - last_frame) / 1000, 0.25))
    last_frame = now
    graphics.resize_to_display(canvas)
    size = vec2(F32(canvas.width) / F32(max(canvas.height, 1)), 1) * 116
    artist.draw(canvas, dinner, Camera2d { top_left: size / -2, size }, F32(dinner.seconds))
  }
}

view Page() {
  <main>
    <canvas role="img" aria-label="A bowl of alphabet soup" on.mount={@screen = element}></canvas>
    if @has_gpu == false { <p>"This page needs WebGPU."</p> }
  </main>
}
