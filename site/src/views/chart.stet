// The bowl, with its place names over it. It can be dragged and zoomed like any map.
import browser
import shading { Vec2, vec2 }
import extra/gestures { Motion }
import extra/zoomable/buttons { Buttons }
import ../land/grid
import ../page/labels
import ../page/pin
import ../page/screen
import ../page/session
import ../page/viewport

table heading_of(key: Str) -> Vec2? {
  "ArrowLeft"  => vec2(-1, 0)
  "ArrowRight" => vec2(1, 0)
  "ArrowUp"    => vec2(0, -1)
  "ArrowDown"  => vec2(0, 1)
  else         => none
}

pub view Chart() {
  var pointers = gestures.Pointers.new()
  live names = labels.arrange(session.news.places, screen.sight)

  fn zoom_by(scale: F64) {
    screen.look(Motion { x: screen.sight.width / 2, y: screen.sight.height / 2, scale })
  }

  fn touch(x: F64, y: F64) {
    plot = grid.plot_at(screen.sight.place_at(x, y))
    if grid.is_in_bowl(plot) { pin.put_at(plot) } else { pin.remove() }
  }

  fn steer(event: KeyEvent) {
    (width, height) = (screen.sight.width, screen.sight.height)
    if event.key == "Enter" {
      touch(width / 2, height / 2)
    } else if event.shift and heading_of(event.key) is some(step) and pin.plot is some(plot) {
      pin.move_to(grid.plot_at(grid.center(plot) + step))
    } else {
      screen.look(gestures.key(event, width, height) else return)
    }

    event.prevent_default()
  }

  <div id="map" class="map">
    <canvas
      role="img"
      aria-label="A bowl of tomato soup, with islands of pasta letters."
      aria-describedby="keys"
      tabindex="0"
      class.unready={session.percent_restored is not none}
      on.mount={screen.draw_on(element)}
      on.keydown={steer(event)}
      on.pointerdown={@pointers.press(event)}
      on.pointermove={if @pointers.move(event) is some(motion) { screen.look(motion) }}
      on.pointerup={if @pointers.lift(event) { touch(event.x, event.y) }}
      on.pointercancel={@pointers.cancel(event)}
      on.wheel.prevent={screen.look(gestures.wheel(event, always_zooms: true))}
    ></canvas>
    for label in @names {
      <span
        class="place"
        class.water={label.is_water}
        style.left="{label.x}px"
        style.top="{label.y}px"
      >
        {label.name}
      </span>
    }
    if pin.plot is some(plot) {
      (x, y) = screen.sight.pixel_of(grid.center(plot))
      <span class="pin" style.left="{x}px" style.top="{y}px"></span>
    }
    <div class="zoom">
      <Buttons
        can_zoom_in={screen.sight.lens.scale < viewport.closest}
        can_zoom_out={screen.sight.lens.scale > 1}
        on.zoom={zoom_by(value)}
      />
    </div>
    if session.percent_restored is some(percent) {
      <p class="paper notice restoring">"Bringing your meal back… {percent}%"</p>
    } else if screen.lacks_gpu {
      <p class="paper notice">"This page needs WebGPU."</p>
    }
  </div>
  <p id="keys" class="paper keys">
    "+ and - zoom, and the arrows move. Enter puts in a pin, and Shift with an arrow moves it."
  </p>
}
