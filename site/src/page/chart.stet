// The bowl, with its place names over it. It can be dragged and zoomed like any map.
import browser
import extra/gestures { Motion }
import extra/zoomable/buttons { Buttons }
import ../land/grid
import ./labels
import ./session
import ./viewport

pub view Chart() {
  var pointers = gestures.Pointers.new()
  live names = labels.arrange(session.news.places, session.sight)

  fn zoom_by(scale: F64) {
    session.look(Motion { x: session.sight.width / 2, y: session.sight.height / 2, scale })
  }

  fn touch(event: PointerEvent) {
    plot = grid.plot_at(session.sight.place_at(event.x, event.y))
    if grid.is_in_bowl(plot) { session.pin(plot) } else { session.unpin() }
  }

  fn steer(event: KeyEvent) {
    motion = gestures.key(event, session.sight.width, session.sight.height) else return
    event.prevent_default()
    session.look(motion)
  }

  <div id="map" class="map">
    <canvas
      role="img"
      aria-label="A bowl of tomato soup, with islands of pasta letters. Use + and - to zoom, and the arrows to move."
      tabindex="0"
      on.mount={session.draw_on(element)}
      on.keydown={steer(event)}
      on.pointerdown={@pointers.press(event)}
      on.pointermove={if @pointers.move(event) is some(motion) { session.look(motion) }}
      on.pointerup={if @pointers.lift(event) { touch(event) }}
      on.pointercancel={@pointers.cancel(event)}
      on.wheel.prevent={session.look(gestures.wheel(event, always_zooms: true))}
    ></canvas>
    for label in @names {
      <span
        class="place"
        class.water={label.is_water}
        style.left="{label.x}px"
        style.top="{label.y}px"
      >
        {label.name}
      </span>
    }
    if session.pinned is some(plot) {
      (x, y) = session.sight.pixel_of(grid.center(plot))
      <span class="pin" style.left="{x}px" style.top="{y}px"></span>
    }
    <div class="zoom">
      <Buttons
        can_zoom_in={session.sight.lens.scale < viewport.closest}
        can_zoom_out={session.sight.lens.scale > 1}
        on.zoom={zoom_by(value)}
      />
    </div>
    if session.has_gpu == false { <p class="paper notice">"This page needs WebGPU."</p> }
  </div>
}
