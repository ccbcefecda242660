// Draws a meal. It holds only what's on the GPU, so it can be made again if that's lost.
import browser
import graphics { Frame, Grid }
import shading { Camera2d, Rgb, Vec2 }
import ../land/grid
import ../meal { Meal }
import ./land
import ./relief { Patch, Relief }
import ./scene { Scene }
import ./sea
import ./table

pub type Painter { patches: Grid<Patch> }

pub fn Painter.new() -> Painter {
  Painter { patches: Grid.filled(grid.side, grid.side, Patch {}) }
}

// Sends the lie of the land to the GPU. That needn't be done for every frame.
pub fn Painter.survey(edit self, dinner: Meal) { @patches.cells = relief.survey(dinner.country) }

pub fn Painter.draw(self, canvas: HTMLCanvasElement, camera: Camera2d, time: F32) {
  var frame = Frame.new(canvas)
  scene = Scene { camera, pixel: camera.size.y / F32(frame.height), time }
  terrain = Relief.draw(edit frame, @patches)
  frame.render_to_screen(shading.black, (edit pass) => {
    pass.camera = camera
    pass.fill(pixel => backdrop(pixel.position_2d(), terrain, scene))
  })
}

fn backdrop(place: Vec2, terrain: Relief, scene: Scene) -> Rgb {
  in_soup = scene.inside(place.length() - grid.radius)
  var color = shading.black
  if in_soup < 1 { color = table.color_at(place, scene) }
  if in_soup == 0 { return color }

  ground = terrain.at(place)
  soup =
    sea.color_at(place, ground, scene).mix(land.color_of(ground), scene.inside(-ground.height / 3))
  color.mix(soup, in_soup)
}
