// Draws a meal. It holds only what's on the GPU, so it can be made again if that's lost.
import browser
import gpu
import graphics { Frame, Grid, RenderPass }
import shading { Camera2d, Rgb, Vec2 }
import ../land/grid
import ../meal { Meal }
import ./glyphs { Glyphs }
import ./land
import ./parsley
import ./pasta { Piece }
import ./relief { Relief }
import ./scene { Scene }
import ./sea
import ./steam
import ./survey { Patch }
import ./table
import ./whirlpool { Whirlpool }
import ./words { Cast }

pub type Painter { patches: Grid<Patch>, shapes: Glyphs, lettering: gpu.Buffer<Piece> }

pub fn Painter.new() -> Painter {
  Painter {
    patches: Grid.filled(grid.side, grid.side, Patch {}),
    shapes: Glyphs.new(),
    lettering: gpu.Buffer.of(table.lettering()),
  }
}

pub fn Painter.draw(
  edit self,
  canvas: HTMLCanvasElement,
  dinner: Meal,
  camera: Camera2d,
  time: F32,
  shows_words: Bool = true,
) {
  @patches.cells = gpu.Buffer.of(survey.patches(dinner))
  var frame = Frame.new(canvas)
  scene = Scene { camera, pixel: camera.size.y / F32(frame.height), time }
  terrain = Relief.draw(edit frame, @patches)
  vortex = Whirlpool.of(dinner.country)
  var cast = words.cast(dinner)
  if not shows_words { (cast.pieces, cast.eddies) = ([], []) }

  frame.render_to_screen(shading.black, (edit pass) => {
    pass.camera = camera
    pass.fill(pixel => backdrop(pixel.position_2d(), terrain, vortex, scene))
    pass.draw_quads(
      @lettering,
      :alpha,
      letter => letter.quad(),
      (pixel, letter) => letter.glaze_at(pixel.uv, @shapes, scene),
    )
    @draw_land(edit pass, terrain, scene)
    @draw_parsley(edit pass, terrain, scene)
    @draw_words(edit pass, cast, scene)
    pass.fill_with_alpha(:alpha, pixel => steam.color_at(pixel.position_2d(), time))
  })
}

fn Painter.draw_land(self, edit pass: RenderPass, terrain: Relief, scene: Scene) {
  for layer in reverse 0..3 {
    depth = F32(layer)
    pass.draw_quads(
      @patches.cells,
      :premultiplied,
      patch => land.piece_of(patch, depth, terrain).quad(),
      (pixel, patch) => land.piece_of(patch, depth, terrain).color_at(pixel.uv, @shapes, scene),
    )
  }

  pass.fill_with_alpha(
    :multiply,
    pixel => land.ink_at(pixel.position_2d(), terrain, scene).opaque(),
  )
}

fn Painter.draw_parsley(self, edit pass: RenderPass, terrain: Relief, scene: Scene) {
  pass.draw_quads(
    @patches.cells,
    :premultiplied,
    patch => parsley.sprig_on(patch, terrain).quad(),
    (pixel, patch) => parsley.sprig_on(patch, terrain).color_at(pixel.uv, scene),
  )
}

fn Painter.draw_words(self, edit pass: RenderPass, cast: Cast, scene: Scene) {
  pass.draw_quads(
    gpu.Buffer.of(cast.wakes),
    :alpha,
    wake => wake.quad(),
    (pixel, wake) => wake.color_at(pixel.uv),
  )
  pass.draw_quads(
    gpu.Buffer.of(cast.eddies),
    :alpha,
    eddy => eddy.quad(),
    (pixel, eddy) => eddy.color_at(pixel.position_2d(), scene),
  )
  pass.draw_quads(
    gpu.Buffer.of(cast.pieces + cast.travelers),
    :premultiplied,
    piece => piece.quad(),
    (pixel, piece) => piece.color_at(pixel.uv, @shapes, scene),
  )
}

fn backdrop(place: Vec2, terrain: Relief, vortex: Whirlpool, scene: Scene) -> Rgb {
  in_soup = scene.inside(place.length() - grid.radius)
  var color = shading.black
  if in_soup < 1 { color = table.color_at(place, scene) }
  if in_soup == 0 { return color }

  ground = terrain.at(place)
  soup = sea.color_at(place, ground, vortex, scene)
    .mix(land.bedrock(ground), scene.inside(-ground.height / 3))
  color.mix(soup, in_soup)
}
