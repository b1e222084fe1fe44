// Draws a game, from the back of the barn to the front.
import browser
import gpu
import graphics { Frame, RenderPass, Texture }
import shading { Quad, Vec2, black, vec2 }
import ../game { Game }
import ../grid { Spot, hopper }
import ./barn
import ./belts
import ./board
import ./cargo
import ./cloth
import ./digits
import ./fanfare
import ./flock
import ./hen { Hen }
import ./lamps { Lamps, long_ago }
import ./lattice { Lattice }
import ./layout { Layout, center_of }
import ./machines
import ./piles
import ./pointing
import ./shapes { Shape }
import ./sketch { Sketch }

// The square and the total that a person is pointing at, and the square that the advice is about.
pub data Marks { cursor: Spot?, total: Int?, beacon: Spot? }

// Nothing here affects the game, so a new scene can take over if the GPU is lost. `lifted_for` is
// the seconds since the board was last covered, and `back_for` those since Undo brought one back.
pub type Scene {
  numerals: Texture,
  lamps: Lamps,
  president: Hen,
  pub readonly places: Layout,
  pixel_size: F32 = 0.01,
  time: F32 = 0,
  is_covered: Bool = false,
  lifted_for: F32 = long_ago,
  back_for: F32 = long_ago,
}

pub fn Scene.new(game: Game) -> Scene {
  Scene {
    numerals: digits.draw_atlas(),
    lamps: Lamps(game.field),
    president: flock.president(center_of(hopper)),
    places: Layout(2),
  }
}

// The clues that Undo brings back are no news, so they show at once.
pub fn Scene.bring_back(edit self, game: Game) {
  @lamps = Lamps.settled(game.field)
  @back_for = 0
}

// `work_site` is the square where the club is laying a belt.
pub fn Scene.advance(edit self, game: Game, work_site: Spot?, is_covered: Bool, seconds: F32) {
  @time += seconds
  @is_covered = is_covered
  @lifted_for = if is_covered { 0 } else { @lifted_for + seconds }
  @back_for += seconds
  @lamps.follow(game.field, seconds)

  // With no work to do, the president waits by the wall until the nest is free.
  is_nest_free = game.stock.stations[hopper].load.loose == 0
  roost = if is_nest_free {
    @places.heap + vec2(0, 0.2)
  } else {
    vec2(@places.heap.x - 1.5, @places.wall_foot + 0.9)
  }

  flock.fly(edit @president, work_site.map(center_of) else roost, seconds, @time)
}

pub fn Scene.total_at(self, point: Vec2, game: Game) -> Int? {
  Lattice(@places.board, game.field.limit).total_at(point, game.field)
}

// `phase` goes from 0 to 1 while the latest tick's moves are played out.
pub fn Scene.draw(
  edit self,
  canvas: HTMLCanvasElement,
  game: Game,
  is_won: Bool,
  has_working: Bool,
  phase: F32,
  marks: Marks,
) {
  frame = Frame.new(canvas)
  @places = Layout(F32(frame.width) / F32(frame.height), has_working: has_working)
  @pixel_size = @places.camera.size.y / F32(frame.height)
  cells = Lattice(@places.board, game.field.limit)
  @lamps.shine(cells, @time, @pixel_size)

  frame.render_to_screen(black, (edit pass) => {
    pass.camera = @places.camera
    pass.fill(pixel => barn.backdrop(pixel.position_2d(), @places, @pixel_size))
    @draw_board(edit pass, game, cells)
    @layer(edit pass, (edit sketch) => @add_background(edit sketch, game, is_won))
    @draw_floor(edit pass, game, phase)
    @layer(edit pass, (edit sketch) => {
      if marks.cursor is some(spot) { pointing.add_cursor(edit sketch, spot) }
      if marks.beacon is some(spot) { pointing.add_beacon(edit sketch, spot, @time) }
      @add_foreground(edit sketch, game, is_won)
      if marks.total is some(total) { pointing.add_lens(edit sketch, game.field, cells, total) }
    })
  })
}

fn Scene.draw_board(self, edit pass: RenderPass, game: Game, cells: Lattice) {
  // Nothing is drawn under the cloth, so nothing can show round its edges.
  if not @is_covered {
    if not cells.is_numbered { @lamps.draw(edit pass) }
    @layer(
      edit pass,
      (edit sketch) => board.add_writing(edit sketch, game.field, cells, @lamps.age),
    )
  }

  sheet = cloth.over(@places.board, @lifted_for) else return
  pass.draw_quads(
    gpu.Buffer.of([sheet]),
    :alpha,
    hung => hung.quad(),
    (pixel, hung) => hung.color_at(pixel.position_2d(), @time, @pixel_size),
  )
}

// A celebration begins with the last clue, or when the cloth lifts or the board comes back.
fn Scene.won_for(self) -> F32 { min(@lamps.age, min(@lifted_for, @back_for)) }

fn Scene.draw_floor(self, edit pass: RenderPass, game: Game, phase: F32) {
  @layer(edit pass, (edit sketch) => machines.add_fixtures(edit sketch, game.floor))

  pass.draw_quads(
    gpu.Buffer.of(belts.pieces(game.floor)),
    :alpha,
    belt => Quad.square(belt.track.center, 0.5),
    (pixel, belt) => belt.color_at(pixel.position_2d(), phase, @pixel_size),
  )
  @layer(edit pass, (edit sketch) => {
    cargo.add_cargo(edit sketch, game, phase)
    machines.add_machines(edit sketch, game, phase)
    piles.add_stacks(edit sketch, game)
  })

  heap = piles.heap(game, @places.heap, phase)
  for pile in piles.loose_piles(game) + [heap] { @paint(edit pass, pile.shapes()) }
  @layer(edit pass, (edit sketch) => cargo.add_pouring(edit sketch, game, heap, @time))
}

fn Scene.add_background(self, edit sketch: Sketch, game: Game, is_won: Bool) {
  delight = flock.delight_at(game.field, is_won, if is_won { @won_for() } else { @lamps.age })
  fanfare.add_bunting(edit sketch, @places, @time)
  piles.add_nest(edit sketch, @places.heap, game.field.limit)
  for member in flock.onlookers(@places, @time, delight) { member.add_to(edit sketch) }
}

fn Scene.add_foreground(self, edit sketch: Sketch, game: Game, is_won: Bool) {
  fanfare.add_rosettes(edit sketch, game, @places, @lamps.age)
  @president.add_to(edit sketch)
  if is_won { fanfare.add_confetti(edit sketch, @places, @won_for()) }
}

fn Scene.layer(self, edit pass: RenderPass, add_shapes: fn(edit Sketch)) {
  var sketch = Sketch()
  add_shapes(edit sketch)
  @paint(edit pass, gpu.Buffer.of(sketch.shapes))
}

fn Scene.paint(self, edit pass: RenderPass, items: gpu.Buffer<Shape>) {
  pass.draw_quads(
    items,
    :alpha,
    shape => shape.quad(@pixel_size),
    (pixel, shape) => shape.color_at(pixel.position_2d(), @pixel_size, @numerals),
  )
}
