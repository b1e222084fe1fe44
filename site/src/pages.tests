// Helpers for the tests that open the page.
import shading { Vec2, vec2 }
import test_tabs { BoundingBox, BrowserTab, TestColor, becomes_true, css, open_blank_tab, wait }
import ./club { club_puzzle }
import ./field { Total }
import ./grid
import ./heaps { Heaps }
import ./plan
import ./puzzles { Puzzle, puzzles }
import ./scene/colors
import ./scene/fanfare
import ./scene/layout { Layout, floor_size }
import ./scene/sketch { Sketch }

// Gives these totals in turn to the puzzle with this title. Any other gets its largest heap.
pub data ChosenHeaps { title: Text, totals: List<Total> }

pub ChosenHeaps is Heaps {
  fn draw(edit self, puzzle: Puzzle) -> Total {
    if puzzle.title == @title { @totals.remove(0) } else { puzzle.limit }
  }
}

// The GPU is drawn in software, so frames are few, and are only drawn when a test looks.
pub fn open_barn(has_touch_screen: Bool = false) -> BrowserTab {
  tab = open_blank_tab()
  if has_touch_screen { tab.add_touch_screen() }
  tab.add_gpu()
  tab.resize(1100, 760)
  tab.set_frame_rate(4)
  tab.visit("/")
  tab.set_gpu_drawing(false)
  tab
}

pub fn draw_frame(tab: BrowserTab) {
  tab.set_gpu_drawing(true)
  wait(250ms)
  tab.set_gpu_drawing(false)
}

// The canvas has a whole number of pixels, and half of one can change how many rows the board has.
pub fn layout_of(tab: BrowserTab) -> Layout {
  bounds = tab.bounding_box(css("canvas"))
  Layout(F32(bounds.width.round() / bounds.height.round()))
}

// The pixel of the canvas that shows a point of the scene.
pub fn pixel_of(tab: BrowserTab, point: Vec2) -> (F64, F64) {
  bounds = tab.bounding_box(css("canvas"))
  camera = layout_of(tab).camera
  uv = (point - camera.top_left) / camera.size
  (F64(uv.x) * bounds.width, F64(uv.y) * bounds.height)
}

pub fn color_at(tab: BrowserTab, point: Vec2) -> TestColor {
  (x, y) = pixel_of(tab, point)
  tab.color_at(css("canvas"), x, y)
}

// How many of twenty points along a line have a color that passes a test.
pub fn count_along(tab: BrowserTab, from: Vec2, to: Vec2, matches: fn(TestColor) -> Bool) -> Int {
  var count = 0
  for step in 0..20 {
    if matches(color_at(tab, from.mix(to, F32(step) / 19))) { count += 1 }
  }

  count
}

pub const blue_of_fours = 0x5aa9f0

// Even in shade, a shell is paler than the planks and warmer than the paving.
pub fn is_eggshell(color: TestColor) -> Bool {
  color.r > 130 and color.r > color.g + 6 and color.g > color.b > 70 and color.r < color.g + 70
}

pub fn is_gold(color: TestColor) -> Bool {
  color.r > 190 and color.g > 140 and color.b < color.g - 60
}

// Whether a pixel has the hue of a color in the scene, in light or in moderate shade.
pub fn is_painted(color: TestColor, code: Int) -> Bool {
  (red, green, blue) = (code >> 16, (code >> 8) & 255, code & 255)
  (seen, wanted) = (color.r + color.g + color.b, red + green + blue)
  seen * 10 > wanted * 7
    and [(color.r, red), (color.g, green), (color.b, blue)].all(
      ((a, b)) => (a * wanted / seen - b).abs() < 12
    )
}

// Waits three seconds, and looks for the yellow-green scraps where they'd be at this age.
pub fn confetti_falls(tab: BrowserTab, age: F32) -> Bool {
  wait(3s)
  draw_frame(tab)
  var confetti = Sketch()
  fanfare.add_confetti(edit confetti, layout_of(tab), age)
  scraps = confetti.shapes.filter(scrap => scrap.color == colors.carton_color(3))
  scraps.count(scrap => is_painted(color_at(tab, scrap.at), 0xc9cc52)) * 2 > scraps.size
}

pub fn point_at(tab: BrowserTab, point: Vec2) {
  (x, y) = pixel_of(tab, point)
  tab.point_at(css("canvas"), x, y)
}

pub type Pointer = mouse | finger

// Presses on the first point and goes through the rest, without letting go.
fn press_along(tab: BrowserTab, points: [Vec2], pointer: Pointer) {
  for index, point in points {
    (x, y) = pixel_of(tab, point)
    match pointer {
      :mouse => {
        tab.point_at(css("canvas"), x, y)
        if index == 0 { tab.pointer_down() }
      }
      :finger if index == 0 => tab.finger_down(css("canvas"), x, y)
      :finger => tab.finger_move(css("canvas"), x, y)
    }
  }
}

// A drag through points of the scene, which may be off the floor.
pub fn trace_path(tab: BrowserTab, points: [Vec2], pointer: Pointer) {
  press_along(tab, points, pointer)
  if pointer == :finger { tab.finger_up() } else { tab.pointer_up() }
}

// A column and a row, counted from 0 at the top left.
pub type Square = (Int, Int)

fn middle_of(square: Square) -> Vec2 { vec2(F32(square.0), F32(square.1)) + 0.5 }

// Moves the mouse, whether or not its button is down.
pub fn move_to(tab: BrowserTab, square: Square) { point_at(tab, middle_of(square)) }

// Begins a drag, and leaves the pointer down.
pub fn hold(tab: BrowserTab, squares: [Square], pointer: Pointer = :mouse) {
  press_along(tab, squares.map(middle_of), pointer)
}

// One square alone is a tap.
pub fn drag(tab: BrowserTab, squares: [Square]) { trace_path(tab, squares.map(middle_of), :mouse) }

// A real tap lasts a while, and the pointer may stir before it's lifted.
pub fn slow_tap(tab: BrowserTab, square: Square, length: Duration, stirs: Bool) {
  hold(tab, [square])
  wait(length)
  if stirs { point_at(tab, middle_of(square) + 0.1) }
  tab.pointer_up()
}

// A phone does this when a call comes in, or when it takes the touch for a palm.
pub fn canceled_touch(tab: BrowserTab, squares: [Square]) {
  hold(tab, squares, pointer: :finger)
  tab.cancel_touch()
}

pub fn place(tab: BrowserTab, tool: Str, column: Int, row: Int) {
  tab.click(tool)
  drag(tab, [(column, row)])
}

// The old riddle always has 301 eggs.
pub fn open_riddle() -> BrowserTab {
  tab = open_barn()
  tab.type("Puzzle", "3. The old riddle")
  tab
}

// This packs the riddle's eggs in fours and then in `second`s, with no chute.
pub fn start_riddle(second: Int) -> BrowserTab {
  tab = open_riddle()
  put_sizes(tab, [4, second])
  place(tab, "Unpacker", 4, 0)
  drag(tab, [(0, 2), (1, 2), (1, 0), (4, 0), (4, 4), (5, 4)])
  tab
}

pub fn draw_riddle_chute(tab: BrowserTab) { drag(tab, [(2, 0), (2, 1), (4, 1)]) }

pub fn fast_forward(tab: BrowserTab) {
  tab.click("Fast")
  wait(12s)
  tab.click("Fast")
}

// A puzzle's bays, in the order of the hen's line.
pub fn bays_of(puzzle: Puzzle) -> List<Square> {
  plan.built_floor(puzzle.plan, puzzle.sizes)
    .packers_from(grid.hopper)
    .map(packer => (grid.column_of(packer.spot), grid.row_of(packer.spot)))
}

pub const riddle_bays = bays_of(puzzles[2])

expect riddle_bays == [(2, 0), (4, 3), (8, 0), (10, 3)]

// Puts sizes on the open puzzle's first bays. On club night, which those are depends on the round.
pub fn put_sizes(tab: BrowserTab, sizes: [Int], round: Int = 0) {
  number = tab.value("Puzzle").to_int() else panic("no puzzle is open")
  bays = bays_of(if number == 0 { club_puzzle(round) } else { puzzles[number - 1] })
  for index, size in sizes { place(tab, "Packer of {size}", bays[index].0, bays[index].1) }
}

// Puts sizes on the bays, and has the hen lay the line.
pub fn use_sizes(tab: BrowserTab, sizes: [Int]) {
  put_sizes(tab, sizes)
  tab.click("Lay the belts for me")
}

// The number lit, and then each clue.
pub fn evidence_words() -> Text { css(".lit, .clue") }

pub fn evidence(tab: BrowserTab) -> List<Text> { tab.texts(evidence_words()) }

pub fn evidence_at_rest(tab: BrowserTab) -> List<Text> {
  fast_forward(tab)
  evidence(tab)
}

pub fn advice_words() -> Text { css("p[role=status]") }

pub fn advice_shown(tab: BrowserTab) -> Text {
  [words] = tab.texts(advice_words()) else panic("there isn't just one piece of advice")
  words
}

pub fn ledger(tab: BrowserTab) -> List<Text> { tab.texts(css(".legend span")) }

pub fn is_hen_working(tab: BrowserTab) -> Bool { advice_shown(tab).starts_with("How many eggs?") }

pub fn let_hen_finish(tab: BrowserTab) {
  tab.click("Fast")
  expect becomes_true(20s, () => not is_hen_working(tab))
  tab.click("Fast")
}

// These are the evidence, the advice and the ledger once the riddle is solved with 4, 7, 3 and 5.
pub const solved_clues: List<Text> = [
  "1 lit", "4s leave 1", "7s leave 0", "3s leave 1", "5s leave 1",
]

pub const solved_advice = "One total is left lit. The heap has exactly 301 eggs!"
pub const solved_ledger: List<Text> = ["0 loose", "300 boxed", "1 leftover"]

pub fn solved_riddle() -> BrowserTab {
  tab = open_riddle()
  use_sizes(tab, [4, 7, 3, 5])
  expect evidence_at_rest(tab) == solved_clues
  tab
}

pub fn ticked(tab: BrowserTab) -> List<Text> {
  tab.texts(css("option")).filter(title => title.ends_with("✓") or title.ends_with("★"))
}

pub fn open_covered(number: Int, has_touch_screen: Bool = false) -> BrowserTab {
  tab = open_barn(has_touch_screen: has_touch_screen)
  tab.type("Puzzle", "{number}")
  tab.click("Cover the board")
  tab
}

pub fn send(tab: BrowserTab, text: Str) {
  tab.type("Name the count", text)
  tab.press_in("Name the count", "enter")
}

pub fn reply(tab: BrowserTab) -> Text { tab.texts(css(".reply")).join("") }

pub fn show_steps(tab: BrowserTab, count: Int) {
  for _ in 0..count { tab.click("Show a step") }
}

pub fn steps(tab: BrowserTab) -> List<Text> { tab.texts(css(".step")) }

pub fn encloses(outer: BoundingBox, inner: BoundingBox) -> Bool {
  outer.x <= inner.x
    and outer.y <= inner.y
    and inner.x + inner.width <= outer.x + outer.width
    and inner.y + inner.height <= outer.y + outer.height
}

pub fn floor_box(tab: BrowserTab) -> BoundingBox {
  canvas = tab.bounding_box(css("canvas"))
  ((left, top), (right, bottom)) = (pixel_of(tab, vec2(0, 0)), pixel_of(tab, floor_size))
  BoundingBox { x: canvas.x + left, y: canvas.y + top, width: right - left, height: bottom - top }
}
