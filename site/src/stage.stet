// The canvas, and the loop that ticks the game and draws it.
import browser
import gpu
import graphics
import shading { Vec2, vec2 }
import ./browse { Stride }
import ./counting { NameTag, Working }
import ./grid { Spot }
import ./scene/layout { Layout, spot_under }
import ./scene/scene { Marks, Scene }
import ./session
import ./state/clock
import ./state/cover
import ./state/crew
import ./state/current
import ./state/edits
import ./state/hand

const ticks_per_second = 2.4
const fast_ticks_per_second = 10.0

var screen: HTMLCanvasElement? = none
var has_gpu: Bool? = none
var pointer: Vec2? = none
var places = Layout(2)

// While one finger is drawing, any others are ignored.
var drawing_finger: Int? = none

// The totals on the board that the pointer is over, and that the keyboard has gone to.
var pointed: Int? = none
var browsed: Int? = none
pub live inspected = if cover.is_covered { none } else { @browsed else @pointed }

pub live cursor = if @pointer is some(point) { spot_under(point) } else { none }

// Nothing is hurried once the heap is counted, or the club would move on before its answer shows.
live pace = if clock.is_paused {
  0.0
} else if clock.is_fast and current.game.answer() is none {
  fast_ticks_per_second
} else {
  ticks_per_second
}

fn point_of(event: PointerEvent) -> Vec2 {
  size = vec2(F32(max(event.width, 1.0)), F32(max(event.height, 1.0)))
  Layout(size.x / size.y).point_at(vec2(F32(event.x), F32(event.y)) / size)
}

pub fn move_cursor(spot: Spot) { @pointer = layout.center_of(spot) }

pub fn browse_board(stride: Stride, is_back: Bool) {
  @browsed = browse.go(current.game.field, @inspected, stride, is_back)
}

pub fn leave_board() { @browsed = none }

// The sentence about a total takes the advice's place, so it gives way when there's news.
task show_new_advice {
  restart on current.puzzle_number, session.hint, cover.is_covered

  leave_board()
}

// The right button erases, whichever tool is chosen.
fn press(event: PointerEvent) {
  if is_stray(event) { return }
  leave_board()
  @drawing_finger = event.id
  @pointer = point_of(event)
  if @cursor is some(spot) { hand.press(spot, event.button == 2) }
}

fn follow(event: PointerEvent) {
  if is_stray(event) { return }
  leave_board()
  @pointer = point_of(event)
  hand.drag_to(@cursor)
}

fn lift(event: PointerEvent) {
  if is_stray(event) { return }
  @drawing_finger = none
  hand.release()
}

// A touch that the browser interrupts isn't a tap.
fn cancel(event: PointerEvent) {
  if is_stray(event) { return }
  @drawing_finger = none
  hand.end_stroke()
}

fn is_stray(event: PointerEvent) -> Bool { @drawing_finger is some(id) and id != event.id }

// A browser may take its GPU away, as after a long sleep, and then have none for a while.
task find_gpu {
  loop {
    @has_gpu = await gpu.start()
    if @has_gpu == true {
      await gpu.lost()
      @has_gpu = none
    }

    await sleep(2s)
  }
}

task play {
  run while @has_gpu == true and @screen is some(canvas)

  var picture = Scene(current.game), comebacks_shown = edits.comebacks
  var last_frame = await Window.next_frame(), phase = 0.0
  loop {
    now = await Window.next_frame()

    // A hidden tab gets no frames, so the gap is limited.
    seconds = min((now - last_frame) / 1000.0, 0.25)
    last_frame = now
    phase += seconds * @pace
    while phase >= 1.0 {
      session.tick()
      phase -= 1.0
    }

    graphics.resize_to_display(canvas)
    if comebacks_shown != edits.comebacks { picture.bring_back(current.game) }
    comebacks_shown = edits.comebacks
    picture.advance(current.game, crew.work_site, cover.is_covered, F32(seconds))
    @pointed = if @pointer is some(point) { picture.total_at(point, current.game) } else { none }
    marks = Marks { cursor: @cursor, total: @inspected, beacon: session.hint.spot }
    picture.draw(canvas, current.game, session.is_won, cover.attempt.steps > 0, F32(phase), marks)
    if @places != picture.places { @places = picture.places }
  }
}

pub view Stage() {
  <div class="stage">
    <canvas
      role="img"
      aria-label="A barn with a heap of eggs, a floor for belts and packers, and a board of possible totals."
      on.mount={@screen = element}
      on.pointerdown={press(event)}
      on.pointermove={follow(event)}
      on.pointerup={lift(event)}
      on.pointercancel={cancel(event)}
      on.pointerleave={@pointer = none}
      on.contextmenu={event.prevent_default()}
    ></canvas>
    if cover.is_covered { <NameTag key={current.heap_number}/> }
    <Working room={@places.share_of(@places.working)}/>
    if @has_gpu == false {
      <p class="alert">"This page needs a browser with WebGPU."</p>
    }
  </div>
}
