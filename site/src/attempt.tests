// Drawn play on the page, against a plain model of the cloth, the replies and the awards.
import json
import random { Rng }
import test_tabs { BrowserTab, css, wait }
import ./field { Total }
import ./heaps { Heaps }
import ./pages { ChosenHeaps, advice_shown, open_barn, place, ticked }
import ./plan
import ./puzzles { puzzles }

// None of these is a figure that the page has any other cause to show.
const heap_totals: List<Total> = List.filled_by(60, index => Total(37 + index * 7 % 30))

// What has happened to one heap. `clues` are read from the page, as sizes and remainders.
data Diary {
  heap: Int,
  clues: List<(Int, Int)> = [],
  namings: Int = 0,
  had_help: Bool = false,
  is_lifted: Bool = false,
  lines: Int = 0,
  has_reply: Bool = false,
}

fn Diary.lit(self) -> List<Int> {
  List.filled_by(70, index => index + 1).filter(n => @clues.all(((size, left)) => n % size == left))
}

fn Diary.is_solved(self) -> Bool { @lit().size == 1 and @clues[0].0.gcd(@clues[1].0) == 1 }

// `awards` lists each one that was earned.
data Model {
  tab: BrowserTab,
  diary: Diary,
  heaps_drawn: Int = 1,
  is_switch_on: Bool = false,
  second_size: Int = 9,
  award: Text = "",
  awards: List<Text> = [],
}

fn Model.is_covered(self) -> Bool { @is_switch_on and not @diary.is_lifted }

fn Model.new_heap(edit self) {
  @diary = Diary { heap: heap_totals[@heaps_drawn] }
  @heaps_drawn += 1
}

fn Model.send(edit self, total: Int) {
  @tab.type("Name the count", "{total}")
  @tab.click("Send")
  @diary.is_lifted = @diary.lit() == [total]
  @diary.has_reply = not @diary.is_lifted
  if total > 70 { return }
  @diary.namings += 1
  if @diary.is_lifted and @diary.is_solved() and @diary.namings == 1 and not @diary.had_help {
    @award = "★"
  }
}

fn Model.flip_switch(edit self, from_other_tab: Bool) {
  @is_switch_on = not @is_switch_on
  if from_other_tab {
    @tab.store(:local, "covered", "{@is_switch_on}")
  } else {
    @tab.click("Cover the board")
  }
}

// Catches up with the page's clues, and compares everything else.
fn Model.compare(edit self) {
  clues = @tab.texts(css(".clue")).map(text => {
    size = text.cut('s').0.to_int() else panic("a clue has no size")
    (size, @diary.heap % size)
  })

  if clues != @diary.clues { @diary.has_reply = false }
  if clues.size < @diary.clues.size { @diary.lines = 0 }
  @diary.clues = clues
  if not @is_covered() and not clues.is_empty() { @diary.had_help = true }
  if not @is_covered() and @diary.is_solved() and @award == "" { @award = "✓" }

  expect @tab.is_visible("Name the count") == @is_covered()
  expect @tab.count(css(".step")) == @diary.lines
  expect @tab.is_disabled("Show a step") == (@diary.lines == clues.size)
  expect (@tab.texts(css(".reply")).join("") != "") == @diary.has_reply
  expect ticked(@tab) == if @award == "" { [] } else { ["1. The first basket {@award}"] }
  expect advice_shown(@tab).contains("{@diary.heap}")
    == (not @is_covered() and @diary.lit().size == 1)
}

fn Model.meddle(edit self, edit rng: Rng) {
  match rng.below(14) {
    0 | 1 => @flip_switch(rng.chance(0.5))
    2 => @tab.click("Pour again")
    3 if @diary.lines < @diary.clues.size => {
      @tab.click("Show a step")
      @diary.lines += 1
      @diary.had_help = true
    }
    4 | 5 if @is_covered() => @send([@diary.heap, 1 + rng.below(70), 71][rng.below(3)])
    6 => {
      @second_size = if @second_size == 9 { 12 } else { 9 }
      place(@tab, "Packer of {@second_size}", 8, 2)
    }
    else => wait(2s)
  }

  @compare()
}

test "whatever is tried on a heap, the cloth, the reply, the lines and the award follow the rules"
    with test_tabs, Heaps = ChosenHeaps { title: "The first basket", totals: heap_totals } {
  set_time_limit(30m)
  var rng = random.new(each(1, 2))
  tab = open_barn()
  tab.store(:local, "floor/1", json.encode(plan.built_floor(puzzles[0].plan, [8, 9])))
  tab.type("Puzzle", "1")
  tab.click("Fast")
  var model = Model { tab, diary: Diary { heap: heap_totals[0] } }
  for _ in 0..16 {
    if not model.is_switch_on and rng.chance(0.8) { model.flip_switch(false) }
    for _ in 0..rng.below(7) { model.meddle(edit rng) }
    wait(6s)
    model.compare()
    if model.is_covered() { model.send(model.diary.heap) }
    model.compare()

    // Coming back to the puzzle draws a heap too.
    if rng.chance(0.7) {
      tab.click("Another heap")
    } else {
      for number in ["2", "1"] { tab.type("Puzzle", number) }
    }

    model.new_heap()
    model.compare()

    // An award is for good, so it's wiped to let the next heap's be seen.
    model.awards.push(replace(edit model.award, ""))
    for key in ["solved", "starred"] { tab.store(:local, key, none) }
  }

  expect ["", "✓", "★"].all(award => model.awards.has(award))
}
