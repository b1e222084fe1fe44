// The page's words keep the total hidden until just one is lit.
import test_tabs { BrowserTab, css, wait }
import ./heaps { Heaps }
import ./pages {
  ChosenHeaps, advice_shown, drag, layout_of, ledger, open_barn, place, point_at, put_sizes,
}
import ./scene/lattice { Lattice }

// Everything that the page says, and each time that it changes.
fn note_words(edit said: List<Text>, tab: BrowserTab) {
  words = "{tab.title()}\n{tab.screen()}"
  if said.last() != words { said.push(words) }
}

fn watch(edit said: List<Text>, tab: BrowserTab, frames: Int) {
  for _ in 0..frames {
    wait(250ms)
    note_words(edit said, tab)
  }
}

// Packs the first basket in fours and sixes, by way of a jam and some stranded leftovers.
fn words_in_play(tab: BrowserTab) -> List<Text> {
  var said = List<Text>()
  for number in ["2", "1"] { tab.type("Puzzle", number) }
  tab.click("Packer of 4")
  note_words(edit said, tab)
  put_sizes(tab, [4, 6])
  drag(tab, [(0, 2), (10, 2)])
  watch(edit said, tab, 18)

  place(tab, "Unpacker", 7, 2)
  watch(edit said, tab, 18)
  drag(tab, [(3, 2), (3, 1), (7, 1), (7, 2)])
  watch(edit said, tab, 6)

  cells = Lattice(layout_of(tab).board, 70)
  for total in [29, 53, 30, 33] {
    point_at(tab, cells.position(F32(total)))
    watch(edit said, tab, 1)
  }

  tab.click("Lay the belts for me")
  watch(edit said, tab, 1)
  said
}

test "two heaps with the same clues get the same words, from start to finish"
    with test_tabs, Heaps = ChosenHeaps { title: "The first basket", totals: [29, 53] } {
  set_time_limit(20m)
  tab = open_barn()
  tab.click("Fast")
  first = words_in_play(tab)
  tab.click("Clear the floor")
  expect words_in_play(tab) == first
  for phrase in [
    "There are at most 70 eggs.",
    "Packing in 4s.",
    "These cartons need an unpacker first.",
    "Packer 6 needs the whole heap, and packer 4 left 1 egg over.",
    "come round every 12 eggs",
    "29 is lit",
    "53 is lit",
    "33 is out",
    "How many eggs?",
  ] {
    expect (phrase, first.any(words => words.contains(phrase))) == (phrase, true)
  }

  put_sizes(tab, [8, 9])
  wait(5s)
  expect tab.is_visible("One total is left lit. The heap has exactly 53 eggs!")
  expect ledger(tab) == ["0 loose", "45 boxed", "8 leftover"]
}

test "a total from the last puzzle's board isn't called lit" with test_tabs {
  set_time_limit(10m)
  tab = open_barn()
  point_at(tab, Lattice(layout_of(tab).board, 100_000).position(60_000))
  wait(500ms)
  expect advice_shown(tab).contains("is lit")

  // With no GPU, there's no next frame to put it right.
  tab.lose_gpu()
  tab.type("Puzzle", "1")
  expect advice_shown(tab).contains("There are at most 70 eggs.")
}
