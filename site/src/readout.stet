// The game's figures, in words.
import ./field { Field }
import ./scene/colors { carton_css }
import ./stock { Tally }

pub view Evidence(totals: Field) {
  <div class="row evidence">
    <strong class="lit">"{totals.lit.size.with_commas()} lit"</strong>
    for index, clue in totals.clues key index {
      <span class="clue" style.color={carton_css(clue.size)}>
        "{clue.size}s leave {clue.left_over}"
      </span>
    }
  </div>
}

// The counts would give the total away, so only their rough shares are shown until it's known.
pub view Ledger(tally: Tally, is_counted: Bool) {
  parts: List<(Literal, Int)> = [
    ("loose", tally.loose),
    ("boxed", tally.boxed),
    ("leftover", tally.left_over),
  ]
  total = tally.loose + tally.boxed + tally.left_over

  <div class="ledger">
    <div class="shares">
      for (name, count) in parts key name {
        <span class={name} style.flex-grow="{(count * 60).ceil_div(total)}"></span>
      }
    </div>
    <div class="legend">
      for (name, count) in parts key name {
        <span class={name}>
          if is_counted { "{count.with_commas()} {name}" } else { "{name}" }
        </span>
      }
    </div>
  </div>
}
