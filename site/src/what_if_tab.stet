// Trying out results for the unknowns before anyone spends a week on them. Nothing here is saved.
import ../../share/figures { Figures }
import ../../share/unknowns { Unknown }
import ../../share/verdict { verdict }
import ../../share/what_if { Guesses, guess_for }
import ./totals_chart { TotalsChart }
import ./wording

pub view WhatIfTab(figures: Figures) {
  var guesses: Guesses = Map()
  live ranked = unknowns.ranked(figures)
  live supposed = what_if.totals(figures, @guesses)
  live guess_count = @ranked.count(unknown => guess_for(unknown, @guesses) is not none)

  if @ranked.is_empty() {
    <p class="empty">"There are no unknowns that could change the winner."</p>
    return
  }
  <div class="what-if">
    <div class="card stack outcome">
      <div class="row">
        <span class="badge" class.warning={@guess_count > 0}>
          if @guess_count == 0 {
            "As things stand"
          } else {
            "Supposing {@guess_count.with_noun("result", "results")}"
          }
        </span>
        <button class="ghost small end" disabled={@guess_count == 0} on.click={@guesses.clear()}>
          "Start over"
        </button>
      </div>
      <h2 class="verdict" role="status">{verdict(figures, @supposed)}</h2>
      <TotalsChart figures={figures} supposed={@supposed}/>
    </div>
    <div>
      <p class="muted">
        "Suppose that some unknowns turn out a certain way. Only you see this, and nothing is saved."
      </p>
      <ul class="list">
        for unknown in @ranked {
          <GuessRow
            title={wording.cell(figures, unknown.cell)}
            unknown={unknown}
            guess={guess_for(unknown, @guesses)}
            on.guess={@guesses[unknown.cell] = value}
            on.forget={@guesses.swap_remove(unknown.cell)}
          />
        }
      </ul>
    </div>
  </div>
}

// Pressing the mark that's chosen takes the guess back.
view GuessRow(title: Text, unknown: Unknown, guess: Int?, on.guess: Int, on.forget) {
  <li>
    <div>
      {title}<small>"{unknown.weighted_width().with_noun("point", "points")} at stake"</small>
    </div>
    <span class="segmented" role="group" aria-label={title}>
      for mark in unknown.low..=unknown.high {
        <button
          class="small"
          aria-label="Suppose {title} is {mark}"
          aria-pressed={mark == guess}
          on.click={if mark == guess { on.forget() } else { on.guess(mark) }}
        >
          {mark}
        </button>
      }
    </span>
  </li>
}
