// The controls for how much prices go up, and how they're rounded.
import ../rules/raise { Amount, Ending, Increase, Percent }
import ../work

const usual_endings: List<Ending> = [0, 25, 49, 50, 75, 95, 99]

pub view RaiseSettings() {
  live raise = work.draft.raise

  <section class="sheet settings" aria-label="How to raise prices">
    <IncreaseChoice increase={@raise.increase}/>
    <label>
      <span class="field-label">"Then round"</span>
      <select
        value={@raise.rounding}
        disabled={@raise.endings.is_empty()}
        on.change={work.set_rounding(value)}
      >
        <option value="up">"Up to the next ending"</option>
        <option value="nearest">"To the nearest ending"</option>
      </select>
    </label>
    <EndingChoice endings={@raise.endings}/>
  </section>
}

view IncreaseChoice(increase: Increase) {
  <div class="increase">
    <label>
      <span class="field-label">"Raise by"</span>
      match increase {
        :percent(percent) => <PercentInput saved={percent}/>
        :amount(amount) => <AmountInput saved={amount}/>
      }
    </label>
    <div class="segmented" role="group" aria-label="Kind of raise">
      <button
        aria-pressed={increase is :percent(_)}
        on.click={if increase is :amount(_) { work.set_increase(:percent(5)) }}
      >
        "Percent"
      </button>
      <button
        aria-pressed={increase is :amount(_)}
        on.click={if increase is :percent(_) { work.set_increase(:amount(0.5)) }}
      >
        "Amount"
      </button>
    </div>
  </div>
}

// These two fields are tied to vars of their own, which go back to their earlier values while the
// text is invalid. Otherwise, typing 500 would leave a raise of 50 percent behind.
view PercentInput(saved: Percent) {
  var percent = saved

  task follow_other_tabs {
    restart on saved

    @percent = saved
  }

  <input
    inputmode="decimal"
    value={edit @percent}
    on.input={work.set_increase(:percent(@percent))}
  />
}

view AmountInput(saved: Amount) {
  var amount = saved

  task follow_other_tabs {
    restart on saved

    @amount = saved
  }

  <input inputmode="decimal" value={edit @amount} on.input={work.set_increase(:amount(@amount))}/>
}

view EndingChoice(endings: [Ending]) {
  var other = ""

  live offered = (usual_endings + endings.filter(ending => not usual_endings.has(ending))).sorted()
  live typed = read_ending(@other)

  fn add_other() {
    work.set_ending(@typed else return, true)
    @other = ""
  }

  <div class="endings" role="group" aria-labelledby="endings-label">
    <span class="field-label" id="endings-label">"Your favorite endings"</span>
    for ending in @offered {
      <button
        class="ending"
        aria-pressed={endings.has(ending)}
        on.click={work.set_ending(ending, not endings.has(ending))}
      >
        ".{ending.zero_pad(2)}"
      </button>
    }
    <form on.submit={add_other()}>
      <input
        aria-label="Another ending"
        inputmode="decimal"
        placeholder="Other"
        value={edit @other}
      />
      <button class="ghost" disabled={@typed is none}>"Add"</button>
    </form>
  </div>
}

// Reads "88" or ".88". One digit isn't enough, since "9" might be .09 or .90.
fn read_ending(text: Str) -> Ending? {
  digits = text.trim().trim_prefix(".").trim_prefix(",")
  if digits.size != 2 { return none }
  Ending.of(try digits.parse_digits(10))
}
