import text_search
import widgets/combobox
import ../conversion { symbols_among_words }
import ../rules/marks { Mark, Showing }
import ../views/preview
import ../work

// These only save typing. None is used unless the owner picks it.
const usual_meanings: List<Text> = [
  "Vegetarian", "Vegan", "Gluten free", "Dairy free", "Contains nuts", "Spicy", "Very spicy",
  "House favorite", "May be served raw or undercooked",
]

pub view SymbolsStep() {
  if work.legend.is_empty() {
    <p class="empty sheet">
      "No symbols were found, so the page has no dietary marks. To add one, type * or V in a dish's Symbols field."
    </p>
  } else {
    <ul class="sheet symbols">
      for mark in work.legend key mark.symbol { <SymbolRow mark={mark}/> }
    </ul>
  }
}

view SymbolRow(mark: Mark) {
  live marked = work.items.filter(item => item.symbols.has(mark.symbol))
  live mentioned =
    work.items.filter(item => symbols_among_words(item, work.outline.notation).has(mark.symbol))
  live suggestions = usual_meanings.filter(
    meaning => meaning != mark.meaning and text_search.contains(meaning, mark.meaning)
  )

  <li
    class.unexplained={mark.needs_explaining()}
    on.focusin={if @marked.first() is some(item) { preview.follow(item.spot) }}
  >
    <span class="sign">{mark.symbol}</span>
    <label>
      <span class="field-label">"Means"</span>
      <combobox.Combobox
        aria-label="Meaning of {mark.symbol}"
        placeholder="What does it mean?"
        text={mark.meaning}
        options={@suggestions}
        no_options=""
        on.input={work.explain(Mark { ..mark, meaning: value })}
        on.pick={work.explain(Mark { ..mark, meaning: value })}
      >
        view row(meaning) { {meaning} }
      </combobox.Combobox>
    </label>
    <label>
      <span class="field-label">"Shown as"</span>
      <select
        aria-label="How {mark.symbol} is shown"
        value={mark.showing}
        on.change={work.explain(Mark { ..mark, showing: value })}
      >
        for showing in Showing.all { <option value={showing.name}>{showing.title}</option> }
      </select>
    </label>
    <p class="uses">{uses(@marked.map(item => item.name), @mentioned.map(item => item.name))}</p>
  </li>
}

fn uses(marked: [Text], mentioned: [Text]) -> Text {
  marks = if marked.is_empty() { "It marks no dish." } else { "On {marked.join(", ")}." }
  if mentioned.is_empty() { return marks }
  "{marks} It's also in the description of {mentioned.join(", ")}, where it stays as typed."
}
