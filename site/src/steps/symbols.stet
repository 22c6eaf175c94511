import text_search
import widgets/combobox
import ../conversion { symbols_among_words }
import ../rules/marks { Mark, Showing }
import ../rules/menu { Item }
import ../views/preview
import ../work

// These only save typing. None is used unless the owner picks it.
const usual_meanings: List<Text> = [
  "Vegetarian", "Vegan", "Gluten free", "Dairy free", "Contains nuts", "Spicy", "Very spicy",
  "House favorite", "May be served raw or undercooked",
]

pub view SymbolsStep() {
  if work.legend.is_empty() {
    <p class="empty sheet">
      "No symbols were found, so the page has no dietary marks. To add one, type * or V in a dish's Symbols field."
    </p>
  } else {
    <ul class="sheet symbols">
      for mark in work.legend key mark.symbol { <SymbolRow mark={mark}/> }
    </ul>
  }
}

view SymbolRow(mark: Mark) {
  live marked = work.items.filter(item => item.symbols.has(mark.symbol))
  live named = work.items.filter(item => mentions(item.name, mark))
  live described = work.items.filter(item => mentions(item.description, mark))
  live suggestions = usual_meanings.filter(
    meaning => meaning != mark.meaning and text_search.contains(meaning, mark.meaning)
  )

  <li
    class.unexplained={mark.needs_explaining()}
    on.focusin={if @marked.first() is some(item) { preview.follow(item.spot) }}
  >
    <span class="sign">{mark.symbol}</span>
    <label>
      <span class="field-label">"Means"</span>
      <combobox.Combobox
        aria-label="Meaning of {mark.symbol}"
        placeholder="What does it mean?"
        text={mark.meaning}
        options={@suggestions}
        no_options=""
        on.input={work.explain(Mark { ..mark, meaning: value })}
        on.pick={work.explain(Mark { ..mark, meaning: value })}
      >
        view row(meaning) { {meaning} }
      </combobox.Combobox>
    </label>
    <label>
      <span class="field-label">"Shown as"</span>
      <select
        aria-label="How {mark.symbol} is shown"
        value={mark.showing}
        on.change={work.explain(Mark { ..mark, showing: value })}
      >
        for showing in Showing.all { <option value={showing.name}>{showing.title}</option> }
      </select>
    </label>
    <p class="uses">{uses(@marked, @named, @described)}</p>
  </li>
}

fn mentions(text: Str, mark: Mark) -> Bool {
  symbols_among_words(text, work.outline.notation).has(mark.symbol)
}

fn uses(marked: [Item], named: [Item], described: [Item]) -> Text {
  var text = if marked.is_empty() { "It marks no dish." } else { "On {names(marked)}." }
  for (field, items) in [("name", named), ("description", described)] {
    if not items.is_empty() {
      text.add(" It's also in the {field} of {names(items)}, where it stays as typed.")
    }
  }

  text
}

fn names(items: [Item]) -> Text { items.map(item => item.name).join(", ") }
