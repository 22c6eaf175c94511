import fields
import icons { Icon }
import extra/data_table
import ../output/changes_file { changes_file }
import ../output/layout { Theme }
import ../output/money { Currency, Money }
import ../reading/outline { title_spot }
import ../rules/menu { Section }
import ../steps { Step }
import ../views/field { FieldInput }
import ../work

pub view DownloadStep() {
  <StraySymbols/>
  <PricesByHand/>
  if not work.slips.is_empty() { <Slips/> }
  <Unfinished/>
  <section class="sheet">
    <h3>"The menu page"</h3>
    <Look/>
    <div class="row">
      <button class="primary" on.click={download_page()}>
        <Icon name={icons.download}/>"Download the menu page"
      </button>
      <p class="muted" role="status">
        "It has {dish_count().with_noun("dish", "dishes")}, in one file that needs nothing else."
      </p>
    </div>
  </section>
  if work.can_keep or work.draft.kept is not none { <TypedMenu/> }
  <PriceChanges/>
}

view TypedMenu() {
  <section class="sheet">
    <h3 id="typed-menu" tabindex="-1">"Your typed menu"</h3>
    if work.can_keep {
      <div class="row">
        <button
          on.click={
            work.keep()

            // Any prices that are left for her to change are listed at the top.
            Window.focus(if work.by_hand.is_empty() { "typed-menu" } else { "step-title" })
          }
        >
          <Icon name={icons.pencil_line}/>"Keep the new prices"
        </button>
        <p class="muted">"Writes them into your text, so that your next raise starts from them."</p>
      </div>
    }
    if work.draft.kept is not none {
      <div class="row">
        <button on.click={Files.download(Files.from_bytes("menu.txt", "text/plain", work.text))}>
          <Icon name={icons.download}/>"Download my typed menu"
        </button>
        <p class="muted">"Your text as it stands, for the document that you print from."</p>
      </div>
    }
    if work.draft.unkept is not none {
      <div class="row">
        <button
          on.click={
            work.undo_keep()
            Window.focus("typed-menu")
          }
        >
          <Icon name={icons.undo_2}/>"Undo keeping"
        </button>
        <p class="muted">"The new prices are kept. You can undo that until your next change."</p>
      </div>
    }
  </section>
}

pub view PriceChanges() {
  <section class="sheet">
    <h3>"The price changes"</h3>
    if work.listed_changes.is_empty() {
      <p class="muted">
        if work.is_listing_kept {
          "The raise that you last kept changed no price on the page."
        } else {
          "No prices were raised, so there's nothing to list."
        }
      </p>
    } else {
      if work.is_listing_kept { <p>"This is the list from the raise that you last kept."</p> }
      <div class="row">
        <button on.click={download_changes()}>
          <Icon name={icons.download}/>"Download the price changes"
        </button>
        <p class="muted">"A spreadsheet, for updating the till."</p>
      </div>
      <ChangesTable/>
    }
  </section>
}

fn dish_count() -> Int { work.card.courses.sum(course => course.plates.size) }

fn download_page() {
  Files.download(Files.from_bytes("menu.html", "text/html", work.page()))
}

fn download_changes() {
  sheet = changes_file(work.listed_changes, work.money.currency)
  Files.download(Files.from_bytes("price-changes.csv", "text/csv", sheet))
}

pub view StraySymbols() {
  for i, notice in work.notices key i {
    <Notice text={notice.text()} on.dismiss={work.dismiss(notice)}/>
  }
}

view PricesByHand() {
  for price in work.by_hand key price.spot {
    <Notice text={price.text(work.money)} on.dismiss={work.dismiss_by_hand(price.spot)}/>
  }
}

// A pasted document can take every price back at once, so they share one notice.
view Slips() {
  <div class="reminder slips">
    <p>"These are back at their old prices:"</p>
    if work.slips.size > 1 {
      <Dismiss label="Dismiss all" on.dismiss={work.dismiss_slips(copy work.slips)}>
        "Dismiss all"
      </Dismiss>
    }
    <ul>
      for i, slip in work.slips key i {
        (was, now) = (work.money.amount(slip.was), work.money.amount(slip.now))
        text = "{slip.label.text()} is {was} again, not {now}."
        <li>
          <span>{text}</span>
          <Dismiss label="Dismiss: {text}" on.dismiss={work.dismiss_slips([slip])}>
            "Dismiss"
          </Dismiss>
        </li>
      }
    </ul>
  </div>
}

view Notice(text: Str, on.dismiss) {
  <div class="reminder">
    <p>{text}</p>
    <Dismiss label="Dismiss: {text}" on.dismiss={on.dismiss()}>"Dismiss"</Dismiss>
  </div>
}

view Dismiss(label: Str, children: view(), on.dismiss) {
  <button
    class="small"
    aria-label={label}
    on.click={
      on.dismiss()
      Window.focus("step-title")
    }
  >
    children()
  </button>
}

// What the owner should know before she publishes the page.
view Unfinished() {
  live waiting = work.off_page.waiting_extras.map(extra => extra.name())
  live extras = work.held_extras.map(extra => extra.name())

  if steps.to_review(:sections) > 0 {
    <Reminder step={:sections}>
      if not work.with_unused_price.is_empty() {
        "No dish uses the price of {titles(work.with_unused_price)}, so it isn't shown. "
      }
      if not work.with_unused_sizes.is_empty() {
        "No dish comes in the sizes of {titles(work.with_unused_sizes)}, so they aren't shown."
      }
    </Reminder>
  }
  if not work.held.is_empty() {
    <Reminder step={:sizes}>
      "Held dishes are left off the page: {work.held.map(held => held.name()).join(", ")}."
      if not @waiting.is_empty() {
        " So are the extras that go with them: {@waiting.join(", ")}."
      }
      if not work.off_page.sections.is_empty() {
        " So are these sections, and any notes under them: {titles(work.off_page.sections)}."
      }
    </Reminder>
  }
  if not work.held_extras.is_empty() {
    <Reminder step={:extras}>
      "The page leaves off {work.held_extras.size.with_noun("held extra", "held extras")}: {@extras.join(", ")}."
    </Reminder>
  }
  if not work.unexplained.is_empty() {
    <Reminder step={:symbols}>
      "Diners won't be told what these symbols mean: {work.unexplained.map(mark => mark.symbol).join(" ")}"
    </Reminder>
  }
}

fn titles(sections: [Section]) -> Text { sections.map(section => section.title()).join(", ") }

view Reminder(step: Step, children: view()) {
  <div class="reminder">
    <p>children()</p>
    <button class="small" on.click={steps.turn_to(step)}>
      "Review {step.label.lower_ascii()}"
    </button>
  </div>
}

view Look() {
  <div class="look">
    <FieldInput spot={title_spot} field={:name} label="Name at the top" hint="Menu"/>
    <label>
      <span class="field-label">"Write prices as"</span>
      <select value={work.money.currency} on.change={work.set_currency(value)}>
        for currency in Currency.all { <option value={currency.name}>{currency.label}</option> }
      </select>
    </label>
  </div>
  <div class="themes" role="group" aria-label="Look of the page">
    for theme in Theme.all {
      <button
        class="plain swatch menu theme-{theme.name}"
        aria-label={theme.label}
        aria-pressed={work.draft.theme == theme}
        on.click={work.set_theme(theme)}
      >
        <strong>{theme.label}</strong>
        <span class="menu-line">"Soup"<span class="menu-price">"9"</span></span>
      </button>
    }
  </div>
}

data Row { id: Text, item: Text, section: Text, before: Text, after: Text, increase: Text }
Row is fields.Fields

const columns: List<data_table.Column> = [
  data_table.column("item", "Item", sortable: false, cell_class: "wrap"),
  data_table.column("section", "Section", sortable: false),
  data_table.column("before", "Old", sortable: false, numeric: true),
  data_table.column("after", "New", sortable: false, numeric: true),
  data_table.column("increase", "Increase", sortable: false, numeric: true),
]

view ChangesTable() {
  live money = Money { currency: work.money.currency }
  live rows = List.filled_by(work.listed_changes.size, at => {
    change = work.listed_changes[at]
    Row {
      id: "{at}",
      item: if change.size == "" { change.item } else { "{change.item} ({change.size})" },
      section: change.section,
      before: @money.amount(change.was),
      after: @money.amount(change.now),
      increase: "+{@money.amount(change.now - change.was)}",
    }
  })

  live table = data_table.table(@rows, row => row.id, columns, is_paged: false)

  <data_table.Table class="changes" table={@table} label="Price changes"/>
}
