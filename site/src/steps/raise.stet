import fields
import extra/data_table
import ../reading/tokens { tokens_of }
import ../rules/menu { Item, Price, Section, Spot }
import ../rules/new_price { Fault, judge_new }
import ../views/preview
import ../work
import ./raise_settings { RaiseSettings }

// The prices that were typed at one spot. A section's shared price has one row for all its dishes.
data Row {
  spot: Spot,
  name: Text,
  before: Text,
  after: Text,
  is_chosen: Bool,
  // What she typed over the new price, and why that isn't used if it isn't.
  typed: Text,
  problem: Text?,
}

Row is fields.Fields

const columns: List<data_table.Column> = [
  data_table.column("name", "Price to raise", sortable: false, cell_class: "wrap"),
  data_table.column("before", "Now", sortable: false, numeric: true, cell_class: "wrap"),
  data_table.column("after", "New", sortable: false, numeric: true, cell_class: "wrap"),
]

pub view RaiseStep() {
  live spots = work.menu.sections.flat_map(section => rows_for(section)).map(row => row.spot)

  <RaiseSettings/>
  <div class="row">
    <button on.click={work.choose(@spots, true)}>"Choose all"</button>
    <button class="ghost" on.click={work.choose(@spots, false)}>"Choose none"</button>
    <p class="end" role="status">
      "{work.changes.size.with_noun("price", "prices")} on the page will change."
    </p>
  </div>
  if @spots.is_empty() { <p class="empty sheet">"There are no prices to raise."</p> }
  for section in work.menu.sections key section.heading.spot {
    rows = rows_for(section)
    if not rows.is_empty() { <SectionPrices name={section.title()} rows={rows}/> }
  }
  if not work.changes.is_empty() { <PricesInWords/> }
}

view SectionPrices(name: Str, rows: List<Row>) {
  live table =
    data_table.table(rows, row => "{row.spot.line}-{row.spot.part}", columns, is_paged: false)

  <section class="sheet">
    <header><h3>{name}</h3><SectionChoice name={name} rows={rows}/></header>
    <data_table.Table class="prices" table={@table} label="Prices in {name}" cards={false}>
      view cell(row, field) { <Cell row={row} field={field}/> }
    </data_table.Table>
  </section>
}

view Cell(row: Row, field: Str) {
  match field {
    "name" => <label>
      <input
        type="checkbox"
        checked={row.is_chosen}
        on.change={
          work.choose([row.spot], checked)
          preview.follow(row.spot)
        }
      />
      {row.name}
    </label>
    "before" => <span class="before" class.muted={row.is_chosen}>{row.before}</span>
    else => if row.is_chosen { <NewPrice row={row}/> }
  }
}

view NewPrice(row: Row) {
  // A field that she has emptied stays so until she leaves it, so that she can go on typing.
  var is_editing = false

  live is_own = row.typed != "" and row.problem is none
  live note_id: HtmlName = "new-price-{row.spot.line}-{row.spot.part}"

  <input
    class="after"
    class.own={@is_own}
    aria-label="New price of {row.name}"
    aria-describedby={@note_id}
    aria-invalid={row.problem is not none}
    autocomplete="off"
    placeholder={row.after}
    value={if row.typed != "" or @is_editing { row.typed } else { row.after }}
    on.focus={preview.follow(row.spot)}
    on.input={
      @is_editing = true
      work.set_new_price(row.spot, value)
    }
    on.blur={@is_editing = false}
  />
  <small class="note" class.danger={row.problem is not none} id={@note_id} aria-live="polite">
    if row.problem is some(problem) { {problem} } else if @is_own { "Your own" }
  </small>
}

view SectionChoice(name: Str, rows: [Row]) {
  live has_all = rows.all(row => row.is_chosen)
  live words = if @has_all { "Choose none" } else { "Choose all" }

  <button
    class="link small"
    aria-label="{@words} in {name}"
    on.click={work.choose(rows.map(row => row.spot), not @has_all)}
  >
    {@words}
  </button>
}

// A price in the middle of a name or a sentence can't be raised, so the owner is told where those
// are.
view PricesInWords() {
  live priced = work.menu.wording().filter(
    text => tokens_of(text, work.outline.notation)
      .any(token => token.kind is :amount(_) and not token.is_bare_number())
  )

  if not @priced.is_empty() {
    <p class="alert warning">
      "Prices inside names and sentences aren't raised, so check these yourself: “{@priced.join("”, “")}”."
    </p>
  }
}

fn rows_for(section: Section) -> List<Row> {
  sharing = section.dishes.filter(dish => dish.item.asking is :blank).map(dish => dish.item.name)
  var named = List<(Item, Text)>()
  if not sharing.is_empty() {
    named.push((section.heading, "Shared by {sharing.join(", ")}"))
  }

  for dish in section.dishes {
    named.push((dish.item, dish.item.name))
    for extra in dish.extras { named.push((extra, "{dish.item.name}: {extra.name}")) }
  }

  for extra in section.extras { named.push((extra, extra.name)) }
  named.filter_map(((item, name)) => row_for(item, name))
}

fn row_for(item: Item, name: Str) -> Row? {
  :prices(prices) = item.asking else return none
  if not prices.any(price => price is :amount(cents) and cents > 0) { return none }
  raise = work.draft.raise
  after = in_field(raise.prices_for(item.spot, prices, item.new_asking))
  Row {
    spot: item.spot,
    name: if work.off_page.has(item.spot) { "{name} (held)" } else { name },
    before: work.money.prices(prices),
    after,
    is_chosen: raise.chosen.has(item.spot),
    typed: work.draft.new_price(item.spot),
    problem: match judge_new(item.new_asking, prices) {
      :refused(fault) => "{reason_for(fault, prices)}, so {after} is used."
      else => none
    },
  }
}

// She may change just one of these, so all have to be read back. "Free" and a no-break space
// aren't.
fn in_field(prices: [Price]) -> Text {
  prices
    .map(price => if price == :amount(0) { work.money.amount(0) } else { work.money.price(price) })
    .join("/")
    .replace("\u{a0}", " ")
}

fn reason_for(fault: Fault, was: [Price]) -> Text {
  match fault {
    :unreadable => "This can't be read"
    :miscount => "This row needs {was.size.with_noun("price", "prices")}"
    :other_kind => "A dash or a market price can't be added or taken away here"
    :lower => "This is below the price now"
  }
}
