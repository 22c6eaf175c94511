import ../review { held_dishes }
import ../rules/menu { Item, Section }
import ../rules/quote { Quote, judge }
import ../views/field { FieldInput, price_hint }
import ../views/hold { HoldNotice, Remedies }
import ../work

pub view SizesStep() {
  if work.held.is_empty() {
    <p class="alert success" role="status">
      "No dishes are held. Each has one price for each of its sizes."
    </p>
  } else {
    <p class="alert warning" role="status">
      "Held for review, and off the page for now: {work.held.map(held => held.name()).join(", ")}."
    </p>
  }
  for section in work.menu.sections key section.heading.spot {
    if not section.dishes.is_empty() { <SectionSizes section={section}/> }
  }
}

view SectionSizes(section: Section) {
  // This isn't live, so that a section doesn't close under the owner as she mends it.
  var starts_open =
    not held_dishes(section).is_empty() or section.items().any(item => not item.sizes.is_empty())

  live heading = section.heading
  live held = held_dishes(section).size

  <details class="sheet" open={@starts_open}>
    <summary>
      <h3>{section.title()}</h3>
      <span class="muted">
        {if @heading.sizes.is_empty() { "No size columns" } else { @heading.sizes.join(" / ") }}
      </span>
      if @held > 0 { <span class="badge warning">"{@held} held"</span> }
    </summary>
    <div class="shared">
      <FieldInput
        spot={@heading.spot}
        field={:sizes}
        label="Size columns"
        hint="such as Small / Large"
      />
      <FieldInput
        spot={@heading.spot}
        field={:price}
        label="Shared price"
        is_wrong={@heading.asking is :unreadable}
      />
    </div>
    <ul class="field-rows">
      for dish in section.dishes key dish.item.spot {
        <DishRow dish={dish.item} heading={@heading}/>
      }
    </ul>
  </details>
}

view DishRow(dish: Item, heading: Item) {
  live verdict = judge(dish, heading)

  <li tabindex="-1">
    <div class="dish">
      <strong>{dish.name}</strong>
      if @verdict is :quoted(quote) { <small class="quote">{described(quote)}</small> }
    </div>
    <FieldInput spot={dish.spot} field={:sizes} label="Own sizes" hint={heading.sizes.join(" / ")}/>
    <FieldInput
      spot={dish.spot}
      field={:price}
      label="Price"
      hint={price_hint(heading)}
      is_wrong={dish.asking is :unreadable}
    />
    if @verdict is :held(hold) {
      <HoldNotice hold={hold}><Remedies dish={dish} heading={heading}/></HoldNotice>
    }
  </li>
}

fn described(quote: Quote) -> Text {
  List
    .filled_by(quote.sizes.size, at => {
      price = work.money.price(quote.prices[at])
      if quote.sizes[at] == "" { price } else { "{quote.sizes[at]} {price}" }
    })
    .join(" · ")
}
