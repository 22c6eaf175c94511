import ../reading/roles { Role }
import ../review { Extra, extras_in }
import ../views/field { FieldInput }
import ../views/hold { HoldNotice }
import ../work

pub view ExtrasStep() {
  if work.extras.is_empty() {
    <p class="empty sheet">
      "No extras were found. To offer one, put a line such as “add shrimp 3” under a dish."
    </p>
  }
  for section in work.menu.sections key section.heading.spot {
    extras = extras_in(section)
    if extras.is_empty() { continue }
    <section class="sheet">
      <h3>{section.title()}</h3>
      <ul class="field-rows">
        for extra in extras key extra.item.spot { <ExtraRow extra={extra}/> }
      </ul>
    </section>
  }
}

view ExtraRow(extra: Extra) {
  live spot = extra.item.spot
  live as_read = work.fields_at(@spot)

  <li>
    <FieldInput spot={@spot} field={:name} label="Name"/>
    <GoesWith extra={extra}/>
    <FieldInput spot={@spot} field={:symbols} label="Symbols"/>
    <FieldInput
      spot={@spot}
      field={:price}
      label="Price"
      is_wrong={extra.item.asking is :unreadable}
    />
    if @as_read.description != "" {
      <FieldInput class="more" spot={@spot} field={:description} label="Remark"/>
    }
    if @as_read.sizes != "" {
      <FieldInput class="more" spot={@spot} field={:sizes} label="Sizes"/>
    }
    if extra.hold is some(hold) { <HoldNotice hold={hold}/> }
    if extra.is_waiting {
      <p class="waiting muted">"It's off the page for as long as what it goes with is held."</p>
    }
  </li>
}

// Extras on a line of their own can be moved between the dish above them and the whole section.
view GoesWith(extra: Extra) {
  live line = extra.item.spot.line
  live dish_above = work.dish_above(extra.item.spot)

  <label>
    <span class="field-label">"Goes with"</span>
    <select
      aria-label="What “{extra.item.name}” goes with"
      disabled={
        @dish_above is none or work.role_of(@line) is not some(:dish_extra | :section_extra)
      }
      value={if extra.dish is none { Role.section_extra } else { Role.dish_extra }}
      on.change={work.choose_role(@line, value)}
    >
      if @dish_above is some(name) { <option value="dish_extra">{name}</option> }
      <option value="section_extra">"The whole section"</option>
    </select>
  </label>
}
