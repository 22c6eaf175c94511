import ../reading/roles { Role }
import ../reading/scans { Line }
import ../review { has_unused_sizes }
import ../rules/menu { Section, Spot }
import ../views/field { FieldInput }
import ../views/preview
import ../work

data Row { line: Line, role: Role }

pub view SectionsStep() {
  live rows = List.filled_by(work.reading.scans.size, at => {
    Row { line: work.reading.scans[at].line, role: work.reading.roles[at] }
  })

  // The rows are one list, so that a row keeps the focus when it becomes a heading.
  <ol class="lines">
    for row in @rows key row.line.id {
      <li class="role-{row.role.name}">
        <RoleChoice row={row}/>
        <code>{row.line.text}</code>
        if work.section_at(row.line.id) is some(section) { <HeadingFields section={section}/> }
      </li>
    }
  </ol>
}

view RoleChoice(row: Row) {
  <select
    aria-label="What is “{row.line.text.trim()}”?"
    value={row.role}
    on.change={work.choose_role(row.line.id, value)}
    on.focus={preview.follow(Spot { line: row.line.id })}
  >
    for role in Role.all { <option value={role.name}>{role.label}</option> }
  </select>
}

view HeadingFields(section: Section) {
  live heading = section.heading
  live sharing = section.dishes.count(dish => dish.item.asking is :blank)

  <div class="heading-fields">
    <FieldInput spot={@heading.spot} field={:name} label="Name"/>
    <FieldInput spot={@heading.spot} field={:description} label="Note"/>
    <FieldInput
      spot={@heading.spot}
      field={:price}
      label="Shared price"
      is_wrong={@heading.asking is :unreadable}
    />
    <FieldInput spot={@heading.spot} field={:symbols} label="Symbols"/>
    match @heading.asking {
      :blank => {}
      :unreadable => <p class="sharing warning">
        "That price can't be read. Type it like 9.50 or 9/13."
      </p>
      :prices(_) if @sharing == 0 => <p class="sharing warning">
        "No dish uses this price, so it won't be shown."
      </p>
      :prices(_) => <p class="sharing muted">
        "Shared by {@sharing} of {section.dishes.size.with_noun("dish", "dishes")}. A dish's own price always wins."
      </p>
    }
    if has_unused_sizes(section) {
      <p class="sharing warning">
        "No dish comes in the sizes {@heading.sizes.join(" / ")}, so they won't be shown."
      </p>
    }
  </div>
}
