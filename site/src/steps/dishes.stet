import ../rules/menu { Item, Section }
import ../rules/quote { judge }
import ../views/field { FieldInput, price_hint }
import ../views/hold { HoldNotice, Remedies }
import ../work

pub view DishesStep() {
  live sections = work.menu.sections.filter(section => not section.dishes.is_empty())

  if @sections.is_empty() {
    <p class="empty sheet">"No dishes were found. Go back, and mark some lines as dishes."</p>
  }
  for section in @sections key section.heading.spot {
    <section class="sheet">
      <h3>{section.title()}</h3>
      <ul class="field-rows">
        for dish in section.dishes key dish.item.spot {
          <DishRow dish={dish.item} heading={section.heading}/>
        }
      </ul>
    </section>
  }
}

view DishRow(dish: Item, heading: Item) {
  <li tabindex="-1">
    <FieldInput class="name" spot={dish.spot} field={:name} label="Name"/>
    <FieldInput class="description" spot={dish.spot} field={:description} label="Description"/>
    <FieldInput spot={dish.spot} field={:symbols} label="Symbols"/>
    <FieldInput
      spot={dish.spot}
      field={:price}
      label="Price"
      hint={price_hint(heading)}
      is_wrong={dish.asking is :unreadable}
    />
    if judge(dish, heading) is :held(hold) {
      <HoldNotice hold={hold}><Remedies dish={dish} heading={heading}/></HoldNotice>
    }
  </li>
}
