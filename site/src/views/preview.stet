// Draws a card as the downloaded page will show it. Keep this in step with output/page.stet.
import ../output/layout { SizedPrice, Theme, columns_of, has_heading, prices_of, surcharges_of }
import ../output/money { Money }
import ../rules/card { Card, Course, Listing, Plate }
import ../rules/marks { Mark }
import ../rules/menu { Spot }

// What the owner is working on.
var followed: Spot? = none

// Brings a dish or a section into view, so that she sees what her change does.
pub fn follow(spot: Spot) {
  @followed = spot
  Window.scroll_into_view(id_of(spot))
}

fn id_of(spot: Spot) -> HtmlName { "preview-{spot.line}-{spot.part}" }

pub view Phone(card: Card, theme: Theme, money: Money) {
  <div class="phone">
    <div class="screen menu theme-{theme.name}" tabindex="0" role="group" aria-label="Menu page">
      <header class="menu-top">
        <h1>{card.heading()}</h1>
        for i, line in card.intro key i { <p>{line}</p> }
      </header>
      <JumpLinks courses={card.named_courses()}/>
      for course in card.courses { <CourseSection course={course} money={money}/> }
      if not card.legend.is_empty() or not card.footer.is_empty() {
        <footer class="menu-foot">
          <dl>
            for mark in card.legend key mark.symbol {
              <div><dt>{mark.symbol}</dt><dd>{mark.meaning}</dd></div>
            }
          </dl>
          for i, line in card.footer key i { <p>{line}</p> }
        </footer>
      }
    </div>
  </div>
}

// Following one of these links in the usual way would scroll the steps too.
view JumpLinks(courses: [Course]) {
  if courses.size >= 2 {
    <nav class="menu-jump" aria-label="Sections of the menu">
      for course in courses {
        <a href="#{id_of(course.spot)}" on.click.prevent={follow(course.spot)}>{course.name}</a>
      }
    </nav>
  }
}

view CourseSection(course: Course, money: Money) {
  live columns = columns_of(course)

  <section class="menu-course" id={id_of(course.spot)}>
    if has_heading(course) { <h2>{course.name}<Symbols marks={course.marks}/></h2> }
    if course.note != "" { <p class="menu-note">{course.note}</p> }
    <Labels marks={course.marks}/>
    <p class="menu-sizes" aria-hidden="true">
      for i, size in @columns key i { <span>{size}</span> }
    </p>
    <ul>
      for plate in course.plates key plate.listing.spot {
        <DishItem plate={plate} columns={@columns} money={money}/>
      }
    </ul>
    <ExtrasList extras={course.extras} money={money}/>
  </section>
}

view DishItem(plate: Plate, columns: [Text], money: Money) {
  live dish = plate.listing
  live prices = prices_of(@dish, columns, money)

  <li class="menu-dish" class.followed={@followed == @dish.spot} id={id_of(@dish.spot)}>
    <div class="menu-line">
      <h3>{@dish.name}<Symbols marks={@dish.marks}/></h3>
      match @prices {
        :single(price) => <span class="menu-price">{price}</span>
        :columns(cells) => <span class="menu-cells">
          <SizedPrices class="menu-cell" cells={cells}/>
        </span>
        :labeled(_) => {}
      }
    </div>
    if @dish.description != "" { <p class="menu-about">{@dish.description}</p> }
    if @prices is :labeled(cells) {
      <p class="menu-labeled"><SizedPrices class="menu-sized" cells={cells}/></p>
    }
    <Labels marks={@dish.marks}/>
    <ExtrasList extras={plate.extras} money={money}/>
  </li>
}

view SizedPrices(class: Literal, cells: [SizedPrice]) {
  for i, cell in cells key i {
    <span class="menu-price {class}">
      <span class="menu-size">"{cell.size} "</span>{cell.price}
    </span>
  }
}

view ExtrasList(extras: [Listing], money: Money) {
  if not extras.is_empty() {
    <ul class="menu-extras">
      for extra in extras {
        <li id={id_of(extra.spot)}>
          <div>
            {extra.name}<Symbols marks={extra.marks}/>
            if extra.description != "" { <p class="menu-remark">{extra.description}</p> }
            <Labels marks={extra.marks}/>
          </div>
          <span class="menu-price">
            for i, price in surcharges_of(extra, money) key i {
              if i > 0 { " / " }
              <span>{price}</span>
            }
          </span>
        </li>
      }
    </ul>
  }
}

view Symbols(marks: [Mark]) {
  for mark in marks.filter(mark => not mark.is_label()) key mark.symbol {
    <abbr class="menu-symbol" title={mark.meaning}>{mark.symbol}</abbr>
  }
}

view Labels(marks: [Mark]) {
  live labels = marks.filter(mark => mark.is_label())

  if not @labels.is_empty() {
    <p class="menu-labels">
      for mark in @labels key mark.symbol { <span class="menu-label">{mark.meaning}</span> }
    </p>
  }
}
