// Writes the menu as one HTML file, which has no scripts and loads nothing else. The preview in
// views/preview.stet draws the same markup, and a test compares the two.
import markup
import ../rules/card { Card, Course, Listing, Plate }
import ../rules/marks { Mark }
import ./layout { SizedPrice, Theme, columns_of, has_heading, prices_of, surcharges_of }
import ./money { Money }

const style_sheet: Str = embed "menu.css"

// This skips escaping, which is safe since all of it comes from our own file.
fn style() -> Html {
  markup.any_html("<style>\nbody \{ margin: 0; }\n{style_sheet}</style>")
}

const nothing: Html = ""

pub fn page_of(card: Card, theme: Theme, money: Money) -> Html {
  title = if card.title == "" { "Menu" } else { "{card.title} · Menu" }
  """
    <!doctype html>
    <html>
    <head>
    <meta charset="utf-8">
    <meta name="viewport" content="width=device-width, initial-scale=1">
    <title>{title}</title>
    {style()}
    </head>
    <body class="menu theme-{theme}">
    {top(card)}
    {jump_links(card)}
    <main>
    {card.courses.map(course => course_section(course, money))}
    </main>
    {foot(card)}
    </body>
    </html>

    """
}

fn top(card: Card) -> Html {
  "<header class='menu-top'><h1>{card.heading()}</h1>{paragraphs(card.intro)}</header>"
}

fn jump_links(card: Card) -> Html {
  links: List<Html> =
    card.named_courses().map(course => "<a href='#section-{course.spot.line}'>{course.name}</a>")
  if links.size < 2 {
    nothing
  } else {
    "<nav class='menu-jump' aria-label='Sections'>{links}</nav>"
  }
}

fn course_section(course: Course, money: Money) -> Html {
  columns = columns_of(course)
  heading: Html = if not has_heading(course) {
    nothing
  } else {
    "<h2>{course.name}{symbols(course.marks)}</h2>"
  }

  heads: List<Html> = columns.map(size => "<span>{size}</span>")
  """
    <section class="menu-course" id="section-{course.spot.line}">
    {heading}{paragraph("menu-note", course.note)}{labels(course.marks)}
    <p class="menu-sizes" aria-hidden="true">{heads}</p>
    <ul>
    {course.plates.map(plate => dish_item(plate, columns, money))}
    </ul>
    {extras_list(course.extras, money)}
    </section>

    """
}

fn dish_item(plate: Plate, columns: [Text], money: Money) -> Html {
  dish = plate.listing
  var beside = nothing, below = nothing
  match prices_of(dish, columns, money) {
    :single(price) => beside = "<span class='menu-price'>{price}</span>"
    :columns(cells) =>
      beside = "<span class='menu-cells'>{cells.map(cell => sized_price("menu-cell", cell))}</span>"
    :labeled(cells) =>
      below = "<p class='menu-labeled'>{cells.map(cell => sized_price("menu-sized", cell))}</p>"
  }

  """
    <li class="menu-dish">
    <div class="menu-line"><h3>{dish.name}{symbols(dish.marks)}</h3>{beside}</div>
    {paragraph("menu-about", dish.description)}{below}{labels(dish.marks)}{extras_list(plate.extras, money)}
    </li>

    """
}

fn sized_price(class: Literal, cell: SizedPrice) -> Html {
  "<span class='menu-price {class}'><span class='menu-size'>{cell.size} </span>{cell.price}</span>"
}

fn extras_list(extras: [Listing], money: Money) -> Html {
  items: List<Html> = extras.map(extra => """
    <li><div>{extra.name}{symbols(extra.marks)}{paragraph("menu-remark", extra.description)}{labels(extra.marks)}</div>
    <span class="menu-price">{surcharges(extra, money)}</span></li>
    """)
  if items.is_empty() { nothing } else { "<ul class='menu-extras'>{items}</ul>" }
}

fn surcharges(extra: Listing, money: Money) -> List<Html> {
  prices = surcharges_of(extra, money)
  List.filled_by(prices.size, at => "{if at > 0 { " / " } else { "" }}<span>{prices[at]}</span>")
}

fn symbols(marks: [Mark]) -> List<Html> {
  marks
    .filter(mark => not mark.is_label())
    .map(mark => "<abbr class='menu-symbol' title='{mark.meaning}'>{mark.symbol}</abbr>")
}

fn labels(marks: [Mark]) -> Html {
  items: List<Html> = marks
    .filter(mark => mark.is_label())
    .map(mark => "<span class='menu-label'>{mark.meaning}</span>")
  if items.is_empty() { nothing } else { "<p class='menu-labels'>{items}</p>" }
}

fn foot(card: Card) -> Html {
  if card.legend.is_empty() and card.footer.is_empty() { return nothing }
  rows: List<Html> =
    card.legend.map(mark => "<div><dt>{mark.symbol}</dt><dd>{mark.meaning}</dd></div>")
  "<footer class='menu-foot'><dl>{rows}</dl>{paragraphs(card.footer)}</footer>"
}

fn paragraphs(lines: [Text]) -> List<Html> { lines.map(line => "<p>{line}</p>") }

fn paragraph(class: Literal, text: Str) -> Html {
  if text == "" { nothing } else { "<p class='{class}'>{text}</p>" }
}
