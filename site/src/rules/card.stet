// The card is the menu as diners will see it, with every price worked out and held dishes left off.
// The preview, the downloaded page and the list of changes are all drawn from it.
import ./marks { Mark, marks_for, printed_key }
import ./menu { Dish, Item, Menu, Price, Section, Spot }
import ./new_price { is_raise_of }
import ./quote { Quote, judge, judge_extra, sizes_of }
import ./raise { Raise }

// What one size costs, before and after the raise.
pub data Offer { size: Text, was: Price, now: Price }

// A dish or an extra.
pub data Listing {
  key spot: Spot,
  name: Text,
  description: Text,
  marks: List<Mark>,
  offers: List<Offer>,
}

pub data Plate { listing: Listing, extras: List<Listing> }

pub data Course {
  key spot: Spot,
  name: Text,
  note: Text,
  marks: List<Mark>,
  sizes: List<Text>,
  plates: List<Plate>,
  extras: List<Listing>,
}

pub data Card {
  title: Text,
  intro: List<Text>,
  courses: List<Course>,
  legend: List<Mark>,
  footer: List<Text>,
}

// Whether `listing` shows `item` at the prices in `quote`, and with no marks but its own symbols'.
spec fn shows(listing: Listing, item: Item, quote: Quote, legend: [Mark], raise: Raise) -> Bool {
  opaque

  raised = raise.prices_for(quote.source, quote.prices, quote.new_asking)
  listing.spot == item.spot
    and listing.name == item.name
    and listing.description == item.description
    and listing.marks == marks_for(item.symbols, legend)
    and listing.offers.size == quote.prices.size
    and listing.offers.size == raised.size
    and every i, offer in listing.offers {
      offer.size == quote.sizes[i] and offer.was == quote.prices[i] and offer.now == raised[i]
    }
}

// Whether `listings` are the extras that aren't held, each of them once and in their order.
spec fn lists(
  listings: [Listing],
  extras: [Item],
  sizes: [Text],
  legend: [Mark],
  raise: Raise,
) -> Bool {
  opaque

  ready = extras.filter(extra => judge_extra(extra, sizes) is :quoted(_))
  listings.size == ready.size and every i, extra in ready {
    judge_extra(extra, sizes) is :quoted(quote) and shows(listings[i], extra, quote, legend, raise)
  }
}

spec fn serves(plate: Plate, dish: Dish, heading: Item, legend: [Mark], raise: Raise) -> Bool {
  opaque

  judge(dish.item, heading) is :quoted(quote)
    and shows(plate.listing, dish.item, quote, legend, raise)
    and lists(plate.extras, dish.extras, quote.sizes, legend, raise)
}

// Whether `course` has the section's heading, and then the dishes and extras that aren't held, each
// of them once and in their order.
spec fn presents(course: Course, section: Section, legend: [Mark], raise: Raise) -> Bool {
  opaque

  heading = section.heading
  ready = section.dishes.filter(dish => judge(dish.item, heading) is :quoted(_))
  course.spot == heading.spot
    and course.name == heading.name
    and course.note == heading.description
    and course.marks == marks_for(heading.symbols, legend)
    and course.sizes == heading.sizes
    and course.plates.size == ready.size
    and (every i, dish in ready { serves(course.plates[i], dish, heading, legend, raise) })
    and lists(course.extras, section.extras, sizes_of(heading, heading), legend, raise)
}

// Whether a heading, a dish or an extra from this spot is on the card.
pub spec fn is_on(card: Card, spot: Spot) -> Bool {
  any course in card.courses {
    course.spot == spot
      or (any extra in course.extras { extra.spot == spot })
      or any plate in course.plates {
        plate.listing.spot == spot or any extra in plate.extras { extra.spot == spot }
      }
  }
}

// An extra is ready for the card if neither it nor what it goes with is held.
pub spec fn is_extra_ready(extra: Item, section: Section) -> Bool {
  not is_all_held(section)
    and judge_extra(extra, sizes_of(section.heading, section.heading)) is :quoted(_)
}

pub spec fn is_dish_extra_ready(extra: Item, dish: Dish, section: Section) -> Bool {
  judge(dish.item, section.heading) is :quoted(quote)
    and judge_extra(extra, quote.sizes) is :quoted(_)
}

// Whether all of a section's dishes and extras that are ready can be found in `course`.
spec fn covers(course: Course, section: Section) -> Bool {
  (every extra in section.extras {
    not is_extra_ready(extra, section)
      or any listing in course.extras { listing.spot == extra.spot }
  })
    and every dish in section.dishes {
      judge(dish.item, section.heading) is :held(_) or any plate in course.plates {
        plate.listing.spot == dish.item.spot and every extra in dish.extras {
          not is_dish_extra_ready(extra, dish, section)
            or any listing in plate.extras { listing.spot == extra.spot }
        }
      }
    }
}

pub fn publish(menu: Menu, legend: [Mark], raise: Raise) -> Card {
  spec ready = menu.sections.filter(section => not is_all_held(section))

  claim result.courses.size == ready.size
  claim every i, section in ready { presents(result.courses[i], section, legend, raise) }
  claim result.title == menu.title and result.intro == menu.intro and result.footer == menu.footer
  claim every section in menu.sections {
    is_all_held(section) or any course in result.courses { covers(course, section) }
  }

  // The key has only the owner's meanings. Each is in it, or on a label, unless she leaves it off.
  claim every mark in result.legend { legend.has(mark) and mark.showing != :hidden }
  claim every mark in legend {
    if mark.is_explained() and mark.showing != :hidden {
      result.legend.has(mark) or (mark.is_label() and marks_in(result.courses).has(mark))
    }
  }

  served = menu.sections.filter(section => not is_all_held(section))
  courses = served.map(section => course_of(section, legend, raise))
  Card {
    title: menu.title,
    intro: menu.intro,
    courses,
    legend: printed_key(legend, marks_in(courses), menu.wording().join(" ")),
    footer: menu.footer,
  }
}

fn marks_in(courses: [Course]) -> List<Mark> {
  claim every mark in result {
    any course in courses {
      course.marks.has(mark) or any listing in course.listings() { listing.marks.has(mark) }
    }
  }

  courses.flat_map(course => course.marks + course.listings().flat_map(listing => listing.marks))
}

// A heading that never had dishes is kept, since it may stand over other headings.
pub fn is_all_held(section: Section) -> Bool {
  claim result
    == (section.dishes.size > 0
      and every dish in section.dishes { judge(dish.item, section.heading) is :held(_) })

  not section.dishes.is_empty()
    and section.dishes.all(dish => judge(dish.item, section.heading) is :held(_))
}

fn course_of(section: Section, legend: [Mark], raise: Raise) -> Course {
  claim presents(result, section, legend, raise)
  claim covers(result, section)

  heading = section.heading
  Course {
    spot: heading.spot,
    name: heading.name,
    note: heading.description,
    marks: marks_for(heading.symbols, legend),
    sizes: heading.sizes,
    plates: section.dishes.filter_map(dish => plate_of(dish, heading, legend, raise)),
    extras: extras_of(section.extras, sizes_of(heading, heading), legend, raise),
  }
}

fn plate_of(dish: Dish, heading: Item, legend: [Mark], raise: Raise) -> Plate? {
  claim match result {
    some(plate) => serves(plate, dish, heading, legend, raise)
    none => judge(dish.item, heading) is :held(_)
  }

  :quoted(quote) = judge(dish.item, heading) else return none
  Plate {
    listing: listing_of(dish.item, quote, legend, raise),
    extras: extras_of(dish.extras, quote.sizes, legend, raise),
  }
}

fn extras_of(extras: [Item], sizes: [Text], legend: [Mark], raise: Raise) -> List<Listing> {
  claim lists(result, extras, sizes, legend, raise)

  extras.filter_map(extra => {
    :quoted(quote) = judge_extra(extra, sizes) else return none
    listing_of(extra, quote, legend, raise)
  })
}

fn listing_of(item: Item, quote: Quote, legend: [Mark], raise: Raise) -> Listing {
  claim shows(result, item, quote, legend, raise)

  raised = raise.prices_for(quote.source, quote.prices, quote.new_asking)
  Listing {
    spot: item.spot,
    name: item.name,
    description: item.description,
    marks: marks_for(item.symbols, legend),
    offers: List.filled_by(quote.prices.size, i => Offer {
      size: quote.sizes[i],
      was: quote.prices[i],
      now: raised[i],
    }),
  }
}

// However a dish is named or described, its symbols alone decide its marks.
pub proof fn words_make_no_marks(
  item: Item,
  other: Item,
  quote: Quote,
  legend: [Mark],
  raise: Raise,
) {
  claim if item.symbols == other.symbols {
    listing_of(item, quote, legend, raise).marks == listing_of(other, quote, legend, raise).marks
  }

  claim if item.symbols.is_empty() { listing_of(item, quote, legend, raise).marks.is_empty() }
}

// Whatever was typed and chosen, a price on the card either stays as it was or goes up, and it goes
// up only if the owner chose the line where it was typed. What's free stays free, unless she
// typed a price for it.
pub proof fn prices_only_rise(item: Item, quote: Quote, legend: [Mark], raise: Raise) {
  claim every offer in listing_of(item, quote, legend, raise).offers {
    offer.now == offer.was
      or (raise.chosen.has(quote.source)
        and (offer.was, offer.now) is (:amount(was), :amount(now))
        and was < now
        and (was > 0 or quote.new_asking is :prices(_)))
  }
}

// No percentage, amount or rounding touches a new price that she typed, on its way to the card.
pub proof fn own_prices_are_exact(item: Item, quote: Quote, legend: [Mark], raise: Raise) {
  spec offers = listing_of(item, quote, legend, raise).offers

  claim if raise.chosen.has(quote.source)
      and quote.new_asking is :prices(own)
      and is_raise_of(quote.prices, own) {
    offers.size == own.size and every i, offer in offers { offer.now == own[i] }
  }
}

// Each dish with its extras, and then the course's own extras.
pub fn Course.listings(self) -> List<Listing> {
  claim every plate in @plates {
    result.has(plate.listing) and every extra in plate.extras { result.has(extra) }
  }

  claim every extra in @extras { result.has(extra) }
  claim every listing in result {
    @extras.has(listing)
      or any plate in @plates { listing == plate.listing or plate.extras.has(listing) }
  }

  @plates.flat_map(plate => [plate.listing] + plate.extras) + @extras
}

pub fn Card.heading(self) -> Str {
  if @title == "" { "Menu" } else { @title }
}

pub fn Card.named_courses(self) -> List<Course> { @courses.filter(course => course.name != "") }
