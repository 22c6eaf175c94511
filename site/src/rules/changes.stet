// The prices that a raise changes. They're read from the card, so they agree with the page.
import ./card { Card, Course, Listing, Offer, Plate }
import ./menu { Cents, Spot }

pub data Change { spot: Spot, section: Text, item: Text, size: Text, was: Cents, now: Cents }

spec fn is_changed(offer: Offer) -> Bool {
  offer.was is :amount(was) and offer.now is :amount(now) and was != now
}

// One price on the card, with the names that the list gives it.
spec data Row { section: Str, item: Str, spot: Spot, offer: Offer }

spec fn row_for(change: Change) -> Row {
  Change { spot, section, item, size, was, now } = change
  Row { section, item, spot, offer: Offer { size, was: :amount(was), now: :amount(now) } }
}

spec fn changed_rows(listing: Listing, section: Str, item: Str) -> List<Row> {
  listing.offers.filter(is_changed).map(offer => Row { section, item, spot: listing.spot, offer })
}

// An extra is named with its dish, since several dishes may have one of the same name.
spec fn plate_rows(plate: Plate, section: Str) -> List<Row> {
  dish = plate.listing
  changed_rows(dish, section, dish.name)
    + plate.extras.flat_map(extra => changed_rows(extra, section, "{dish.name}: {extra.name}"))
}

spec fn course_rows(course: Course) -> List<Row> {
  course.plates.flat_map(plate => plate_rows(plate, course.name))
    + course.extras.flat_map(extra => changed_rows(extra, course.name, extra.name))
}

pub fn changes_on(card: Card) -> List<Change> {
  // Each price that changed is listed once, under its own names and in the card's order, and
  // nothing else is.
  claim result.map(row_for) == card.courses.flat_map(course_rows)

  card.courses.flat_map(changes_in)
}

fn changes_in(course: Course) -> List<Change> {
  claim result.map(row_for) == course_rows(course)

  course.plates.flat_map(plate => changes_to_plate(plate, course.name))
    + course.extras.flat_map(extra => changes_to(extra, course.name, extra.name))
}

fn changes_to_plate(plate: Plate, section: Str) -> List<Change> {
  claim result.map(row_for) == plate_rows(plate, section)

  dish = plate.listing
  changes_to(dish, section, dish.name)
    + plate.extras.flat_map(extra => changes_to(extra, section, "{dish.name}: {extra.name}"))
}

fn changes_to(listing: Listing, section: Str, item: Str) -> List<Change> {
  claim result.map(row_for) == changed_rows(listing, section, item)

  listing.offers.filter_map(offer => {
    (:amount(was), :amount(now)) = (offer.was, offer.now) else return none
    if was == now { return none }
    Change { spot: listing.spot, section, item, size: offer.size, was, now }
  })
}
