// The prices that a raise changes. They're read from the card, so they agree with the page.
import ./card { Card, Course, Listing, Offer }
import ./menu { Cents, Spot }

pub data Change { spot: Spot, section: Text, item: Text, size: Text, was: Cents, now: Cents }

spec fn reports(change: Change, listing: Listing, offer: Offer) -> Bool {
  change.spot == listing.spot
    and change.size == offer.size
    and change.was != change.now
    and offer.was == :amount(change.was)
    and offer.now == :amount(change.now)
}

spec fn is_changed(offer: Offer) -> Bool {
  offer.was is :amount(was) and offer.now is :amount(now) and was != now
}

pub fn changes_on(card: Card) -> List<Change> {
  // Every change is on the card.
  claim every change in result {
    any course in card.courses {
      any listing in course.listings() {
        any offer in listing.offers { reports(change, listing, offer) }
      }
    }
  }

  // No price on the card changes without being listed.
  claim every course in card.courses {
    every listing in course.listings() {
      every offer in listing.offers {
        not is_changed(offer) or any change in result { reports(change, listing, offer) }
      }
    }
  }

  card.courses.flat_map(
    course => course.listings().flat_map(listing => changes_to(listing, course))
  )
}

fn changes_to(listing: Listing, course: Course) -> List<Change> {
  claim every change in result {
    any offer in listing.offers { reports(change, listing, offer) }
  }

  claim every offer in listing.offers {
    not is_changed(offer) or any change in result { reports(change, listing, offer) }
  }

  item = full_name(listing, course)
  listing.offers.filter_map(offer => {
    (:amount(was), :amount(now)) = (offer.was, offer.now) else return none
    if was == now { return none }
    Change { spot: listing.spot, section: course.name, item, size: offer.size, was, now }
  })
}

// An extra is named with its dish, since several dishes may have one of the same name.
fn full_name(listing: Listing, course: Course) -> Text {
  plate = course.plates.first_where(plate => plate.extras.any(extra => extra.spot == listing.spot))
    else return listing.name
  "{plate.listing.name}: {listing.name}"
}
