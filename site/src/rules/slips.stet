// Notices when something whose raise was kept is on the page at its old price again.
import ./card { Card, Listing }
import ./changes { Change }
import ./menu { Cents }

// What the list of changes calls a price. Lines come and go, so it's known by this alone.
pub data Label { section: Text, item: Text, size: Text }

// A price that diners see.
pub data Tag { cents: Cents, label: Label }

pub fn tags_on(card: Card) -> List<Tag> {
  card.courses.flat_map(course => {
    plates = course.plates.flat_map(plate => {
      dish = plate.listing
      tags_of(dish, course.name, dish.name)
        + plate.extras.flat_map(extra => tags_of(extra, course.name, "{dish.name}: {extra.name}"))
    })

    plates + course.extras.flat_map(extra => tags_of(extra, course.name, extra.name))
  })
}

fn tags_of(listing: Listing, section: Str, item: Str) -> List<Tag> {
  listing.offers.filter_map(offer => {
    :amount(cents) = offer.now else return none
    Tag { cents, label: Label { section, item, size: offer.size } }
  })
}

// A kept change. `namesakes` is how many others with its label were left at its old price.
pub data Watch { label: Label, was: Cents, now: Cents, namesakes: Size, is_dismissed: Bool = false }

// Namesakes that changed alike can't be told apart, so they have one watch.
pub fn watches_for(changes: [Change], tags: [Tag]) -> List<Watch> {
  // Every change is watched, and none has slipped on the page that the raise made.
  claim every change in changes {
    any watch in result {
      watch.label == Label { section: change.section, item: change.item, size: change.size }
        and watch.was == change.was
        and not watch.is_dismissed
    }
  }

  claim every watch in result {
    if is_at(tags, watch.label, watch.now) { not watch.has_slipped(tags) }
  }

  var watches = List<Watch>()
  for Change { section, item, size, was, now, .. } in changes {
    label = Label { section, item, size }
    watch = Watch { label, was, now, namesakes: count_at(tags, label, was) }
    if not watches.has(watch) { watches.push(watch) }
  }

  watches
}

spec fn is_at(tags: [Tag], label: Label, cents: Cents) -> Bool { tags.has(Tag { cents, label }) }

fn count_at(tags: [Tag], label: Label, cents: Cents) -> Size {
  tags.count(tag => tag.cents == cents and tag.label == label)
}

fn Watch.has_slipped(self, tags: [Tag]) -> Bool {
  excused = if count_at(tags, @label, @now) > 0 { @namesakes } else { 0 }
  count_at(tags, @label, @was) > excused
}

pub fn slips_among(watches: [Watch], tags: [Tag]) -> List<Watch> {
  // Nothing is named unless it's at its old price.
  claim every slip in result {
    watches.has(slip) and not slip.is_dismissed and is_at(tags, slip.label, slip.was)
  }

  // What's at its old price is named, unless that may be a namesake's.
  claim every watch in watches {
    is_plain = watch.namesakes == 0 or not is_at(tags, watch.label, watch.now)
    if is_at(tags, watch.label, watch.was) and is_plain { watch.is_dismissed or result.has(watch) }
  }

  watches.filter(watch => not watch.is_dismissed and watch.has_slipped(tags))
}

// The dismissed ones that have left their old prices since, and so could slip back afresh.
pub fn recovered_among(watches: [Watch], tags: [Tag]) -> List<Watch> {
  watches.filter(watch => {
    watch.is_dismissed and not watch.has_slipped(tags) and tags.any(tag => tag.label == watch.label)
  })
}

pub fn Label.text(self) -> Text {
  details = [@section, @size].filter(detail => detail != "")
  if details.is_empty() { @item } else { "{@item} ({details.join(", ")})" }
}
