import test_tabs { BrowserTab, css, open_tab }
import ./conversion { card_for, menu_of }
import ./draft { Draft }
import ./keeping { diners_page, keep_prices, undo_keeping }
import ./reading/outline { Outline }
import ./reading/prices { typed_prices }
import ./rules/card { Listing }
import ./rules/menu { Menu }
import ./rules/quote { judge }
import ./rules/raise { Amount }

// The words in a page's body, with one space for each run of tags and spaces.
pub fn words_in(html: Str) -> Text {
  body = html.cut_text("<body").1 else panic("a page has a body")
  text = body.split('<').list().map(part => part.cut('>').1 else "").join(" ")
  text.words().list().join(" ")
}

// Opens the page, pastes a menu and goes to one of the steps.
pub fn open_at(step: Str, menu: Str) -> BrowserTab {
  tab = open_tab("/")
  tab.paste("Your menu", menu)
  tab.click(css("[role=tab]", showing: step))
  tab
}

// Each dish in the preview, as its name and then its prices.
pub fn previewed(tab: BrowserTab) -> List<Text> { tab.texts(css(".menu-line")) }

pub fn read(draft: Draft) -> (Outline, Menu) {
  outline = draft.outline()
  (outline, menu_of(outline, draft))
}

pub fn typed(text: Str) -> Draft {
  var draft = Draft {}
  draft.retype(text)
  draft
}

pub fn verdicts(draft: Draft) -> List<Text> {
  read(draft).1.sections.flat_map(section => section.dishes.map(dish => {
    cost = match judge(dish.item, section.heading) {
      :quoted(quote) => typed_prices(quote.prices)
      :held(_) => "held"
    }

    "{dish.item.name} {cost}"
  }))
}

// The dishes and extras on the card of a menu that nobody has corrected.
pub fn listed(menu: Str) -> List<Text> {
  card_for(menu).courses.flat_map(course => course.listings()).map(summary)
}

// All that's on such a card under its title, line by line. Nothing may be held.
pub fn shown(menu: Str) -> List<Text> {
  expect not verdicts(typed(menu)).any(verdict => verdict.ends_with(" held"))
  card = card_for(menu)
  courses = card.courses.flat_map(course => {
    heading = "# {course.name}{if course.note == "" { "" } else { " - {course.note}" }}"
    plates = course.plates.flat_map(
      plate => [summary(plate.listing)] + plate.extras.map(extra => "  + {summary(extra)}")
    )
    [heading] + plates + course.extras.map(extra => "+ {summary(extra)}")
  })

  card.intro + courses + card.footer.map(line => "Footer: {line}")
}

// Such as "Tom Yum, Cup 5, Bowl 8 [Spicy] - with lime".
fn summary(listing: Listing) -> Text {
  offers =
    listing.offers.map(offer => ", {"{offer.size} ".trim_start()}{typed_prices([offer.now])}")
  marks = listing.marks.map(mark => " [{mark.meaning}]")
  description = if listing.description == "" { "" } else { " - {listing.description}" }
  "{listing.name}{offers.join("")}{marks.join("")}{description}"
}

// A menu with everything chosen, to be raised by an amount with no favorite endings.
pub fn raised(menu: Str, cents: Int) -> Draft {
  var draft = typed(menu)
  (draft.raise.increase, draft.raise.endings) = (:amount(Amount.units(cents)), [])
  draft.choose(draft.outline().entries.map(entry => entry.spot), true)
  draft
}

// The draft once its new prices are kept, which must leave the page as it is, and be undoable.
pub fn kept(draft: Draft) -> Draft {
  var after = copy draft
  expect keep_prices(edit after) and diners_page(after) == diners_page(draft)
  expect after.raise.chosen == []
  var undone = copy after
  undo_keeping(edit undone)
  expect undone == Draft { ..draft, unkept: none }
  after
}
