// Helpers that several files of tests share.
import test_tabs { BrowserTab, css, open_tab }
import ./conversion { card_for, card_of, diners_page, menu_of }
import ./draft { Correction, Draft }
import ./following { retype }
import ./gifts { Notice, notices_in }
import ./keeping { keep_prices, undone }
import ./reading/fields { Field }
import ./reading/outline { Entry, Outline }
import ./reading/prices { typed_prices }
import ./reading/scans { Line }
import ./rules/card { Listing }
import ./rules/menu { Item, Menu, Spot }
import ./rules/quote { judge }
import ./rules/raise { Amount }

// How many of something a made-up menu has.
pub type Count = Int where 0 <= it <= 3

// The choice that a generated number stands for.
pub fn pick(choices: [Text], number: Int) -> Text { choices[number.floor_mod(choices.size)] }

// The words in a page's body, with one space for each run of tags and spaces.
pub fn words_in(html: Str) -> Text {
  body = html.cut_text("<body").1 else panic("a page has a body")
  text = body.split('<').list().map(part => part.cut('>').1 else "").join(" ")
  text.words().list().join(" ")
}

// Opens the page, pastes a menu and goes to one of the steps.
pub fn open_at(step: Str, menu: Str) -> BrowserTab {
  tab = open_tab("/")
  tab.paste("Your menu", menu)
  go_to(tab, step)
  tab
}

pub fn go_to(tab: BrowserTab, step: Str) { tab.click(css("[role=tab]", showing: step)) }

// Pastes a new version over the old one in a single change, and goes to the last step.
pub fn paste_over(tab: BrowserTab, menu: Str) {
  go_to(tab, "Paste")
  tab.press_in("Your menu", "control+a")
  if menu == "" { tab.press("backspace") } else { tab.paste("Your menu", menu) }
  go_to(tab, "Download")
}

// Presses `choice` in the Raise step, and raises by an amount with no favorite endings.
pub fn raise_by(tab: BrowserTab, choice: Str, amount: Str) {
  go_to(tab, "Raise")
  for target in [choice, ".50", ".95", "Amount"] { tab.click(target) }
  tab.type("Raise by", amount)
}

pub fn download(tab: BrowserTab, what: Str, name: Str) -> Text {
  tab.click("Download {what}")
  file = tab.downloads().last() else panic("a file was downloaded")
  expect file.name == name
  file.text()
}

// Downloads the list of changes, and gives the rows under its heads.
pub fn rows(tab: BrowserTab) -> List<Text> {
  go_to(tab, "Download")
  download(tab, "the price changes", "price-changes.csv").lines()[1..].map(row => "{row}")
}

// What the last step warns of.
pub fn notices(tab: BrowserTab) -> List<Text> { tab.texts(css(".reminder p")) }

// Each dish in the preview, with all that's shown of it.
pub fn dishes(tab: BrowserTab) -> List<Text> { tab.texts(css(".menu-dish")) }

// Each dish in the preview, as its name and then its prices.
pub fn previewed(tab: BrowserTab) -> List<Text> { tab.texts(css(".menu-line")) }

// What's in each New field of the Raise step.
pub fn new_prices(tab: BrowserTab) -> List<Text> {
  tab.texts(css(".prices tr:has(.after) label")).map(row => tab.value("New price of {row}"))
}

pub fn read(draft: Draft) -> (Outline, Menu) {
  outline = draft.outline()
  (outline, menu_of(outline, draft))
}

// The lines of a text, with their numbers as their ids.
pub fn lines_of(text: Str) -> List<Line> {
  texts = text.lines()
  List.filled_by(texts.size, at => Line { id: at + 1, text: texts[at] })
}

pub fn typed(text: Str) -> Draft {
  var draft = Draft {}
  retype(edit draft, text)
  draft
}

pub fn ids_in(draft: Draft) -> List<Int> { draft.lines.map(line => line.id) }

pub fn items_in(draft: Draft) -> List<Item> { menu_of(draft.outline(), draft).items() }

// The symbols that she added and has to be told of.
pub fn symbol_notices(draft: Draft) -> List<Notice> { notices_in(draft, draft.outline()) }

// Types in a field of the first thing that has this name.
pub fn type_in(edit draft: Draft, name: Str, field: Field, now: Str) {
  entry = entry_named(draft, name)
  draft.correct(Correction { spot: entry.spot, field, was: entry.fields.get(field), now })
}

pub fn choose_all(edit draft: Draft) {
  draft.choose(draft.outline().entries.map(entry => entry.spot), true)
}

pub fn verdicts(draft: Draft) -> List<Text> {
  read(draft).1.sections.flat_map(section => section.dishes.map(dish => {
    cost = match judge(dish.item, section.heading) {
      :quoted(quote) => typed_prices(quote.prices)
      :held(_) => "held"
    }

    "{dish.item.name} {cost}"
  }))
}

// The price of a line that's made a dish under a shared price of 14, or else "held".
pub fn verdict_under_shared_price(line: Str) -> Text {
  var draft = typed("CURRIES - all 14\n{line}")
  draft.roles[2] = :dish
  verdicts(draft)[0].cut_last(' ').1 else panic("a verdict follows the name")
}

// The dishes and extras on the card of a menu that nobody has corrected.
pub fn listed(menu: Str) -> List<Text> {
  card_for(menu).courses.flat_map(course => course.listings()).map(summary)
}

// All that's on such a card under its title, line by line. Nothing may be held.
pub fn shown(menu: Str) -> List<Text> { shown_in(typed(menu)) }

pub fn shown_in(draft: Draft) -> List<Text> {
  expect not verdicts(draft).any(verdict => verdict.ends_with(" held"))
  card = card_of(draft.outline(), draft)
  courses = card.courses.flat_map(course => {
    heading = "# {course.name}{if course.note == "" { "" } else { " - {course.note}" }}"
    plates = course.plates.flat_map(
      plate => [summary(plate.listing)] + plate.extras.map(extra => "  + {summary(extra)}")
    )
    [heading] + plates + course.extras.map(extra => "+ {summary(extra)}")
  })

  card.intro + courses + card.footer.map(line => "Footer: {line}")
}

// Such as "Tom Yum, Cup 5, Bowl 8 [Spicy] - with lime".
fn summary(listing: Listing) -> Text {
  offers =
    listing.offers.map(offer => ", {"{offer.size} ".trim_start()}{typed_prices([offer.now])}")
  marks = listing.marks.map(mark => " [{mark.meaning}]")
  description = if listing.description == "" { "" } else { " - {listing.description}" }
  "{listing.name}{offers.join("")}{marks.join("")}{description}"
}

// A menu with everything chosen, to be raised by an amount with no favorite endings.
pub fn raised(menu: Str, cents: Int) -> Draft {
  var draft = typed(menu)
  (draft.raise.increase, draft.raise.endings) = (:amount(Amount.units(cents)), [])
  choose_all(edit draft)
  draft
}

// Where the first thing of this name was read.
pub fn spot_named(draft: Draft, name: Str) -> Spot { entry_named(draft, name).spot }

fn entry_named(draft: Draft, name: Str) -> Entry {
  draft.outline().entries.first_where(it => it.fields.name == name) else panic("it's on the menu")
}

// The draft once its new prices are kept, which must leave the page as it is, and be undoable.
pub fn kept(draft: Draft) -> Draft {
  var after = copy draft
  expect keep_prices(edit after) and diners_page(after) == diners_page(draft)
  expect after.raise.chosen == []
  expect undone(after) == Draft { ..draft, unkept: none }
  after
}

// A menu's text once every price has gone up by 5 percent, to .50 or .95, and that's been kept.
pub fn kept_with_all(menu: Str) -> Text {
  var draft = typed(menu)
  choose_all(edit draft)
  kept(draft).text()
}

// The numbers that differ between two texts, such as ("9", "9.50"). Nothing else may.
pub fn changed_numbers(before: Str, after: Str) -> List<(Text, Text)> {
  (was, now) = (numbers_apart(before), numbers_apart(after))
  expect was.0 == now.0
  List.filled_by(was.1.size, at => (was.1[at], now.1[at])).filter(pair => pair.0 != pair.1)
}

// The text with a # for each number, and the numbers.
fn numbers_apart(text: Str) -> (Text, List<Text>) {
  var rest = "", numbers = List<Text>(), is_in_number = false
  chars = text.char_list()
  for at, c in chars {
    is_mark = is_in_number and c is '.' | ',' and chars.get(at + 1)?.is_digit() == true
    if c.is_digit() and not is_in_number {
      rest.add("#")
      numbers.push("")
    }

    is_in_number = c.is_digit() or is_mark
    if is_in_number { numbers[numbers.size - 1].push_char(c) } else { rest.push_char(c) }
  }

  (rest, numbers)
}
