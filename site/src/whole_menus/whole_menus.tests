// Follows made-up menus from their typed text to the downloads, and compares those with a model.
import csv
import random
import test_tabs { BrowserTab, css }
import ../conversion { card_of, diners_page, menu_file, typed_legend }
import ../draft { Correction, Draft, Explanation }
import ../following { retype }
import ../helpers { changed_numbers, go_to, notices, open_at, read, words_in }
import ../keeping { keep_prices }
import ../output/changes_file { changes_file }
import ../reading/fields { Field }
import ../review { left_off }
import ../rules/changes { changes_on }
import ../rules/marks { Mark }
import ../rules/menu { Spot }
import ../rules/raise { Amount, Ending, Percent }
import ./meant { Kind, Meant, Rise, Thing }
import ./working { Work, work_on }
import ./typing { Dice, made_up }

fn spot_of(thing: Thing) -> Spot { Spot { line: thing.line, part: thing.part } }

fn explain(edit draft: Draft, symbol: Str, change: fn(Mark) -> Mark) {
  (outline, menu) = read(draft)
  was = typed_legend(outline, menu).first_where(mark => mark.symbol == symbol)
    else panic("the Symbols step offers it")
  draft.explain(Explanation { was, now: change(draft.explained(was)) })
}

fn do_in_draft(edit draft: Draft, work: Work) {
  match work {
    :correct(thing, field, now) => {
      spot = spot_of(thing)
      entry = read(draft).0.entries.first_where(it => it.spot == spot) else panic("it was read")
      draft.correct(Correction { spot, field, was: entry.fields.get(field), now })
    }
    :leave_out(line) => draft.roles[line] = :skip
    :explain(symbol, meaning) => explain(edit draft, symbol, mark => Mark { ..mark, meaning })
    :hide(symbol) => explain(edit draft, symbol, mark => Mark { ..mark, showing: :hidden })
    :set_rise(rise) => {
      draft.raise.increase = if rise.is_percent {
        :percent(Percent.units(rise.by))
      } else {
        :amount(Amount.units(rise.by))
      }

      draft.raise.endings = rise.endings.filter_map(ending => Ending.of(ending))
      draft.raise.rounding = if rise.is_nearest { :nearest } else { :up }
    }
    :choose(thing, _) => draft.choose([spot_of(thing)], true)
    :type_new(thing, _, text) => draft.set_new_price(spot_of(thing), text)
    :set_currency(currency) => draft.currency = currency
    :retype(text) => retype(edit draft, text)
  }
}

// The rows under the heads of the columns.
fn rows_in(sheet: Str, meant: Meant) -> List<List<Text>> {
  csv.rows(sheet.trim_prefix("\u{feff}"), if meant.point == "," { ';' } else { ',' })[1..]
}

fn expect_as_meant(draft: Draft, meant: Meant) {
  (outline, menu) = read(draft)
  card = card_of(outline, draft)
  expect words_in(menu_file(card, draft)) == meant.page()
  expect rows_in(changes_file(changes_on(card), draft.page_currency()), meant) == meant.changes()

  off = left_off(menu)
  extras = (off.held_extras + off.waiting_extras).map(extra => extra.item.name)
  expect off.sections.map(section => section.heading.name) == meant.left_off([:heading])
  expect off.dishes.map(dish => dish.item.name) == meant.left_off([:dish])
  expect extras.sorted() == meant.left_off([:dish_extra, :section_extra]).sorted()
}

test "a menu that mixes everything is right as it's typed, and after corrections and a raise" (
  rolls: [u8; 256],
) {
  // Each place to start in the rolls gives another menu.
  var dice = Dice { rolls, used: 32 * each(0..8) }, draft = Draft {}
  var typing = made_up(edit dice)
  retype(edit draft, typing.lines.join("\n"))
  expect_as_meant(draft, typing.meant)

  for work in work_on(edit typing, edit dice) { do_in_draft(edit draft, work) }
  expect_as_meant(draft, typing.meant)
}

test "keeping such a menu's raise rewrites just its chosen prices, and leaves the page" (
  rolls: [u8; 256],
) {
  set_time_limit(120s)
  var dice = Dice { rolls, used: 64 * each(0..4) }, draft = Draft {}
  var typing = made_up(edit dice)
  typed = copy typing.meant.things
  retype(edit draft, typing.lines.join("\n"))
  for work in work_on(edit typing, edit dice) { do_in_draft(edit draft, work) }

  (meant, text) = (typing.meant, draft.text())
  expect keep_prices(edit draft)
  expect words_in(diners_page(draft)) == meant.page()
  expect changed_numbers(text, draft.text()).sorted() == meant.rewritten(typed).sorted()
  sheet = changes_file(draft.kept?.changes else [], draft.currency else :plain)
  expect rows_in(sheet, meant) == meant.changes()
}

// The rest does the same work through the steps themselves.

// The step that has a field, and the field's label there.
table place_of(kind: Kind, field: Field) -> (Str, Str) {
  :heading | :name        => ("Sections", "Name")
  :heading | :description => ("Sections", "Note")
  :heading | :symbols     => ("Sections", "Symbols")
  :heading | :price       => ("Sections", "Shared price")
  :heading | :sizes       => ("Sizes", "Size columns")
  :dish    | :name        => ("Dishes", "Name")
  :dish    | :description => ("Dishes", "Description")
  :dish    | :symbols     => ("Dishes", "Symbols")
  :dish    | :price       => ("Dishes", "Price")
  :dish    | :sizes       => ("Sizes", "Own sizes")
  _        | :name        => ("Extras", "Name")
  _        | :symbols     => ("Extras", "Symbols")
  _        | _            => ("Extras", "Price")
}

fn open_sections(tab: BrowserTab) {
  for name in tab.texts(css("details:not([open]) h3")) { tab.click(css("summary h3", text: name)) }
}

fn set_rise(tab: BrowserTab, rise: Rise) {
  go_to(tab, "Raise")
  tab.click(if rise.is_percent { "Percent" } else { "Amount" })
  tab.type(
    "Raise by",
    if rise.is_percent { "{Percent.units(rise.by)}" } else { "{Amount.units(rise.by)}" },
  )
  if rise.is_nearest { tab.type("Then round", "To the nearest ending") }
  for ending in [0, 49, 50, 95] {
    button = ".{ending.zero_pad(2)}"
    if (tab.attribute(button, "aria-pressed") == "true") != rise.endings.has(ending) {
      tab.click(button)
    }
  }
}

// `lines` are as they were first pasted.
fn do_in_tab(tab: BrowserTab, work: Work, lines: [Text]) {
  match work {
    :correct(thing, field, now) => {
      (step, label) = place_of(thing.kind, field)
      go_to(tab, step)
      open_sections(tab)
      tab.type("{label} of {thing.name}", now)
    }
    :leave_out(line) => {
      go_to(tab, "Sections")
      row = lines[..line].count(text => text != "")
      tab.type(css(".lines > li:nth-child({row}) select"), "Leave out")
    }
    :explain(symbol, meaning) => {
      go_to(tab, "Symbols")
      tab.type("Meaning of {symbol}", meaning)
    }
    :hide(symbol) => {
      go_to(tab, "Symbols")
      tab.type("How {symbol} is shown", "Leave off")
    }
    :set_rise(rise) => set_rise(tab, rise)
    // What has no price to raise has no row.
    :choose(_, row) => for label in tab.texts(css(".prices label")) {
      if label.trim_suffix(" (held)") == row { tab.click(css(".prices label", text: label)) }
    }
    :type_new(_, row, text) => for label in tab.texts(css(".prices label")) {
      if label.trim_suffix(" (held)") == row { tab.type("New price of {label}", text) }
    }
    :set_currency(currency) => {
      go_to(tab, "Download")
      tab.type("Write prices as", currency.label)
    }
    :retype(text) => {
      go_to(tab, "Paste")
      tab.press_in("Your menu", "control+a")
      if text == "" { tab.press("backspace") } else { tab.paste("Your menu", text) }
    }
  }
}

fn without_spaces(text: Str) -> Text { text.replace("\u{a0}", "").words().list().join("") }

test "the steps take such a menu to the same preview, reminders and downloads" with test_tabs {
  set_time_limit(120s)
  var rng = random.new(each(1..=8))
  var dice = Dice { rolls: List.filled_by(256, _ => u8(rng.below(256))) }
  var typing = made_up(edit dice)
  lines = copy typing.lines
  tab = open_at("Sections", lines.join("\n"))
  for work in work_on(edit typing, edit dice) { do_in_tab(tab, work, lines) }

  meant = typing.meant
  tab.reload()
  go_to(tab, "Download")
  expect without_spaces(tab.texts(css(".screen"))[0]) == without_spaces(meant.page())
  reminders = notices(tab).join(" ")
  expect meant.left_off([:heading, :dish, :dish_extra, :section_extra])
    .all(name => reminders.contains(name))

  tab.click("Download the menu page")
  expect words_in(tab.downloads()[0].text()) == meant.page()
  if meant.changes().is_empty() {
    expect tab.is_visible("No prices were raised, so there's nothing to list.")
  } else {
    tab.click("Download the price changes")
    expect rows_in(tab.downloads()[1].text(), meant) == meant.changes()
  }
}
