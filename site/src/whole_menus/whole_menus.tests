// Follows made-up menus from their typed text to the downloads, and compares those with a model.
import csv
import ../conversion { menu_of, typed_legend }
import ../draft { Correction, Draft, Explanation }
import ../helpers { words_in }
import ../output/changes_file { changes_file }
import ../output/money { currency_in, money_for }
import ../output/page { page_of }
import ../reading/outline { Outline, outline_of }
import ../reading/roles { roles_of }
import ../reading/scans { scan }
import ../review { left_off }
import ../rules/card { publish }
import ../rules/changes { changes_on }
import ../rules/marks { Mark }
import ../rules/menu { Menu, Spot }
import ../rules/raise { Amount, Ending, Increase, Percent }
import ./meant { Meant, Rise, Thing }
import ./working { Work, work_on }
import ./typing { Dice, made_up }

fn read(draft: Draft) -> (Outline, Menu) {
  scans = scan(draft.lines)
  outline = outline_of(scans, roles_of(scans, draft.roles))
  (outline, menu_of(outline, draft))
}

fn spot_of(thing: Thing) -> Spot { Spot { line: thing.line, part: thing.part } }

fn explain(edit draft: Draft, symbol: Str, change: fn(Mark) -> Mark) {
  (outline, menu) = read(draft)
  was = typed_legend(outline, menu).first_where(mark => mark.symbol == symbol)
    else panic("the Symbols step offers it")
  draft.explain(Explanation { was, now: change(draft.explained(was)) })
}

fn do_in_draft(edit draft: Draft, work: Work) {
  match work {
    :correct(thing, field, now) => {
      spot = spot_of(thing)
      entry = read(draft).0.entries.first_where(it => it.spot == spot) else panic("it was read")
      draft.correct(Correction { spot, field, was: entry.fields.get(field), now })
    }
    :leave_out(line) => draft.roles[line] = :skip
    :explain(symbol, meaning) => explain(edit draft, symbol, mark => Mark { ..mark, meaning })
    :hide(symbol) => explain(edit draft, symbol, mark => Mark { ..mark, showing: :hidden })
    :set_rise(rise) => {
      draft.raise.increase = if rise.is_percent {
        :percent(Percent.units(rise.by))
      } else {
        :amount(Amount.units(rise.by))
      }

      draft.raise.endings = rise.endings.filter_map(ending => Ending.of(ending))
      draft.raise.rounding = if rise.is_nearest { :nearest } else { :up }
    }
    :choose(thing, _) => draft.choose([spot_of(thing)], true)
    :set_currency(currency) => draft.currency = currency
    :retype(text) => draft.retype(text)
  }
}

// The rows under the heads of the columns.
fn rows_in(sheet: Str, meant: Meant) -> List<List<Text>> {
  csv.rows(sheet.trim_prefix("\u{feff}"), if meant.point == "," { ';' } else { ',' })[1..]
}

fn expect_as_meant(draft: Draft, meant: Meant) {
  (outline, menu) = read(draft)
  card = publish(menu, typed_legend(outline, menu).map(mark => draft.explained(mark)), draft.raise)
  money = money_for(card, draft.currency else currency_in(draft.text()))
  expect words_in(page_of(card, draft.theme, money).into_text()) == meant.page()
  expect rows_in(changes_file(changes_on(card), money.currency), meant) == meant.changes()

  off = left_off(menu)
  extras = (off.held_extras + off.waiting_extras).map(extra => extra.item.name)
  expect off.sections.map(section => section.heading.name) == meant.left_off([:heading])
  expect off.dishes.map(dish => dish.item.name) == meant.left_off([:dish])
  expect extras.sorted() == meant.left_off([:dish_extra, :section_extra]).sorted()
}

test "a menu that mixes everything is right as it's typed, and after corrections and a raise" (
  rolls: [u8; 256],
) {
  // Each place to start in the rolls gives another menu.
  var dice = Dice { rolls, used: 32 * each(0..8) }, draft = Draft {}
  var typing = made_up(edit dice)
  draft.retype(typing.lines.join("\n"))
  expect_as_meant(draft, typing.meant)

  for work in work_on(edit typing, edit dice) { do_in_draft(edit draft, work) }
  expect_as_meant(draft, typing.meant)
}
