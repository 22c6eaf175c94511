// Follows made-up menus from their typed text to the downloads, and compares those with a model.
import ../conversion { menu_of, typed_legend }
import ../draft { Draft }
import ../helpers { words_in }
import ../output/money { currency_in, money_for }
import ../output/page { page_of }
import ../reading/outline { outline_of }
import ../reading/roles { roles_of }
import ../reading/scans { scan }
import ../review { left_off }
import ../rules/card { publish }
import ./typing { Dice, made_up }

test "a menu that mixes everything gives the page that the rules call for" (rolls: [u8; 200]) {
  var dice = Dice { rolls }
  typing = made_up(edit dice)
  var draft = Draft {}
  draft.retype(typing.lines.join("\n"))

  scans = scan(draft.lines)
  outline = outline_of(scans, roles_of(scans, draft.roles))
  menu = menu_of(outline, draft)
  card = publish(menu, typed_legend(outline, menu), draft.raise)
  page = page_of(card, draft.theme, money_for(card, currency_in(draft.text())))
  meant = typing.meant
  expect words_in(page.into_text()) == meant.page()

  off = left_off(menu)
  extras = (off.held_extras + off.waiting_extras).map(extra => extra.item.name)
  expect off.sections.map(section => section.heading.name) == meant.left_off([:heading])
  expect off.dishes.map(dish => dish.item.name) == meant.left_off([:dish])
  expect extras.sorted() == meant.left_off([:dish_extra, :section_extra]).sorted()
}
