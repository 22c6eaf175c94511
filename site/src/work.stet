// The owner's draft, which is saved in her browser, and all that follows from it. Other files can
// change it only by calling the functions here.
import storage
import widgets/toasts
import ./by_hand { to_change_by_hand }
import ./conversion { card_from, legend_of, menu_file, menu_of, money_of, typed_legend }
import ./draft { Correction, Draft, Explanation }
import ./following
import ./gifts { Notice, notices_in }
import ./keeping { keep_prices, repricings_in, set_dismissed, undone }
import ./output/layout { Theme }
import ./output/money { Currency }
import ./reading/fields { Field, Fields }
import ./reading/outline { outline_of, title_spot }
import ./reading/roles { Role, read_lines }
import ./review { extras_in, has_unused_price, has_unused_sizes, left_off }
import ./rules/changes { changes_on }
import ./rules/marks { Mark }
import ./rules/menu { Section, Spot }
import ./rules/raise { Ending, Increase, Rounding }
import ./rules/slips { Watch, recovered_among, slips_among, tags_on }

pub const sample: Str = embed "sample.txt"

live store = storage.slot("draft", Draft {})

pub live draft = @store.value
live lines = @draft.lines
live chosen_roles = @draft.roles
live price_corrections = @draft.corrections.filter(it => it.field == :price)

pub live text = @draft.text()

// The stages of `diners_page`, which conversion.stet lists. The first two are slow, so they're
// given only the parts of the draft that they go by.
pub live reading = read_lines(@lines, @chosen_roles)
pub live outline = outline_of(@reading, @price_corrections)
pub live menu = menu_of(@outline, @draft)
live typed_marks = typed_legend(@outline, @menu)
pub live card = card_from(@menu, @typed_marks, @draft)

pub fn page() -> Text { menu_file(@card, @draft) }

pub live items = @menu.items()
pub live legend = legend_of(@typed_marks, @draft)
pub live money = money_of(@card, @draft)
pub live with_unused_price = @menu.sections.filter(has_unused_price)
pub live with_unused_sizes = @menu.sections.filter(has_unused_sizes)
pub live off_page = left_off(@menu)
pub live held = @off_page.dishes
pub live extras = @menu.sections.flat_map(extras_in)
pub live held_extras = @off_page.held_extras
pub live unexplained = @legend.filter(mark => mark.needs_explaining())
pub live notices = notices_in(@draft, @outline)
pub live by_hand = to_change_by_hand(@price_corrections, @outline, @menu)
pub live changes = changes_on(@card)
pub live can_keep = not repricings_in(@menu, @draft.raise).is_empty()

// The last step lists the raise that was last kept, until a new one would change the page.
pub live is_listing_kept = @changes.is_empty() and @draft.kept is not none
pub live listed_changes = if @is_listing_kept { @draft.kept?.changes else [] } else { @changes }
live watches = @draft.kept?.watches else []
live tags = if @watches.is_empty() { [] } else { tags_on(@card) }
pub live slips = slips_among(@watches, @tags)
pub live is_empty = @reading.scans.is_empty()

live fields_by_spot = Map.of(@outline.entries, entry => (entry.spot, entry.fields))

// What was read at a spot, before any corrections. A row that's about to go has nothing.
pub fn fields_at(spot: Spot) -> Fields {
  if spot == title_spot { return Fields { name: @outline.title } }
  @fields_by_spot.get(spot) else Fields {}
}

pub fn section_at(line: Int) -> Section? {
  @menu.sections.first_where(section => section.heading.spot.line == line)
}

pub fn role_of(line: Int) -> Role? {
  @reading.roles[try @reading.scans.find_where(scan => scan.line.id == line)]
}

// The name of the last dish before a spot, if that's in the same section.
pub fn dish_above(spot: Spot) -> Text? {
  above = @outline.entries[..try @outline.entries.find_where(entry => entry.spot == spot)]
  entry = try above.last_where(entry => entry.kind is :heading | :dish)
  if entry.kind == :dish { @draft.corrected(entry.spot, :name, entry.fields.name) } else { none }
}

// Every change goes through here, but for keeping, undoing that and starting over.
fn change(make_change: pure fn(edit Draft)) {
  // A price that has recovered is watched again before the change that could take it back.
  recovered = recovered_among(@watches, @tags)
  @store.change(it => {
    set_dismissed(edit it, recovered, false)
    before: Draft? = if it.unkept is none { none } else { copy it }
    make_change(edit it)
    if before != it { it.unkept = none }
  })
}

pub fn choose_role(line: Int, role: Role) {
  change(it => following.choose_role(edit it, line, role))
}

pub fn correct(spot: Spot, field: Field, now: Str) {
  correction = Correction { spot, field, was: fields_at(spot).get(field), now }
  change(it => it.correct(correction))
}

pub fn dismiss(notice: Notice) { change(it => it.dismiss(notice)) }

pub fn dismiss_by_hand(spot: Spot) { change(it => it.dismiss_by_hand(spot)) }

pub fn dismiss_slips(watched: [Watch]) { change(it => set_dismissed(edit it, watched, true)) }

pub fn explain(now: Mark) {
  was = copy (@typed_marks.first_where(mark => mark.symbol == now.symbol) else return)
  change(it => it.explain(Explanation { was, now }))
}

pub fn choose(spots: [Spot], is_chosen: Bool) { change(it => it.choose(spots, is_chosen)) }

pub fn set_new_price(spot: Spot, text: Str) { change(it => it.set_new_price(spot, text)) }

pub fn set_increase(increase: Increase) { change(it => it.raise.increase = increase) }

pub fn set_rounding(rounding: Rounding) { change(it => it.raise.rounding = rounding) }

pub fn set_ending(ending: Ending, is_favorite: Bool) {
  change(it => {
    it.raise.endings.retain(other => other != ending)
    if is_favorite { it.raise.endings.push(ending) }
  })
}

pub fn set_theme(theme: Theme) { change(it => it.theme = theme) }

pub fn set_currency(currency: Currency) { change(it => it.currency = currency) }

pub fn retype(text: Str) {
  // Another tab may have saved a newer draft than the one that's shown.
  (shown, known) = (copy @draft, copy @outline)
  change(it => following.retype(edit it, text, known: if it == shown { known } else { none }))
}

pub fn keep() {
  if not @store.change(it => keep_prices(edit it)) {
    toasts.show("Nothing was changed, since a price of a million or more can't be kept.")
  }
}

pub fn undo_keep() { @store.change(it => it = undone(it)) }

// Undo may itself replace some work, so it can be undone in turn.
pub action start_over() {
  overlap if running

  var aside = exchange(Draft {}), notice = "Your menu was cleared."
  while aside != Draft {} and await toasts.show_with_button(notice, "Undo") {
    aside = exchange(aside)
    notice = "Your other menu is back, in place of this one."
  }
}

fn exchange(other: Draft) -> Draft {
  @store.change(it => replace(edit it, Draft { ..other, unkept: none }))
}
