// Decides what each line is for. These are only guesses, and the owner can overrule any of them.
import ./clues {
  could_share_price, gives_hours, has_dish_to_share, has_dishes_below, has_footer_word,
  has_ordinary_dishes, has_section_remarks, heads_with_extras, is_about_all, is_serving_note,
  is_title, may_hide_price, names_section, past_hours, sure_dishes,
}
import ./dishes { is_shouted }
import ./extras { is_extras_line }
import ./headings { is_size_list, read_note }
import ./legend { is_remark_on_codes, read_legend }
import ./numbering { could_be_numbered_dish, numbered_dishes, with_numbers_in_names }
import ./scans { Line, Scan, scan_lines }
import ./sizes { known_sizes }
import ./symbols { is_mark }
import ./times { is_weekday }
import ./tokens { is_code }

pub table Role  | label: Str {
  title         | "Restaurant name"
  heading       | "Section"
  note          | "Note"
  sizes         | "Sizes or prices"
  dish          | "Dish"
  description   | "Description"
  dish_extra    | "Extra for dish"
  section_extra | "Extra for section"
  legend        | "Symbol key"
  footer        | "Footer"
  skip          | "Leave out"
}

// What the lines above have settled, and the menu's habits.
type Context {
  is_menu_shouted: Bool,
  previous: Role? = none,
  is_in_section: Bool = false,
  has_shared_price: Bool = false,
  // The position of the section's latest dish.
  dish: Size? = none,
  is_dish_priced: Bool = false,
  is_dish_dotted: Bool = false,
  // Whether the section's first dish is in ordinary case. If it's a "BLT", the last answer stands.
  are_dishes_ordinary: Bool = false,
  // The ids of the lines that made the section's priced heading a sure one.
  sure_dishes: Set<Int> = Set(),
}

// Each line that has something on it, and its role at the same position.
pub data Reading { scans: List<Scan>, roles: List<Role> }

// `chosen` has the roles that the owner has chosen, by the lines' ids.
pub fn read_lines(lines: [Line], chosen: Map<Int, Role> = Map()) -> Reading {
  scans = scan_lines(lines, chosen)
  roles = roles_of(scans, chosen)
  Reading { scans, roles }
}

fn roles_of(scans: [Scan], chosen: Map<Int, Role>) -> List<Role> {
  roles = guess_roles(scans, chosen)
  as_dishes = List.filled_by(scans.size, at => {
    is_guess = not chosen.has(scans[at].line.id)
    if is_guess and could_be_numbered_dish(scans, at, roles[at]) { Role.dish } else { roles[at] }
  })

  numbered = numbered_dishes(scans, as_dishes)
  if numbered.is_empty() { return roles }

  // Names with no price may show that a line is a heading, but they mustn't hide one.
  var settled = copy chosen
  for at, scan in scans {
    if numbered.has(at) {
      settled[scan.line.id] = as_dishes[at]
    } else if roles[at] == :heading {
      settled[scan.line.id] = :heading
    }
  }

  guess_roles(with_numbers_in_names(scans, numbered), settled)
}

fn guess_roles(scans: [Scan], chosen: Map<Int, Role>) -> List<Role> {
  is_menu_shouted = are_most_priced(scans, at => scans[at].is_shouted())
  roles = read_roles(scans, chosen, is_menu_shouted)
  if not is_menu_shouted or are_most_priced(scans, at => prices_shouted_dish(scans, roles, at)) {
    return roles
  }

  // It was the headings that were in capitals, and not the dishes.
  read_roles(scans, chosen, false)
}

// Whether most of the lines that have a name and a price, and at least three, pass a test.
fn are_most_priced(scans: [Scan], passes: fn(Size) -> Bool) -> Bool {
  priced = List
    .filled_by(scans.size, at => at)
    .filter(at => scans[at].has_price() and not scans[at].is_only_prices())
  2 * priced.count(at => passes(at)) > max(priced.size, 4)
}

// A heading in capitals counts only if the first dish under it is in capitals too.
fn prices_shouted_dish(scans: [Scan], roles: [Role], at: Size) -> Bool {
  distance = if roles[at] is :heading | :note { roles[at..].find(:dish) else 0 } else { 0 }
  scans[at].is_shouted() and scans[at + distance].is_shouted()
}

fn read_roles(scans: [Scan], chosen: Map<Int, Role>, is_menu_shouted: Bool) -> List<Role> {
  var context = Context { is_menu_shouted }, roles = List<Role>()
  for at, scan in scans {
    role = chosen.get(scan.line.id) else context.guess(scans, at)
    context.follow(scans, at, role)
    roles.push(role)
  }

  roles
}

fn Context.follow(edit self, scans: [Scan], at: Size, role: Role) {
  scan = scans[at]
  match role {
    :skip => return
    :heading => {
      (@is_in_section, @dish) = (true, none)
      @has_shared_price = scan.heading.price != ""
      @sure_dishes = sure_dishes(scan, scans[at + 1..])
    }
    :dish => {
      if @dish is none and not scan.could_be_initials() {
        @are_dishes_ordinary = scan.is_in_ordinary_case()
      }

      (@is_in_section, @dish, @is_dish_priced) = (true, at, scan.has_price())
      @is_dish_dotted = scan.has_leader()
    }
    :note if read_note(scan.tokens).price != "" => @has_shared_price = true
    :sizes if @dish is none =>
      (@is_in_section, @has_shared_price) = (true, @has_shared_price or scan.has_price())
    :sizes | :description if scan.has_price() => @is_dish_priced = true
    else => {}
  }

  @previous = role
}

// Dishes that share a price go by their own case, so that no section further down can change them.
fn Context.are_dishes_shouted(self) -> Bool {
  @is_menu_shouted and not (@has_shared_price and @dish is not none and @are_dishes_ordinary)
}

fn Context.guess(self, scans: [Scan], at: Size) -> Role {
  (scan, below) = (scans[at], scans[at + 1..])
  if @is_like_legend(scan, below) { return @legend_role(scans, at) }
  if at == 0 and is_title(scan, below) { return :title }
  if gives_hours(scan, below) { return @hours_role(scans, at) }
  if known_sizes(scan.tokens) is not none { return :sizes }
  if @is_sure_dish(scan) or @is_dish_in_doubt(scan, below) { return :dish }
  if @introduces_sure_dishes(scan) { return :note }
  if @is_heading(scan, below) { return :heading }
  if not @is_in_section { return @opening_role(scan, below) }

  if is_about_all(scan) and not @is_footer(scan, below) { return :note }
  if is_extras_line(scan.tokens) { return @extra_role(scans, at) }
  if scan.is_only_prices() and scan.dish.description is "" | "each" { return :sizes }
  if @is_priced_size(scans, at) { return :sizes }
  if @is_footer(scan, below) { return :footer }

  dish = scans[@dish else return @first_role(scan)]
  if @describes(scan, dish) { return :description }
  if scan.has_price() or scan.is_like_name() { :dish } else { :note }
}

fn Context.is_like_legend(self, scan: Scan, below: [Scan]) -> Bool {
  if scan.tokens.size > 1 and scan.tokens.all(is_mark) { return true }
  if scan.is_only_denial() and not scan.is_set_apart() { return true }
  marks = read_legend(scan.tokens)
  if marks.is_empty() or scan.has_sure_price() { return false }
  if scan.is_hours and is_weekday(scan.tokens[0]) { return false }
  if scan.tokens.any(token => token.kind is :equals) or not scan.is_like_name() { return true }

  // What's left may be a dish, such as "*Green Curry 14" or "BLT - bacon and lettuce".
  if scan.has_price() { return false }
  if marks.size > 1 or scan.tokens[1].is_lowercase() or not @is_in_section { return true }
  is_after_dishes =
    not below.any(other => other.has_price()) and (scan.is_set_apart() or not @has_shared_price)
  is_after_dishes or @previous is some(:legend | :footer)
}

// A line that starts with a symbol may only be a remark, which mustn't become what that means.
fn Context.legend_role(self, scans: [Scan], at: Size) -> Role {
  scan = scans[at]
  is_remark = scan.tokens.all(is_mark) or is_remark_on_codes(scan.tokens)
  dish = scans[@dish else return if is_remark { :note } else { :legend }]
  is_at_end = not scans[at + 1..].any(other => other.has_price())
  if not scan.is_set_apart() and @previous is some(:dish | :description | :sizes | :dish_extra) {
    if is_remark or (not is_at_end and is_indented_remark(scan, dish)) { return :description }
  }

  if not is_remark { :legend } else if is_at_end { :footer } else { :note }
}

// "* cooked to order" is a footnote if the dish above it has a star.
fn is_indented_remark(scan: Scan, dish: Scan) -> Bool {
  [mark] = read_legend(scan.tokens)[..] else return false
  is_footnote = not is_code(mark.symbol) and dish.dish.symbols.contains(mark.symbol)
  scan.indent > dish.indent and not (is_footnote or scan.tokens[1].kind is :equals)
}

// Hours are never a dish. They may be part of a heading, as in "HAPPY HOUR 4-6PM", or describe a
// dish.
fn Context.hours_role(self, scans: [Scan], at: Size) -> Role {
  (scan, below) = (scans[at], scans[at + 1..])
  dish = @dish else {
    is_subheading = scan.is_set_apart() and (scan.is_decorated or names_section(scan))
    return if (is_subheading or not @is_in_section) and @is_heading(scan, below) {
      :heading
    } else {
      :note
    }
  }

  is_parted = @previous == :legend or scans[dish + 1..at + 1].any(other => other.is_set_apart())
  if is_parted and not has_dishes_below(scan, below, @has_shared_price) { return :footer }
  if @is_heading(scan, below) { return :heading }
  if @previous == :footer { return :footer }
  if @describes(scan, scans[dish]) and not is_about_all(scan) { :description } else { :note }
}

// The role of a line that comes before any heading or dish.
fn Context.opening_role(self, scan: Scan, below: [Scan]) -> Role {
  if not (scan.has_sure_price() or @starts_dishes(scan, below)) { return :note }
  is_surcharge = scan.tokens.any(token => token.is_surcharge()) and is_extras_line(scan.tokens)
  if not is_surcharge { return :dish }
  if is_about_all(scan) { :note } else { :section_extra }
}

fn Context.starts_dishes(self, scan: Scan, below: [Scan]) -> Bool {
  is_over_dish = below.first() is some(next) and next.has_price() and not next.is_set_apart()
  scan.has_price() and scan.is_like_name() and (is_over_dish or @previous is none)
}

// Where the section's dishes turn out to be in capitals, these lines are their descriptions.
fn Context.is_sure_dish(self, scan: Scan) -> Bool {
  @sure_dishes.has(scan.line.id) and (@dish is none or not @are_dishes_shouted())
}

// Under a shared price, a line that may have a price of its own is a dish, so that it's held. After
// the dishes, it may be a heading or an address.
fn Context.is_dish_in_doubt(self, scan: Scan, below: [Scan]) -> Bool {
  if not (@has_shared_price and may_hide_price(scan)) { return false }
  is_closing = has_footer_word(scan) or @previous is some(:legend | :footer)
  not (is_closing and @is_footer(scan, below))
    and not (scan.is_set_apart() and @is_heading(scan, below))
}

fn Context.awaits_sure_dishes(self) -> Bool { @dish is none and not @sure_dishes.is_empty() }

// Whether this is a sentence between a sure heading and its first dish.
fn Context.introduces_sure_dishes(self, scan: Scan) -> Bool {
  if not @awaits_sure_dishes() or scan.is_set_apart() or is_size_list(scan.tokens) { return false }
  if scan.has_price() {
    return scan.has_full_stop() and not is_extras_line(scan.tokens)
  }

  scan.is_in_ordinary_case() or is_serving_note(scan) or not scan.is_like_name()
}

fn Context.is_heading(self, scan: Scan, below: [Scan]) -> Bool {
  // "BBQ RIBS" mustn't leave a sure heading with no dishes, though "SOUPS" may.
  is_first_under = @awaits_sure_dishes() and not scan.is_set_apart()
  if is_first_under and not (names_section(scan) or has_section_remarks(scan)) { return false }

  // "ALL TACOS $3" belongs to a heading above it that's still waiting for its dishes.
  if is_about_all(scan) and @is_in_section and @dish is none { return false }
  if not sure_dishes(scan, below).is_empty() { return true }

  name = scan.heading.name
  if below.is_empty() or name == "" or scan.count_words(name) > 5 { return false }
  if is_about_all(scan) { return false }
  if is_extras_line(scan.tokens) { return @stands_out(scan) and heads_with_extras(scan, below) }
  if has_section_remarks(scan) { return true }
  if scan.has_price() { return @is_priced_heading(scan, below) }
  @is_plain_heading(scan, past_hours(scan, below))
}

// A line with a price is a heading only if there are dishes under it to share that.
fn Context.is_priced_heading(self, scan: Scan, below: [Scan]) -> Bool {
  lines = past_hours(scan, below)
  dishes = if is_about_all(lines[0]) or is_serving_note(lines[0]) { lines[1..] } else { lines }
  end = dishes.find_where(dish => not could_share_price(dish, scan)) else dishes.size
  sharing = dishes[..end].count(dish => not dish.is_hours)

  // Hours are a sign of a heading, if there's a dish to share its price anywhere in the next group.
  is_shared_later =
    lines.size < below.size and could_share_price(below[0], scan) and has_dish_to_share(scan, lines)
  is_marked = names_section(scan)
    or (@is_placed(scan) and @stands_out(scan))
    or @heads_ordinary_dishes(scan, dishes)
  scan.is_decorated
    or (is_marked and (sharing >= 1 or is_shared_later))
    or (@is_placed(scan) and sharing >= if is_shared_later { 1 } else { 2 })
}

// Whether a priced line in capitals is a heading, and not a dish with a description under it.
fn Context.heads_ordinary_dishes(self, scan: Scan, dishes: [Scan]) -> Bool {
  if not is_shouted(scan.heading.name) or dishes.first()?.is_in_ordinary_case() != true {
    return false
  }

  if @is_placed(scan) and has_ordinary_dishes(scan, dishes) { return true }

  // "BURRITOS $9" names a kind of dish. With a dotted line, it's more likely one dish.
  if not scan.heading.name.ends_with("S") or scan.has_leader() { return false }
  if @dish is not none {
    if @is_placed(scan) { return @are_dishes_ordinary or @is_dish_dotted }
    return @are_dishes_ordinary and @has_shared_price
  }

  is_among_shouted = dishes.get(1) is some(next) and next.is_shouted() and not next.is_set_apart()
  @is_placed(scan) and not @is_in_section and not is_among_shouted
}

fn Context.is_plain_heading(self, scan: Scan, below: [Scan]) -> Bool {
  next = below[0]
  is_over_dishes = is_about_all(next)
    or known_sizes(next.tokens) is not none
    or (next.has_price()
      and next.is_like_name()
      and (scan.starts_in_lowercase() or not next.starts_in_lowercase()))
  is_after_dishes = @is_in_section and not below.any(other => other.has_price())
  if is_after_dishes and not is_over_dishes { return false }
  if scan.is_decorated or names_section(scan) { return true }

  if @stands_out(scan) {
    // Capitals alone aren't enough for a "BLT", or for a motto under the restaurant's name.
    if @is_placed(scan) { return true }
    if not @is_in_section { return is_over_dishes }

    // Nor are they for "BBQ RIBS" among dishes that share a price, with no other price in sight.
    end = below.find_where(other => other.is_set_apart()) else below.size
    is_sharing = @has_shared_price and not below[..end].any(other => other.has_price())
    return not scan.could_be_initials() and (is_over_dishes or not is_sharing)
  }

  ends_in_colon = scan.tokens[scan.tokens.size - 1].kind is :colon
  @is_placed(scan) and (ends_in_colon or (is_over_dishes and scan.is_like_name()))
}

// Whether a line is where a heading would be, which is after a blank line or at the very top.
fn Context.is_placed(self, scan: Scan) -> Bool { scan.is_set_apart() or @previous is none }

fn Context.stands_out(self, scan: Scan) -> Bool {
  is_shouted(scan.heading.name) and not @are_dishes_shouted()
}

// Whether this is one of several lines such as "Small ... 3", which price the dish above them or
// the dishes below.
fn Context.is_priced_size(self, scans: [Scan], at: Size) -> Bool {
  count = scans[at..].find_where(scan => not scan.is_priced_size()) else scans.size - at
  if count == 0 or (count == 1 and @previous != :sizes) { return false }
  if @dish is some(dish) { return not scans[dish].has_price() }
  scans.get(at + count) is some(next) and not next.has_price() and not next.is_set_apart()
}

fn Context.extra_role(self, scans: [Scan], at: Size) -> Role {
  dish = scans[@dish else return :section_extra]
  if @previous == :section_extra or scans[at].is_set_apart() { return :section_extra }
  if scans[at].indent > dish.indent { return :dish_extra }

  // An extra that comes after all of a section's dishes is taken to be for each of them.
  next =
    scans[at + 1..].first_where(scan => not is_extras_line(scan.tokens)) else return :section_extra
  if next.is_set_apart() or (next.is_shouted() and not @are_dishes_shouted()) {
    :section_extra
  } else {
    :dish_extra
  }
}

fn Context.is_footer(self, scan: Scan, below: [Scan]) -> Bool {
  if scan.has_leader() or below.any(other => other.has_sure_price() and other.is_like_name()) {
    return false
  }

  if scan.has_price() and scan.is_like_name() { return false }
  @previous is some(:legend | :footer)
    or (scan.is_set_apart()
      and @dish is not none
      and not (@has_shared_price and scan.is_like_name()))
}

// The role of a line that's between a heading and its first dish.
fn Context.first_role(self, scan: Scan) -> Role {
  if not scan.has_price() and is_size_list(scan.tokens) { return :sizes }
  if is_serving_note(scan) { return :note }
  if scan.has_price() or scan.is_like_name() { :dish } else { :note }
}

fn Context.describes(self, scan: Scan, dish: Scan) -> Bool {
  if scan.is_set_apart() { return false }
  is_under =
    scan.indent > dish.indent or (scan.starts_in_lowercase() and not dish.starts_in_lowercase())
  if scan.has_price() {
    is_sentence = not scan.is_like_name() or scan.dish.description != ""
    if @is_dish_priced { return is_under and is_sentence and not scan.has_leader() }

    return is_under or not (@has_shared_price or scan.is_like_name())
  }

  is_cased_like_dish = scan.is_in_title_case() and (scan.is_shouted() or not @are_dishes_shouted())
  is_under
    or not scan.is_like_name()
    or not (is_cased_like_dish or (@has_shared_price and not @are_dishes_shouted()))
}
