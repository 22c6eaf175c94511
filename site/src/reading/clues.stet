// Clues to a line's role that don't depend on what was decided about the lines above it.
import ./dishes { is_shouted }
import ./doubts { number_after_name }
import ./extras { is_extras_line, split_off_extras }
import ./headings { is_size_list, serving_words, sharing_words }
import ./legend { read_legend }
import ./prices { read_asking }
import ./scans { Scan }
import ./sizes { known_sizes }
import ./symbols { is_mark }
import ./tokens { trimmed }

// These name a section, and may also name a dish.
const food_words = "noodles curries sandwiches burgers pizzas pastas tacos"

const section_words = """
  appetizers apps starters soups salads mains entrees entrées sides desserts sweets drinks beverages
  specials breakfast brunch lunch dinner plates cocktails wines beers extras toppings {food_words}
  """

const footer_words = "open hours closed cash cards thank thanks call phone st street ave rd road"

pub fn is_title(scan: Scan, below: [Scan]) -> Bool {
  is_over_dishes = below.first() is some(next)
    and not next.is_set_apart()
    and (next.has_sure_price() or is_about_all(next))
  not (scan.has_sure_price() or is_over_dishes or has_section_remarks(scan) or names_section(scan))
}

pub fn names_section(scan: Scan) -> Bool {
  name = scan.heading.name
  last = name.words().list().last() else return false
  is_known = section_words.words().any(word => word.equals_no_case_ascii(last))
  is_known
    and not prices_lunch_and_dinner(scan)
    and (last == name or (scan.is_set_apart() and scan.is_in_title_case() and not scan.has_price()))
}

// In "Lunch $10 / Dinner $14", the two words are sizes.
fn prices_lunch_and_dinner(scan: Scan) -> Bool {
  words = scan.tokens.filter(token => token.kind is :word and not is_mark(token))
  words.size == 2
    and ["lunch", "dinner"].all(meal => words.any(word => word.is_one_of(meal)))
    and scan.tokens.count(token => token.is_price()) >= 2
}

// Whether a name is followed by something like "all served with rice", "all 12" or "cup/bowl".
pub fn has_section_remarks(scan: Scan) -> Bool {
  for at in 2..scan.tokens.size {
    is_shared = scan.tokens[at].is_price() or scan.tokens[at].is_one_of(serving_words)
    if is_shared and scan.tokens[at - 1].is_one_of("all") { return true }
  }

  heading = scan.heading
  heading.sizes != "" and heading.price == "" and (scan.is_set_apart() or is_shouted(heading.name))
}

// Whether a line such as "CURRIES - shrimp +2" is over a group of dishes, and so isn't just extras.
pub fn heads_with_extras(scan: Scan, below: [Scan]) -> Bool {
  extras = split_off_extras(scan.tokens).1
  scan.is_set_apart()
    and extras.first() is some(extra)
    and extra.name != ""
    and not is_extras_line(below[0].tokens)
    and not below[0].is_set_apart()
}

// "All served with rice" is about its section, but "All American Burger" is a dish.
pub fn is_about_all(scan: Scan) -> Bool {
  [first, second, ..] = scan.tokens.filter(token => token.kind is not :open)[..] else return false
  if not first.is_one_of(sharing_words) { return false }
  is_plural = second.text.lower_ascii().ends_with("s")
  is_plural
    or second.is_price()
    or second.is_one_of(serving_words)
    or not (scan.is_in_title_case() or scan.has_price())
}

pub fn is_serving_note(scan: Scan) -> Bool {
  scan.tokens[0].is_one_of("{serving_words} choose choice with available")
}

pub fn could_share_price(dish: Scan, heading: Scan) -> Bool {
  is_cased_alike = dish.starts_in_lowercase() == heading.starts_in_lowercase()
  dish.is_like_name() and not dish.has_price() and not dish.is_set_apart() and is_cased_alike
}

// Whether two or more of the lines under a price look like dishes in ordinary case. A dish in
// capitals would have just one, which is its description.
pub fn has_ordinary_dishes(heading: Scan, below: [Scan]) -> Bool {
  dishes = lines_under(below).count(scan => {
    is_name = scan.is_like_name() and scan.is_in_ordinary_case() and not scan.starts_in_lowercase()
    is_name
      and scan.indent == below[0].indent
      and not (is_extras_line(scan.tokens) or scan.is_priced_size() or scan.is_hours)
      and not (scan.has_price() and heading.has_leader())
  })

  dishes >= 2
}

// The lines before the next blank line, or the next priced line in capitals.
fn lines_under(below: [Scan]) -> [Scan] {
  end = below.find_where(scan => scan.is_set_apart() or (scan.is_shouted() and scan.has_price()))
  below[..(end else below.size)]
}

// A priced line in capitals is surely a heading if it's over several dishes in ordinary case, and
// one of them needs its price. This gives the ids of those dishes' lines, or else no ids. Their
// order plays no part.
pub fn sure_dishes(heading: Scan, below: [Scan]) -> Set<Int> {
  if not could_surely_head(heading) { return Set() }
  names = lines_under(below).filter(scan => could_name_dish(scan, heading))

  // A name that's indented further is a description.
  indent = names.map(scan => scan.indent).min()
  dishes = names.filter(scan => scan.indent == indent and scan.is_in_ordinary_case())
  if dishes.size < 2 or dishes.all(dish => dish.has_price()) { return Set() }
  Set.of(dishes.map(dish => dish.line.id))
}

fn could_surely_head(scan: Scan) -> Bool {
  if not scan.has_price() or scan.has_leader() or not scan.is_set_apart() { return false }

  // "TACOS $3 each" is in capitals, and "BLT - bacon, lettuce 9" isn't.
  is_in_capitals =
    is_shouted(scan.line.text) or (is_shouted(scan.heading.name) and scan.heading.price != "")

  // "SUB SANDWICHES $8" and "EXTRAS $1" may have prices to share, but "ADD CHEESE $1" doesn't.
  is_in_capitals
    and (not is_extras_line(scan.tokens) or scan.tokens[0].is_one_of("sub extras add-ons"))
}

fn could_name_dish(scan: Scan, heading: Scan) -> Bool {
  if scan.dish.name == "" or scan.starts_in_lowercase() or scan.is_hours { return false }
  if is_extras_line(scan.tokens) or is_about_all(scan) or has_section_remarks(scan) { return false }
  if scan.is_decorated or scan.is_priced_size() or lists_sizes_for(scan, heading) { return false }
  if (scan.has_price() and scan.has_leader()) or may_hide_price(scan) { return true }
  if is_serving_note(scan) and not is_choice_cut(scan) { return false }
  if scan.has_price() { return scan.is_like_name() or not scan.has_full_stop() }

  // What's left may be a label such as "Pick one:" or "Drinks", or a line of the key.
  is_label = scan.tokens.last()?.kind is some(:colon)
    or (names_section(scan) and not scan.tokens[0].is_one_of(food_words))
  is_key = scan.tokens.any(token => token.kind is :equals)
    or (scan.tokens[0].kind is :symbols(_) and scan.tokens[1].is_lowercase())
  scan.is_like_name() and not (is_label or is_key)
}

// Whether a line such as "Duck Curry 18 with pineapple" may be a dish whose price wasn't read.
pub fn may_hide_price(scan: Scan) -> Bool {
  not scan.has_price()
    and number_after_name(scan.tokens) is not none
    and not (is_extras_line(scan.tokens) or is_about_all(scan) or has_section_remarks(scan))
}

pub fn has_footer_word(scan: Scan) -> Bool {
  scan.tokens.any(token => token.is_one_of(footer_words))
}

// "Coke/Sprite" is a dish, unless the heading has several prices that are waiting for names.
fn lists_sizes_for(scan: Scan, heading: Scan) -> Bool {
  needs_sizes = heading.heading.price.has('/') and heading.heading.sizes == ""
  known_sizes(scan.tokens) is not none or (needs_sizes and is_size_list(scan.tokens))
}

// "Choice Sirloin" is a dish, and "Choice of meat" isn't.
fn is_choice_cut(scan: Scan) -> Bool {
  scan.tokens is [first, second, ..]
    and first.is_one_of("choice")
    and second.kind is :word
    and not second.is_one_of("of")
}

// Whether this is a line of hours, or a label such as "Hours:" over one.
pub fn gives_hours(scan: Scan, below: [Scan]) -> Bool {
  if scan.is_hours { return true }
  below.first()?.is_hours == true
    and not scan.has_price()
    and trimmed(scan.tokens).last()?.is_one_of("hours open") == true
}

// The lines under a possible heading, past its hours. Hours that are indented or in lower case more
// likely describe a dish, and after a price and a blank line they more likely start the footer.
pub fn past_hours(heading: Scan, below: [Scan]) -> [Scan] {
  end = below.find_where(scan => {
    is_description = scan.indent > heading.indent or scan.tokens[0].is_lowercase()
    not scan.is_hours or is_description or (scan.is_set_apart() and heading.has_price())
  })

  below[(end else 0)..]
}

// Whether the group of lines that `lines` start with has a dish that needs the heading's price.
pub fn has_dish_to_share(heading: Scan, lines: [Scan]) -> Bool {
  lines[..1 + lines_under(lines[1..]).size].any(scan => {
    could_name_dish(scan, heading) and scan.is_in_ordinary_case() and not scan.has_price()
  })
}

// A bare number may be a price, but not one as large as in "Suite 200".
fn has_likely_price(scan: Scan) -> Bool {
  scan.has_sure_price() or read_asking(scan.dish.price) is :prices([:amount(0..=9999), ..])
}

// Whether any dish is still to come after a line of hours. A name with no price may be one where
// the section has a price to share, but not after "Open Daily", or if it's like "Closed Sundays".
pub fn has_dishes_below(hours: Scan, below: [Scan], has_shared_price: Bool) -> Bool {
  if below.any(scan => scan.is_like_name() and has_likely_price(scan)) { return true }
  next = below.first_where(scan => not scan.is_hours) else return false
  is_closing = has_footer_word(hours) or has_footer_word(next)
  has_shared_price
    and next.is_like_name()
    and read_legend(next.tokens).is_empty()
    and not is_closing
}
