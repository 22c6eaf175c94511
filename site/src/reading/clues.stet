// Clues to a line's role that don't depend on what was decided about the lines above it.
import ./dishes { is_shouted }
import ./extras { is_extras_line }
import ./headings { serving_words, sharing_words }
import ./scans { Scan }

const section_words = """
  appetizers apps starters soups salads mains entrees entrées sides desserts sweets drinks beverages
  specials noodles curries sandwiches burgers pizzas pastas tacos breakfast brunch lunch dinner
  plates cocktails wines beers extras toppings
  """

pub fn is_title(scan: Scan, below: [Scan]) -> Bool {
  is_over_dishes = below.first() is some(next)
    and not next.is_set_apart()
    and (next.has_sure_price() or is_about_all(next))
  not (scan.has_sure_price() or is_over_dishes or has_section_remarks(scan) or names_section(scan))
}

pub fn names_section(scan: Scan) -> Bool {
  name = scan.heading.name
  last = name.words().list().last() else return false
  is_known = section_words.words().any(word => word.equals_no_case_ascii(last))
  is_known
    and (last == name or (scan.is_set_apart() and scan.is_in_title_case() and not scan.has_price()))
}

// Whether a name is followed by something like "all served with rice", "all 12" or "cup/bowl".
pub fn has_section_remarks(scan: Scan) -> Bool {
  for at in 2..scan.tokens.size {
    is_shared = scan.tokens[at].is_price() or scan.tokens[at].is_one_of(serving_words)
    if is_shared and scan.tokens[at - 1].is_one_of("all") { return true }
  }

  heading = scan.heading
  heading.sizes != "" and heading.price == "" and (scan.is_set_apart() or is_shouted(heading.name))
}

// "All served with rice" is about its section, but "All American Burger" is a dish.
pub fn is_about_all(scan: Scan) -> Bool {
  [first, second, ..] = scan.tokens.filter(token => token.kind is not :open)[..] else return false
  if not first.is_one_of(sharing_words) { return false }
  is_plural = second.text.lower_ascii().ends_with("s")
  is_plural
    or second.is_price()
    or second.is_one_of(serving_words)
    or not (scan.is_in_title_case() or scan.has_price())
}

pub fn is_serving_note(scan: Scan) -> Bool {
  scan.tokens[0].is_one_of("{serving_words} choose choice with available")
}

pub fn could_share_price(dish: Scan, heading: Scan) -> Bool {
  is_cased_alike = dish.starts_in_lowercase() == heading.starts_in_lowercase()
  dish.is_like_name() and not dish.has_price() and not dish.is_set_apart() and is_cased_alike
}

// Whether two or more of the lines under a price look like dishes in ordinary case. A dish in
// capitals would have just one, which is its description.
pub fn has_ordinary_dishes(heading: Scan, below: [Scan]) -> Bool {
  end = below.find_where(scan => scan.is_set_apart() or (scan.is_shouted() and scan.has_price()))
    else below.size
  dishes = below[..end].count(scan => {
    is_name = scan.is_like_name() and scan.is_in_ordinary_case() and not scan.starts_in_lowercase()
    is_name
      and scan.indent == below[0].indent
      and not (is_extras_line(scan.tokens) or scan.is_priced_size())
      and not (scan.has_price() and heading.has_leader())
  })

  dishes >= 2
}
