// Gathers the lines, by their roles, into headings, dishes and extras.
import ../draft { Correction, corrected_by }
import ../rules/marks { Mark }
import ../rules/menu { Spot }
import ./dishes { ends_in_loose_price, prose, read_description, read_dish }
import ./extras { read_extras, split_off_extras }
import ./fields { Fields, append }
import ./headings { plain_note, read_heading, read_note }
import ./legend { read_legend }
import ./notation { Notation }
import ./numbering { numbered_dishes, with_numbers_in_names }
import ./prices { doubtful_price, number_after_name }
import ./roles { Reading, Role }
import ./scans { Scan }
import ./sizes { capitalized, known_sizes, read_sizes }
import ./tokens { Token, text_of }

pub type Kind = heading | dish | dish_extra | section_extra

// A price that ends a line of a dish's description, and so may be a side's. `whole` is what the
// description's first `size` bytes would be if the price were left in it.
pub data LoosePrice { size: Size, whole: Text }

pub data Entry { spot: Spot, kind: Kind, fields: Fields, loose_price: LoosePrice? = none }

// The first entry is a heading, and a dish's extras come after it and before the next heading.
pub data Outline {
  title: Text = "",
  intro: List<Text> = [],
  entries: List<Entry> = [],
  legend: List<Mark> = [],
  footer: List<Text> = [],
  notation: Notation = Notation {},
}

// Stands for the heading of any dishes that come before the first one.
const no_heading = Spot { line: 0 }

// Where corrections to the restaurant's name are kept, since it may have no line.
pub const title_spot = Spot { line: -1 }

// Of the owner's corrections, only those to a section's price change how anything else is read.
pub fn outline_of(reading: Reading, corrections: [Correction] = []) -> Outline {
  scans = with_numbers_in_names(reading.scans, numbered_dishes(reading.scans, reading.roles))
  var outline = Outline { notation: scans.first()?.notation else Notation {} }
  for at, scan in scans { outline.add_line(scan, reading.roles[at]) }
  outline.query_prices(scans, corrections)
  outline
}

// A dish with no price takes its section's. So what may be its own is put there with a question
// mark, which holds the dish until the owner has settled it.
fn Outline.query_prices(edit self, scans: [Scan], corrections: [Correction]) {
  places = Map.of(List.filled_by(scans.size, at => at), at => (scans[at].line.id, at))
  var has_shared_price = false
  for edit entry in @entries {
    if entry.kind == :heading {
      has_shared_price =
        not corrected_by(corrections, entry.spot, :price, entry.fields.price).is_blank()
    }

    if not has_shared_price { entry.loose_price = none }
    if entry.loose_price is some(LoosePrice { size, whole }) {
      entry.fields.description = "{whole}{entry.fields.description[size..]}"
      entry.fields.price.add("?")
    }

    if entry.kind != :dish or entry.fields.price != "" { continue }
    scan = scans[places.get(entry.spot.line) else panic("a dish has a line")]
    words = split_off_extras(scan.tokens).0
    if doubtful_price(words) is some(price) {
      entry.fields.price = "{price}?"
    } else if has_shared_price and number_after_name(words) is some(price) {
      entry.fields.price = "{price}?"
    }
  }
}

fn Outline.add_line(edit self, scan: Scan, role: Role) {
  (id, tokens) = (scan.line.id, scan.tokens)
  match role {
    :title if @title == "" => @title = text_of(tokens)
    :title => @intro.push(text_of(tokens))
    :note | :description if @entries.is_empty() => @intro.push(text_of(tokens))
    :heading | :note | :dish | :description => @add_words(scan, role)
    :sizes => @add_sizes(scan)
    :dish_extra => @add_extras(id, read_extras(tokens), :dish_extra)
    :section_extra => @add_extras(id, read_extras(tokens), :section_extra)
    :legend if not read_legend(tokens).is_empty() => @legend.append(read_legend(tokens))
    :legend | :footer => @footer.push(text_of(tokens))
    :skip => {}
  }
}

// Any of these lines may end in extras.
fn Outline.add_words(edit self, scan: Scan, role: Role) {
  id = scan.line.id
  (tokens, extras) = split_off_extras(scan.tokens)
  match role {
    :heading => @add(Spot { line: id }, :heading, read_heading(tokens))
    :dish => {
      var dish = read_dish(tokens)
      append(edit dish.symbols, " ", scan.end_symbols)
      @add(Spot { line: id }, :dish, dish)
    }
    :description if @last_dish() is some(at) => add_description(edit @entries[at], tokens)
    else => {
      // The "Sat/Sun" in a line of hours isn't a pair of sizes.
      note = if scan.is_hours { plain_note(tokens) } else { read_note(tokens) }
      add_note(edit @entries[@last_heading()].fields, note)
    }
  }

  @add_extras(id, extras, if role is :dish | :description { :dish_extra } else { :section_extra })
}

fn Outline.add(edit self, spot: Spot, kind: Kind, take fields: Fields) {
  if kind != :heading { @open_section() }
  @entries.push(Entry { spot, kind, fields })
}

fn Outline.open_section(edit self) {
  if @entries.is_empty() {
    @entries.push(Entry { spot: no_heading, kind: :heading, fields: Fields {} })
  }
}

fn Outline.last_heading(self) -> Size {
  @entries.find_last_where(entry => entry.kind == :heading) else panic("a section is open")
}

// The position of the latest dish, if it's in the latest section.
fn Outline.last_dish(self) -> Size? {
  at = try @entries.find_last_where(entry => entry.kind is :heading | :dish)
  if @entries[at].kind == :dish { at } else { none }
}

fn Outline.add_extras(edit self, id: Int, extras: [Fields], wanted: Kind) {
  kind = if @last_dish() is none { Kind.section_extra } else { wanted }
  for index, extra in extras { @add(Spot { line: id, part: index + 1 }, kind, extra) }
}

fn add_description(edit entry: Entry, tokens: [Token]) {
  edit dish = entry.fields
  is_loose = dish.price == "" and ends_in_loose_price(tokens)
  var whole = dish.description
  append(edit whole, " ", prose(tokens))
  line = if dish.price == "" {
    read_description(tokens)
  } else {
    Fields { description: prose(tokens) }
  }

  append(edit dish.description, " ", line.description)
  add_prices(edit dish, line.price, line.sizes)
  dish.amounts.extend(line.amounts)
  if is_loose {
    entry.loose_price = LoosePrice { size: dish.description.size, whole }
  }

  // The description goes on in the next line.
  if tokens.last()?.text == "," { dish.description.add(",") }
}

fn add_note(edit heading: Fields, note: Fields) {
  append(edit heading.description, " · ", note.description)
  append(edit heading.sizes, " / ", note.sizes)

  // Two prices that disagree are left unreadable, for the owner to settle.
  if note.price != heading.price { append(edit heading.price, " or ", note.price) }
  heading.amounts.extend(note.amounts)
}

fn add_prices(edit fields: Fields, price: Str, sizes: Str) {
  append(edit fields.price, "/", price)
  append(edit fields.sizes, " / ", sizes)
}

fn Outline.add_sizes(edit self, scan: Scan) {
  @open_section()
  at = @last_dish() else @last_heading()
  if scan.has_price() and known_sizes(scan.tokens) is none {
    // In "Small ... 3", what would be a dish's name is the size.
    (words, extras) = split_off_extras(scan.tokens)
    line = read_dish(words)
    edit owner = @entries[at].fields
    add_prices(
      edit owner,
      line.price,
      if line.sizes == "" { capitalized(line.name) } else { line.sizes },
    )
    owner.amounts.extend(line.amounts)

    // In "Iced ... sm 3 / lg 5" it can't be, so it's kept with the description. So is the
    // "Small (GF)" of "Small (GF) 3", which doesn't mark the other sizes.
    if line.name == "" {
      append(edit owner.symbols, " ", line.symbols)
    } else if line.symbols != "" {
      append(edit owner.description, ", ", "{line.name} ({line.symbols})")
    } else if line.sizes != "" {
      append(edit owner.description, ", ", line.name)
    }

    append(edit owner.description, ", ", line.description)
    @add_extras(scan.line.id, extras, :dish_extra)
    return
  }

  sizes = (known_sizes(scan.tokens) else read_sizes(prose(scan.tokens))).join(" / ")
  if @entries[at].kind == :heading or @lacks_sizes(@entries[at].fields) {
    add_prices(edit @entries[at].fields, "", sizes)
  } else {
    // New columns partway through a section start a new one, which has no name.
    @add(Spot { line: scan.line.id }, :heading, Fields { sizes })
  }
}

fn Outline.lacks_sizes(self, dish: Fields) -> Bool {
  dish.price.has('/') and dish.sizes == "" and @entries[@last_heading()].fields.sizes == ""
}
