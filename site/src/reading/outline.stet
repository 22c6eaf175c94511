// Gathers the lines, by their roles, into headings, dishes and extras.
import ../draft { Correction }
import ../rules/marks { Mark }
import ../rules/menu { Spot }
import ./dishes { prose, read_description, read_dish }
import ./doubts { add_shared_price, doubt_dishes, ends_in_loose_price }
import ./extras { read_extras, split_off_extras }
import ./fields { Fields, append }
import ./headings { plain_note, read_heading, read_note }
import ./legend { read_legend }
import ./notation { Notation }
import ./numbering { numbered_dishes, with_numbers_in_names }
import ./roles { Reading, Role }
import ./scans { Scan }
import ./sizes { capitalized, known_sizes, read_sizes }
import ./tokens { Token, text_of }

pub type Kind = heading | dish | dish_extra | section_extra

pub data Entry {
  spot: Spot,
  kind: Kind,
  fields: Fields,
  // The description with the price left in, if that ended one of its lines. It's there only until
  // `doubt_dishes` has chosen between the two.
  uncut_description: Text? = none,
}

// Adds to a dish's description, or to a heading's note.
fn Entry.describe(edit self, separator: Str, words: Str) {
  append(edit @fields.description, separator, words)
  if edit @uncut_description is some(uncut) { append(edit uncut, separator, words) }
}

// The first entry is a heading, and a dish's extras come after it and before the next heading.
pub data Outline {
  title: Text = "",
  intro: List<Text> = [],
  entries: List<Entry> = [],
  legend: List<Mark> = [],
  footer: List<Text> = [],
  notation: Notation = Notation {},
}

// Stands for the heading of any dishes that come before the first one.
const no_heading = Spot { line: 0 }

// Where corrections to the restaurant's name are kept, since it may have no line.
pub const title_spot = Spot { line: -1 }

// Of the owner's corrections, only those to a section's price change how anything else is read.
pub fn outline_of(reading: Reading, corrections: [Correction] = []) -> Outline {
  scans = with_numbers_in_names(reading.scans, numbered_dishes(reading.scans, reading.roles))
  var outline = Outline { notation: scans.first()?.notation else Notation {} }
  for at, scan in scans { outline.add_line(scan, reading.roles[at]) }
  doubt_dishes(edit outline.entries, scans, corrections)
  outline
}

fn Outline.add_line(edit self, scan: Scan, role: Role) {
  (id, tokens) = (scan.line.id, scan.tokens)
  match role {
    :title if @title == "" => @title = text_of(tokens)
    :title => @intro.push(text_of(tokens))
    :note | :description if @entries.is_empty() => @intro.push(text_of(tokens))
    :heading | :note | :dish | :description => @add_words(scan, role)
    :sizes if scan.has_price() and known_sizes(scan.tokens) is none => @add_priced_size(scan)
    :sizes => @add_size_names(scan)
    :dish_extra => @add_extras(id, read_extras(tokens), :dish_extra)
    :section_extra => @add_extras(id, read_extras(tokens), :section_extra)
    :legend if not read_legend(tokens).is_empty() => @legend.append(read_legend(tokens))
    :legend | :footer => @footer.push(text_of(tokens))
    :skip => {}
  }
}

// Any of these lines may end in extras.
fn Outline.add_words(edit self, scan: Scan, role: Role) {
  id = scan.line.id
  (tokens, extras) = split_off_extras(scan.tokens)
  match role {
    :heading => @add(Spot { line: id }, :heading, read_heading(tokens))
    :dish => {
      var dish = read_dish(tokens)
      append(edit dish.symbols, " ", scan.end_symbols)
      @add(Spot { line: id }, :dish, dish)
    }
    :description if @last_dish() is some(at) => add_description(edit @entries[at], tokens)
    else => {
      // The "Sat/Sun" in a line of hours isn't a pair of sizes.
      note = if scan.is_hours { plain_note(tokens) } else { read_note(tokens) }
      add_note(edit @entries[@last_heading()].fields, note)
    }
  }

  @add_extras(id, extras, if role is :dish | :description { :dish_extra } else { :section_extra })
}

fn Outline.add(edit self, spot: Spot, kind: Kind, take fields: Fields) {
  if kind != :heading { @open_section() }
  @entries.push(Entry { spot, kind, fields })
}

fn Outline.open_section(edit self) {
  if @entries.is_empty() {
    @entries.push(Entry { spot: no_heading, kind: :heading, fields: Fields {} })
  }
}

fn Outline.last_heading(self) -> Size {
  @entries.find_last_where(entry => entry.kind == :heading) else panic("a section is open")
}

// The position of the latest dish, if it's in the latest section.
fn Outline.last_dish(self) -> Size? {
  at = try @entries.find_last_where(entry => entry.kind is :heading | :dish)
  if @entries[at].kind == :dish { at } else { none }
}

fn Outline.add_extras(edit self, id: Int, extras: [Fields], wanted: Kind) {
  kind = if @last_dish() is none { Kind.section_extra } else { wanted }
  for index, extra in extras { @add(Spot { line: id, part: index + 1 }, kind, extra) }
}

fn add_description(edit dish: Entry, tokens: [Token]) {
  if dish.fields.price != "" {
    dish.describe(" ", prose(tokens))
  } else {
    if ends_in_loose_price(tokens) {
      var uncut = copy dish.fields.description
      append(edit uncut, " ", prose(tokens))
      dish.uncut_description = uncut
    }

    line = read_description(tokens)
    append(edit dish.fields.description, " ", line.description)
    add_prices(edit dish.fields, line, line.sizes)
  }

  // The description goes on in the next line.
  if tokens.last()?.text == "," { dish.describe("", ",") }
}

fn add_note(edit heading: Fields, note: Fields) {
  append(edit heading.description, " · ", note.description)
  append(edit heading.sizes, " / ", note.sizes)
  add_shared_price(edit heading, note.price)
  heading.amounts.extend(note.amounts)
}

// Adds the prices that were read on another `line`, which are for these `sizes`.
fn add_prices(edit fields: Fields, line: Fields, sizes: Str) {
  append(edit fields.price, "/", line.price)
  append(edit fields.sizes, " / ", sizes)
  fields.amounts.extend(line.amounts)
  if fields.doubt is none { fields.doubt = line.doubt }
}

// The position of what a line of sizes is about, which is the latest dish or else its heading.
fn Outline.owner_of_sizes(edit self) -> Size {
  @open_section()
  @last_dish() else @last_heading()
}

// Adds a line such as "Small ... 3", where what would be a dish's name is the size.
fn Outline.add_priced_size(edit self, scan: Scan) {
  (words, extras) = split_off_extras(scan.tokens)
  line = read_dish(words)
  at = @owner_of_sizes()
  edit owner = @entries[at]
  sizes = if line.sizes == "" { capitalized(line.name) } else { line.sizes }
  add_prices(edit owner.fields, line, sizes)

  // In "Iced ... sm 3 / lg 5" the name isn't a size, so it's kept with the description. So is the
  // "Small (GF)" of "Small (GF) 3", which doesn't mark the other sizes.
  if line.name == "" {
    append(edit owner.fields.symbols, " ", line.symbols)
  } else if line.symbols != "" {
    owner.describe(", ", "{line.name} ({line.symbols})")
  } else if line.sizes != "" {
    owner.describe(", ", line.name)
  }

  owner.describe(", ", line.description)
  @add_extras(scan.line.id, extras, :dish_extra)
}

// Adds a line such as "Cup / Bowl", which has no prices.
fn Outline.add_size_names(edit self, scan: Scan) {
  sizes = (known_sizes(scan.tokens) else read_sizes(prose(scan.tokens))).join(" / ")
  at = @owner_of_sizes()
  if @entries[at].kind == :heading or @lacks_sizes(@entries[at].fields) {
    append(edit @entries[at].fields.sizes, " / ", sizes)
  } else {
    // New columns partway through a section start a new one, which has no name.
    @add(Spot { line: scan.line.id }, :heading, Fields { sizes })
  }
}

fn Outline.lacks_sizes(self, dish: Fields) -> Bool {
  dish.price.has('/') and dish.sizes == "" and @entries[@last_heading()].fields.sizes == ""
}
