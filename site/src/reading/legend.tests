import ../helpers { listed, pick, shown, typed, verdicts }
import ./tokens { tokens_of }

fn meanings(line: Str) -> List<Text> {
  read_legend(tokens_of(line)).map(mark => "{mark.symbol}={mark.meaning}")
}

test "a line may explain several symbols" {
  expect meanings("* spicy  ** very spicy (V) vegan") == ["*=Spicy", "**=Very spicy", "V=Vegan"]
  expect meanings("Key: v = vegetarian, GF - no gluten") == ["v=Vegetarian", "GF=No gluten"]
  expect meanings("† means nuts, eggs") == ["†=Nuts, eggs"]
}

test "other lines explain nothing" {
  expect ["Larb* with lime", "*", "* † Larb", ""].all(line => meanings(line).is_empty())
}

test "a long meaning starts out as a footnote" {
  marks = read_legend(tokens_of("* hot † may be served raw or undercooked"))
  expect marks.map(mark => mark.showing) == [:label, :footnote]
}

test "letters with a star are a symbol of their own" {
  menu = """
    NOODLES
    Pho GF ... 9
    Udon GF* ... 9
    Soba (V, GF*) ... 9
    Larb (*) ... 9

    GF = gluten free, GF* = ask us
    V = vegan, * = spicy
    """
  expect listed(menu)
    == ["Pho, 9 [Gluten free]", "Udon, 9 [Ask us]", "Soba, 9 [Vegan] [Ask us]", "Larb, 9 [Spicy]"]
}

test "a description or a note that starts with a symbol isn't what that symbol means" {
  menu = """
    Joe's

    NOODLES
    GF pasta available
    Pad Thai ... 12
      (V) with tofu
    Udon ... 11
      * ask for extra chili
    Fish ... 20
    (GF) (V)
    Salad (GF) (V)* ... 8

    GF = gluten free   * = raw
    """
  expect shown(menu) == [
    "# NOODLES - GF pasta available",
    "Pad Thai, 12 - (V) with tofu",
    "Udon, 11 - * ask for extra chili",
    "Fish, 20 - (GF) (V)",
    "Salad, 8 [Gluten free] [] [Raw]",
  ]
}

test "a dish has the meanings that the key gives its symbols, however they're written" (
  picks: [u8; 4],
) {
  symbols: List<Text> = ["GF", "GF*", "V", "V*", "V**", "*", "**", "†"]
  (first, second) = (symbols[picks[0] % 8], symbols[picks[1] % 8])
  written = pick(["(@) (_)", "(@, _)", "[@/_]", "@ (_)"], picks[2])
  line = "Pho {written.replace("@", first).replace("_", second)} ... 9"
  entries = List.filled_by(8, at => "{symbols[at]} = meaning {Char(u8(97 + at))}x")
  menu = "SOUPS\n{line}\n\n{entries.join(pick(["\n", ", ", "   "], picks[3]))}"

  // A lone V may be part of a name.
  if line.starts_with("Pho V (") { return }
  meant = Set.of([picks[0] % 8, picks[1] % 8])
  var expected = "Pho, 9"
  for at in meant { expected.add(" [Meaning {Char(97 + at)}x]") }
  expect listed(menu) == [expected]
}

// A line that starts with a symbol goes at the _, under a heading or a dish, or at the foot.
const remark_lines: List<Text> = [
  "_\nPho ... 5\nUdon ... 6", "Pho ... 5\n_\nUdon ... 6", "Pho ... 5\n  _\nUdon ... 6",
  "Pho ... 5\nUdon ... 6\n_", "Pho ... 5\n  herbs\n  _\nUdon ... 6", "Pho\n_\nUdon",
  "Pho\nUdon\n\n_",
]

const after_symbols: List<Text> = [
  "noodles", "bread available", "with tofu", "on request", "soy sauce, scallions", "(GF)",
  "or (GF) if you ask", "options are available, so ask us",
]

test "a remark that starts with a symbol is shown, and changes no meaning and no dish" (
  picks: [u8; 4],
) {
  remark = "{pick(["GF", "(GF)", "V", "(V)"], picks[0])} {pick(after_symbols, picks[1])}"
  key = pick(["", "\n\nV vegan\nGF gluten free", "\n(V) = plant based"], picks[2])
  top = "Joe's\n\nSALADS\nGreek (GF) (V) ... 8\n\nSOUPS all 4\n"
  lines = pick(remark_lines, picks[3])
  plain = "{top}{lines.replace("\n  _", "").replace("\n_", "").replace("_\n", "")}{key}"
  menu = "{top}{lines.replace("_", remark)}{key}"
  expect verdicts(typed(menu)) == verdicts(typed(plain))
  expect shown(menu)[1] == shown(plain)[1]
  expect shown(menu).any(line => line.contains(remark))
}
