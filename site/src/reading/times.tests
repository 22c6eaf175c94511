import ../helpers { pick, shown, typed, verdicts }

test "opening hours are a section's note or in the footer, and not dishes" {
  hours = each("Mon-Fri 11:00am - 3:00pm", "(Mon-Fri 11am-3pm)")
  (shared, first, second) = each((" $8.95", "", ""), ("", " 8", " 9"))
  menu = """
    Golden Wok

    LUNCH SPECIALS{shared}
    {hours}
    Chicken Chow Mein{first}
    Sweet & Sour Pork{second}

    Open Daily 11am - 9pm
    """
  expect shown(menu) == [
    "# LUNCH SPECIALS - {hours.trim_prefix("(").trim_suffix(")")}",
    "Chicken Chow Mein,{if shared == "" { " 8" } else { " 8.95" }}",
    "Sweet & Sour Pork,{if shared == "" { " 9" } else { " 8.95" }}",
    "Footer: Open Daily 11am - 9pm",
  ]
}

// What may come before the times in a line of hours.
const days: List<Text> = [
  "",
  "Mon-Fri ",
  "Open Daily ",
  "SAT: ",
  "Sat/Sun, ",
  "Lunch ..... ",
  "MON - FRI ",
  "Every day ",
  "Available from Monday to Friday, ",
]

const clock_times: List<Text> = [
  "11am-3pm", "11:00am - 3:00pm", "11 AM - 3 PM", "11:30-2:30", "11 - 3pm", "11:30 - 2",
  "11 a.m. to 3 p.m.", "11.30 am - 2.30 pm", "11-3 PM", "11:30-2:30, 5-9", "11:30 - 2, 5 - 9",
  "3 PM", "11:30",
]

const lunch_sections: List<(Text, Text, Text)> = [
  ("LUNCH SPECIALS $8.95", "Chow Mein", "Pork"),
  ("LUNCH SPECIALS $8.95", "Chow Mein", "Shrimp ..... 10"),
  ("Noon Bowls $8.95", "Chow Mein", "Pork"),
  ("LUNCH", "Chow Mein 8", "Pork 9"),
  ("From the Wok", "Chow Mein ..... 8", "Pork ..... 9"),
]

test "a line with a clock time is shown whole, and changes no dish" (picks: [u8; 3]) {
  hours = "{pick(days, picks[0])}{pick(clock_times, picks[1])}"
  whole = hours.replace("..... ", "")
  (heading, first, second) = lunch_sections[picks[2] % lunch_sections.size]
  top = "Golden Wok\n\nSOUPS\nWonton 4\n\n{heading}"
  plain = "{top}\n{first}\n{second}"

  var noted = shown(plain)
  noted[2].add(" - {whole}")
  expect shown("{top}\n{hours}\n{first}\n{second}") == noted
  expect shown("{plain}\n\n{hours}") == shown(plain) + ["Footer: {whole}"]

  for gap in ["\n", "\n\n"] {
    among = "{plain}{gap}{hours}\nTofu ..... 7"
    expect verdicts(typed(among)) == verdicts(typed(plain)) + ["Tofu 7"]

    // After a blank line it may be a heading, which is parted into a name and a note.
    expect shown(among).any(line => without_breaks(line).contains(without_breaks(whole)))
  }
}

fn without_breaks(text: Str) -> Text { text.replace(" - ", " ").replace(": ", " ") }
