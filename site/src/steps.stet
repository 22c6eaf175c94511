// The steps from a typed menu to a page, and the one that the owner is at.

pub table Step | label: Str | title: Str {
  paste        | "Paste"    | "Paste your menu, just as it's typed"
  sections     | "Sections" | "Check what each line is"
  dishes       | "Dishes"   | "Check each dish and its description"
}

pub table help_for(step: Step) -> Str {
  :paste    => "Dotted lines, prices like 9/13 and stars are all fine. It stays in this browser."
  :sections => "These are guesses. Change any that's wrong, and the lines under it will follow."
  :dishes   => "Leave a price empty to use its section's. Type MP for market price."
}

pub var current = Step.paste

pub live previous = Step.all.get(Int(@current) - 1)
pub live next = Step.all.get(Int(@current) + 1)

pub fn go_to(step: Step) {
  @current = step
  Window.scroll_to("top")
}

// Back and Next are at the foot of a step, so they take the focus to the top of the new one.
pub fn turn_to(step: Step) {
  go_to(step)
  Window.focus("step-title")
}
