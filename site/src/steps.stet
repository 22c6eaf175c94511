// The steps from a typed menu to a page, and the one that the owner is at.
import ./work

pub table Step | label: Str | title: Str {
  paste        | "Paste"    | "Paste your menu, just as it's typed"
  sections     | "Sections" | "Check what each line is"
  dishes       | "Dishes"   | "Check each dish and its description"
  sizes        | "Sizes"    | "Match the prices to their sizes"
  extras       | "Extras"   | "Check the extras"
  symbols      | "Symbols"  | "Explain your stars and other symbols"
  raise        | "Raise"    | "Raise some prices, if you like"
  download     | "Download" | "Download your page"
}

pub table help_for(step: Step) -> Str {
  :paste    => "Dotted lines, prices like 9/13 and stars are all fine. It stays in this browser."
  :sections => "These are guesses. Change any that's wrong, and the lines under it will follow."
  :dishes   => "Leave a price empty to use its section's. Type MP for market price."
  :sizes    => "A dish needs one price for each size. Type a dash, as in -/13, for a size that it doesn't come in."
  :extras   => "Add-ons and swaps are shown as surcharges, under their dish or at the end of their section."
  :symbols  => "Dietary marks come only from these. Nothing is ever guessed from a dish's description."
  :raise    => "This step is optional. Only the prices that you choose will change, and you can type over any new one. Your typed menu stays as it is, unless you keep them at the last step."
  :download => "Put the file on your website, or send it to whoever looks after that."
}

pub var current = Step.paste

pub live previous = Step.all.get(Int(@current) - 1)
pub live next = Step.all.get(Int(@current) + 1)

// How many things at a step need the owner's attention.
pub fn to_review(step: Step) -> Int {
  match step {
    :sections => work.with_unused_price.size + work.with_unused_sizes.size
    :sizes => work.held.size
    :extras => work.held_extras.size
    :symbols => work.unexplained.size
    else => 0
  }
}

pub fn go_to(step: Step) {
  @current = step
  Window.scroll_to("top")
}

// Back and Next are at the foot of a step, so they take the focus to the top of the new one.
pub fn turn_to(step: Step) {
  go_to(step)
  Window.focus("step-title")
}
