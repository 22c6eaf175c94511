// The steps from a typed menu to a page, and the one that the owner is at.

pub table Step | label: Str | title: Str                            | help: Str {
  paste        | "Paste"    | "Paste your menu, just as it's typed" | "Dotted lines, prices like 9/13 and stars are all fine. It stays in this browser."
}

pub var current = Step.paste

pub fn go_to(step: Step) { @current = step }
