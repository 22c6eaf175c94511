// Recognizes clock times, such as "11am", "3 PM" and "11:30", so that they aren't read as prices.
import ./tokens { Token, text_of }

const halves_of_day: List<Text> = ["am", "pm", "a.m", "p.m"]

const weekdays = """
  mon tue tues wed thu thur thurs fri sat sun
  monday tuesday wednesday thursday friday saturday sunday
  """

pub fn is_weekday(token: Token) -> Bool { token.is_one_of(weekdays) }

pub fn has_clock_time(tokens: [Token]) -> Bool {
  any at in 0..tokens.size { clock_length(tokens[at..]) > 0 }
}

// Makes one word of each time, and of each span such as "11 - 3 PM".
pub fn join_times(tokens: [Token]) -> List<Token> {
  var joined = List<Token>(), at: Size = 0
  while at < tokens.size {
    length = max(span_length(tokens, at), clock_length(tokens[at..]))
    joined.push(
      if length == 0 {
        tokens[at]
      } else {
        Token { text: text_of(tokens[at..at + length]), kind: :word, gap: tokens[at].gap }
      }
    )
    at += max(length, 1)
  }

  joined
}

// Whether this is a time, or something like "5-9" that goes with one, and so isn't a mistyped
// price.
pub fn is_part_of_hours(token: Token, line: [Token]) -> Bool {
  is_figures = token.text.has('-') and token.text.bytes.all(c => c.is_digit() or c is '-' | ' ')
  (is_figures and has_clock_time(line)) or has_clock_time([token])
}

// How many tokens at the start of `tokens` are a clock time, or 0 if they aren't one.
fn clock_length(tokens: [Token]) -> Size {
  first = tokens.first() else return 0
  if not first.text[0].is_digit() { return 0 }
  parts = parts_of(first)
  if is_hour(parts[parts.size - 1])
      and tokens.get(1) is some(next)
      and halves_of_day.has(parts_of(next)[0]) {
    return 2
  }

  if parts.any(part => is_clock_time(part)) { 1 } else { 0 }
}

// The "11am" and "3pm" of "11AM-3PM." or "11 am to 3 pm".
fn parts_of(token: Token) -> List<Text> {
  text = token.text.lower_ascii().replace("–", "-").replace(" to ", "-").replace(" ", "")
  text.split('-').list().map(part => "{part.trim_chars(ascii_set(".!"))}")
}

fn is_clock_time(text: Str) -> Bool {
  (text.has(':') and is_hour(text))
    or halves_of_day.any(half => text.strip_suffix(half) is some(hour) and is_hour(hour))
}

// As in "11", "11:30" and "11.30".
fn is_hour(text: Str) -> Bool {
  (hour, minutes) = text.cut_in(ascii_set(":."))
  if minutes is some(digits)
      and not (digits.size == 2 and digits.parse_digits(10) is some(0..=59)) {
    return false
  }

  hour.size <= 2 and hour.parse_digits(10) is some(0..=24)
}

// How many tokens from `at` on are two times with a dash or "to" between them, or else 0.
fn span_length(tokens: [Token], at: Size) -> Size {
  start = time_length(tokens[at..])
  if start == 0 or not is_link(tokens, at + start) { return 0 }
  second = tokens[at + start + 1..]
  end = time_length(second)

  // The 8 is a price in "Wings 8 - 4pm to 6pm", "Wings 4-6pm - 8" and "Wings until 6pm - 8".
  is_price_first = clock_length(tokens[at..]) == 0 and (is_link(second, end) or is_span(second[0]))
  is_limit = at > 0 and tokens[at - 1].is_one_of("until till before after")
  is_price_last = clock_length(second) == 0 and (is_limit or is_span(tokens[at]))
  if is_price_first or is_price_last { 0 } else { start + 1 + end }
}

fn time_length(tokens: [Token]) -> Size {
  max(
    clock_length(tokens),
    if tokens.first() is some(first) and is_hour(first.text) { 1 } else { 0 },
  )
}

// Whether there's a dash or "to" at `at`, and a time after it.
fn is_link(tokens: [Token], at: Size) -> Bool {
  tokens.get(at) is some(token)
    and (token.kind is :dash or token.is_one_of("to"))
    and time_length(tokens[at + 1..]) > 0
}

fn is_span(token: Token) -> Bool { parts_of(token).size > 1 }
