import ../reading/prices { read_asking }

fn prices(text: Str) -> List<Price> {
  :prices(found) = read_asking(text) else panic("it can be read")
  found
}

test "a new price is hers if no size falls" {
  (was, typed) = each(
    ("1.95", "$2.10"),
    ("1.95", "1.95"),
    ("6/10", "6/11"),
    ("6/10", "12/11"),
    ("0/2", "0.50/2"),
    ("-/9/MP", "-/9.25/MP"),
  )
  expect judge_new(read_asking(typed), prices(was)) == :own(prices(typed))
}

test "any other is refused whole, with its reason" {
  (was, typed, fault) = each(
    ("1.95", "cheap", Fault.unreadable),
    ("1.95", "1.94", Fault.lower),
    ("1.95", "free", Fault.lower),
    ("6/10", "7/9.99", Fault.lower),
    ("6/10", "11", Fault.miscount),
    ("6", "7/11", Fault.miscount),
    ("6", "MP", Fault.other_kind),
    ("-/10", "7/11", Fault.other_kind),
    ("-/10", "11/-", Fault.other_kind),
    ("6/MP", "7/-", Fault.other_kind),
  )
  expect judge_new(read_asking(typed), prices(was)) == :refused(fault)
}
