import ./menu { Asking }

fn item(line: Int, name: Str, asking: Asking = :blank) -> Item {
  Item { spot: Spot { line }, name, asking }
}

fn curries() -> Section {
  Section {
    heading: item(1, "Curries", :prices([:amount(1400)])),
    dishes: [
      Dish { item: Item { ..item(2, "Green"), description: "vegan, gluten-free and spicy" } },
      Dish { item: Item { ..item(3, "Duck", :prices([:amount(1800)])), symbols: ["*"] } },
      Dish { item: item(4, "Crab", :prices([:amount(900), :amount(1300)])) },
    ],
  }
}

const legend: List<Mark> = [
  Mark { symbol: "*", meaning: "spicy" },
  Mark { symbol: "V", meaning: "vegan" },
]

test "a held dish is left off, and a raised shared price doesn't touch a dish's own" {
  raise = Raise { increase: :amount(1), endings: [], chosen: [Spot { line: 1 }] }
  card = publish(Menu { sections: [curries()] }, legend, raise)
  prices = card.courses[0].plates.map(plate => (plate.listing.name, plate.listing.offers[0].now))
  expect prices == [("Green", :amount(1500)), ("Duck", :amount(1800))]
}

test "a description that says vegan makes no mark" {
  plates = publish(Menu { sections: [curries()] }, legend, Raise {}).courses[0].plates
  expect plates[0].listing.marks.is_empty()
  expect plates[1].listing.marks == [legend[0]]
}

test "a section whose dishes are all held is left off, but a bare heading stays" {
  held = Section { heading: item(1, "Specials"), dishes: [Dish { item: item(2, "Crab") }] }
  card = publish(Menu { sections: [held, Section { heading: item(3, "Drinks") }] }, [], Raise {})
  expect card.courses.map(course => course.name) == ["Drinks"]
}

test "an extra that isn't held is shown where it was typed, and is raised only if it's chosen" {
  egg = Item { ..item(5, "Add egg", :prices([:amount(100)])), description: "fried", symbols: ["*"] }
  roti = item(7, "Add roti", :prices([:amount(300)]))
  var section = curries()
  section.dishes[0].extras = [egg, item(6, "Add ham", :unreadable)]
  section.extras = [roti, item(8, "Less spicy")]
  raise = Raise { increase: :amount(1), endings: [], chosen: [Spot { line: 1 }, roti.spot] }
  listings = publish(Menu { sections: [section] }, legend, raise).courses[0].listings()
  expect listings.map(listing => listing.name)
    == ["Green", "Add egg", "Duck", "Add roti", "Less spicy"]
  expect listings.flat_map(listing => listing.offers.map(offer => offer.now))
    == [:amount(1500), :amount(100), :amount(1800), :amount(400)]
  expect listings[1].description == "fried" and listings[1].marks == [legend[0]]
}

test "a new price that's typed for a section goes to the dishes that share it, and to no other" {
  var section = curries()
  section.heading.new_asking = :prices([:amount(1925)])

  // This was typed while the dish had a price of its own.
  section.dishes[0].item.new_asking = :prices([:amount(2000)])
  raise = Raise { chosen: [1, 2, 3].map(line => Spot { line }) }
  plates = publish(Menu { sections: [section] }, legend, raise).courses[0].plates
  expect plates.map(plate => plate.listing.offers[0].now) == [:amount(1925), :amount(1895)]
}
