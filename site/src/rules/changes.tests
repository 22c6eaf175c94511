import ./menu { Price }

fn listing(line: Int, name: Str, was: Price, now: Price) -> Listing {
  offers: List<Offer> = [Offer { size: "", was, now }]
  Listing { spot: Spot { line }, name, description: "", marks: [], offers }
}

test "extras of the same name are told apart by their dishes, and what's unchanged isn't listed" {
  egg = listing(3, "Add egg", :amount(100), :amount(150))
  course = Course {
    spot: Spot { line: 1 },
    name: "Soups",
    note: "",
    marks: [],
    sizes: [],
    plates: [
      Plate { listing: listing(2, "Pho", :amount(900), :amount(950)), extras: [egg] },
      Plate {
        listing: listing(4, "Crab", :market, :market),
        extras: [Listing { ..egg, spot: Spot { line: 5 } }],
      },
      Plate { listing: listing(6, "Miso", :amount(400), :amount(400)), extras: [] },
    ],
    extras: [Listing { ..egg, spot: Spot { line: 7 } }],
  }

  card = Card { title: "", intro: [], courses: [course], legend: [], footer: [] }
  expect changes_on(card).map(it => "{it.section}, {it.item}, {it.was}, {it.now}") == [
    "Soups, Pho, 900, 950",
    "Soups, Pho: Add egg, 100, 150",
    "Soups, Crab: Add egg, 100, 150",
    "Soups, Add egg, 100, 150",
  ]
}
