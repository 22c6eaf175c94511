import ../conversion { card_for }
import ../helpers { words_in }

fn page(text: Str) -> Text {
  page_of(card_for(text), :garden, Money { currency: :dollar }).into_text()
}

test "the page has each price under its size, the owner's marks and her key" {
  html = page("""
    Lotus
    Open daily

    SOUPS (cup/bowl) all 5/8
    Tom Yum*
      with lime
    Tom Kha † ... -/9.50
      add shrimp 2/3
    Wonton ... 7
    Hot Pot ... pot 20

    * spicy   † may be served raw or undercooked
    """)
  expect words_in(html)
    == """
      Lotus Open daily SOUPS Cup Bowl
      Tom Yum Cup $5.00 Bowl $8.00 with lime Spicy
      Tom Kha † Cup – Bowl $9.50 Add shrimp Cup +$2.00 / Bowl +$3.00
      Hot Pot Pot $20.00
      † May be served raw or undercooked
      """.replace("\n", " ")
}

test "the page stands alone, and its links go to its own sections" {
  html = page("SOUPS\nTom Yum ... 5\n\nSIDES\nRice ... 2")
  expect ["<script", "<link", "src=", "url(", "@import", "http"].all(
    part => not html.contains(part)
  )
  expect html.contains("href='#section-4'>SIDES") and html.contains(`id="section-4"`)
}

test "what the owner typed is never markup" {
  html =
    page("<b>Joe</b>\n\nSOUPS\n<script>x</script> & Eggs* ... 5\n\n* = it's <i>hot</i> and '><img>")
  expect ["<b>", "<script>", "<i>", "<img>"].all(tag => not html.contains(tag))
  expect html.contains("&amp; Eggs")
}

test "sizes that won't fit in columns are written beside their prices" {
  for sizes in ["individual/celebration) all 5/9", "sm/md/lg/xl) all 5/6/7/8"] {
    html = page("CAKES ({sizes}\nTiramisu")
    expect html.contains("menu-price menu-sized") and not html.contains("menu-price menu-cell")
  }
}

test "prices are grouped as in the preview, whose tests of layout rely on that" {
  html = page("SOUPS (cup/bowl) all 5/8\nTom Yum\nAdd egg 1/2")
  expect html.contains("</h3><span class='menu-cells'><span class='menu-price menu-cell'>")
  expect html.contains("<span>Cup +$1.00</span> / <span>Bowl +$2.00</span>")
}
