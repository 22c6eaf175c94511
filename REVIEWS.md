# Reviews

Bugs 4, 8, 10, 11, 12 and 13 have been fixed since, and so has the first input of bug 17. The owner
is leaving the others for now, and on each question accepts what the page does.

## 2027-01-09, of 0b49f85

I read the code and its claims, and drove the page in Chromium, where I saw each of these bugs. I
tried typed new prices with odd spellings, field corrections, edits made a key at a time, keeping
twice, pasting old text, Start over and Undo, two tabs, full storage, and 600 dishes. Outside the
page, I read and kept about 90 small menus, and 2,500 garbled pieces of the example. Nothing
panicked or took long, and a raise was never refused for changing the page.

Each menu starts with the line "Lotus" and a blank line, and ` | ` parts its lines. The raise is 5
percent, up to .50 or .95. "No warning" means that the last step shows none.

### Bugs, worst first

1. **Erasing a section's price drops a dish's corrected price, and sells it at its side's $2.**
   - Input: `CURRIES - all $14 | Green Curry |   coconut milk, with brown rice $2 | Red Curry`. Green
     Curry is held. In Sizes, type 15 as its price and 13 as Red Curry's. The last step now says
     that no dish uses the price of CURRIES, so erase that in its Shared price field.
   - Right: Green Curry stays $15. A dish's own price always beats its section's, and README says
     that correcting one field changes no other correction.
   - Seen: menu.html has Green Curry at **$2**, "coconut milk, with brown rice", with no warning.
     Deleting ` - all $14` from the text does the same.

2. **Typing words with a number in them, beside a price, takes it out of the raise and loses its
   typed new price.**
   - Input: `STARTERS | Egg Roll ..... 1.95 | Satay ..... 9.50 | add sauce +1`. Choose all, and type
     2.10 as Egg Roll's new price. In the text, type ` (2 pcs)` after 1.95, a key at a time.
   - Right: Egg Roll stays 2.10, as it does if those characters are pasted. Its price wasn't
     retyped, and the ticket says that a new price stays while she goes on working on her menu.
   - Seen: it's unchosen, **1.95** on the page and missing from the list of changes, with no warning.
   - A whole section can go. With `CURRIES - all $14 | Green Curry | Red Curry` raised to 15.25, type
     the new line `Served with 2 sides` under the heading. Both dishes are $14 again.

3. **A price that's corrected to free is charged at its typed new price, and can't be unchosen.**
   - Input: the starters above. Choose all, and type 1.10 as the sauce's new price. In Extras, change
     its price to `free` or `0`. Go back to Raise, and press "Choose none".
   - Right: the sauce is free, at the latest after "Choose none". Until then, a new price that's in
     use needs a row where she can see it and erase it.
   - Seen: Raise has no row for the sauce. Even after "Choose none", the page has it at **+1.10**,
     and the list has 0.00 to 1.10. Keeping then replaces her "free" with 1.10.

4. **A line of lunch and dinner prices becomes a section, and the dishes under it get the lunch
   price.**
   - Input: `CURRIES | Lunch $10 / Dinner $14 | Green Curry | Red Curry`.
   - Right: each dish is Lunch $10 and Dinner $14, as it is when those words are on the heading's
     line. `Small $10 / Large $14` works in the same place.
   - Seen: an empty CURRIES, then a section "Lunch" with the note "/ Dinner $14", and both dishes at
     just **$10**, with no warning.
   - It also overrides a dish's own prices. `CURRIES - all $14 | Green Curry |   Lunch $10 / Dinner
     $16 | Red Curry` sells Green Curry at $14 and Red Curry at $10.

5. **A dish such as "Everything" or "All Greens Salad" vanishes, and its price goes to others.**
   - Input: `BAGELS | Plain ..... 2 | Everything ..... 2.50 | Onion ..... 2 | Bagel of the Day`.
   - Right: Everything is a dish at 2.50, like its dotted neighbors, and Bagel of the Day is held.
   - Seen: Everything is nowhere on the page, and Bagel of the Day costs 2.50, with no warning.
     Without that last line, she's told only that no dish uses the price of BAGELS.
   - `SIDES - all $7 | Onion Rings | Everything Fries ..... 7 | Slaw` loses the fries with no warning.
     `All Greens Salad ..... 9` becomes its section's note and shared price.

6. **A wine's year is taken for a price, and keeping raises it in her text.**
   - Input: `WINES | Malbec 2020 $32 | House Red $8`. Choose all, and keep the new prices.
   - Right: `Malbec 2020 $33.95`. Keeping changes nothing in her text but prices.
   - Seen: **`Malbec 2121.50 $33.95`**. The dish is held, so the list of changes doesn't show it.
   - Under `WINES (glass/bottle)`, that line is sold at $2020 a glass. Under `WINES - all $9`, `Pinot
     Noir 2019` costs $2019. Neither has a warning.

7. **A dish whose name starts with "Sub" is shown as a surcharge.**
   - Input: `CHOW MEIN | Pork Chow Mein ..... 10 | Sub Gum Chow Mein ..... 12 | Beef Chow Mein .....
     11`.
   - Right: three dishes, as they're typed alike.
   - Seen: Sub Gum Chow Mein is an extra at **+12**, with no warning. So is `Sub Special ..... 11`.

8. **A price with a no-break space before its € can't be read.** The last session noticed this too.
   - Input: `SOUPS | Tom Yum ..... 9,50 € | Pho ..... 8,50 €`, with U+00A0 before each €.
   - Right: 9,50 € and 8,50 €. That's how menu.html itself writes them.
   - Seen: every dish is held, though its price looks right. She is warned.

9. **On a phone 320 or so pixels wide, the Raise step runs off the screen.** At 320, "Next: Download"
   should fit, but ends at 355, and the page scrolls sideways. The last session noticed this too.

### For the owner to decide

These may be deliberate, and README gives most of them, but each can hurt with no warning at the
last step.

- **Should the last step name a refused new price?** With `2.1O` typed for the 1.95 egg roll, only
  its row says so. Keeping writes 2.50 into the text, and forgets what was typed.
- **Should an unlikely new price be questioned?** `210` for 1.95 is used, and so is `65/11` for a cup
  and bowl of 6/10.
- **Should "Choose none" reach a line that's cut or left out?** It doesn't, so Egg Roll comes back
  chosen, at 2.10.
- **Should a held dish's kept raise reach the till's list?** Keep a raise while `Tom Yum ..... 6/10`
  is held, and then name its sizes. The page has 6.50 and 10.50, and the list never has them.
- **Should the warnings of old prices outlast a second keeping?** Keep a raise of everything, then
  one of just Satay, and paste the first text. Every price is back where it began, and none is named.
  The first list of changes is gone too.
- **Should a dish that's pasted over a line that's left out be left out too?** It is.

You accepted README's limits on reading, and they still hold. These are the costliest that I tried:

- "Tofu (V) or Chicken" is labeled vegan, and "Beef or Lamb Satay (N)" gets no label for nuts.
- Under "all $14", the description "coconut milk, rice $2 on request" sells its curry for $2, and
  "Duck Curry (18)" costs $14.
- Under a shared price, "Bacon, Lettuce & Tomato" becomes the description of the dish above it.

## 2027-01-09, a second look, of 907b3d9

The code hasn't changed since the review above, so its bugs stand, and these are numbered on from
them. I read the code, and drove the released page in Chromium, where I saw each bug in the
downloaded menu.html. I tried about 200 small menus, with other layouts, counts beside prices,
discounts, and ways of writing the key. I also split and joined lines, and edited text whose fields
and meanings were corrected. Nothing panicked. I found nothing wrong in Ctrl+Z, in escaping the HTML
and the CSV, or in menu.html at 320 pixels. A text file that isn't UTF-8 is refused with a message.

Menus are written as above, and `(blank)` is a blank line. Of these, only bug 18 has a warning.

### Bugs, worst first

10. **A dish that's typed "NOT GF" is labeled gluten free.**
    - Input: `DESSERTS | Cheesecake NOT GF ..... 5 | (blank) | GF = gluten free`.
    - Right: no label, as with `not GF` in lower case. README says that a symbol in a remark, such
      as "can be made (GF)", marks nothing.
    - Seen: "Cheesecake NOT", labeled **Gluten free**. `Cheesecake Not GF` and `PASTA CAN BE MADE GF`
      get that label too.

11. **"3 per order" is taken for the price, and beats the $12 beside it.**
    - Input: `TACOS (3 per order) $12 | Carnitas | Pollo`.
    - Right: both are $12, as they are with `(3 pcs)`.
    - Seen: both are **$3**, under the note "Per order, $12". Keeping a raise changes her text to
      `TACOS (3.50 per order) $12`.
    - Under `TACOS - all $12`, `Fish Tacos (2 per order)` costs $2. Over dishes with prices of their
      own, the heading `TACOS (3 per order)` becomes a dish at $3.

12. **The price at the end of a dotted line is passed over for a later number.**
    - Input: `SET MEALS | Banquet ..... $25 pp (min 2) | Larb ..... $10`.
    - Right: Banquet is $25, or is held, as it is with `per person` for `pp`.
    - Seen: it's **$2**, described as "$25 pp (min". Keeping a raise writes `$25 pp (min 2.50)`.
    - `Pad Thai ..... $12 with shrimp $15` is sold at $15, described as "$12 with shrimp". Two columns
      that are pasted as `Pad Thai ..... $12 Green Curry ..... $14` give one dish, Pad Thai at $14.
      Each line has two prices for one size, so the spec would hold it.

13. **Pressing Enter inside a dish's line drops the work that was done on it.**
    - Input: `CURRIES - all $14 | Green Curry | Duck Curry - pineapple and basil | Red Curry`. In
      Dishes, type 18 as Duck Curry's price. In the text, press Enter just after "Duck Curry".
    - Right: it stays $18. No field was retyped, and the dish is read just as before. The lines above
      and below didn't change, and README's limits on following a line don't have this case.
    - Seen: it's **$14**. Enter before a space that ends the line does the same. So does joining a
      description's line to its dish's. A dish that was left out comes back on the page.
    - It also undoes a raise. Choose `Egg Roll ..... 1.95 - pork and cabbage`, type 2.10 as its new
      price, and press Enter after 1.95. It's 1.95 on the page.

14. **A discount is shown as a surcharge.**
    - Input: `MAINS | Burger ..... $12 |   sub tofu -$2 | Larb ..... $10`.
    - Right: $2 off, or else the line is held or shown as typed.
    - Seen: "Sub tofu **+$2**". `  no cheese -$1` in that place becomes a dish at $1.

15. **In a double-spaced menu, adding one line changes how the other sections are read.**
    - Input, with a blank line after every line: `STARTERS | Satay ..... $9 | with peanut sauce | add
      two skewers $4 | Wings ..... $8 | CURRIES - all $14 | Green Curry | Red Curry | Duck Curry .....
      $18 | Jungle Curry`. That's read rightly. At the end of Wings, press Enter once, and type `Egg
      Roll ..... $3`.
    - Right: there's one more starter, and nothing that she has checked changes.
    - Seen: **Red Curry becomes a heading, and Jungle Curry goes to the footer,** both with no price.
      "with peanut sauce" becomes a heading too, and the skewers leave Satay.

16. **A dish's choices, typed under it, become dishes of their own.**
    - Input: `NOODLES | Pad Thai |   Chicken ..... 12 |   Shrimp ..... 15 | Lo Mein |   Chicken .....
      11 |   Shrimp ..... 14`.
    - Right: two dishes with two prices each, as with Small and Large, or else they're held.
    - Seen: four dishes, which are Pad Thai 12, **Shrimp 15**, Lo Mein 11 and **Shrimp 14**.

17. **A line of the key that mentions a symbol is cut in two, and gives it a false meaning.**
    - Input: `MAINS | Pad Thai* ..... 12 | Larb (GF) ..... 10 | (blank) | GF = gluten free | * = can
      be made (GF) on request`.
    - Right: GF means "Gluten free", and the star has its whole sentence.
    - Seen: Pad Thai is labeled **"Can be made"**, and GF means **"Gluten free or On request"**.
    - `* Items marked with an * may be served raw` becomes "Items marked with an or May be served
      raw".

18. **With each price on its own line, and blank lines between dishes, no dish reaches the page.**
    - Input: `MAINS | Pad Thai | rice noodles | $12 | (blank) | Larb | minced pork | $10 | (blank) |
      Satay | grilled chicken | $9`.
    - Right: three dishes at $12, $10 and $9, as they are without the blank lines.
    - Seen: Larb and Satay are in the footer with no prices. Pad Thai is held, and the warning names
      no other dish.

19. **A phone number, a year or a notice is sold.**
    - Input: `+1 (503) 555-0142` straight under "Lotus", and then `(blank) | MAINS | Larb ..... $10`.
    - Right: the title is Lotus, and the number is shown as typed.
    - Seen: the title is "Menu", and there's an extra "555-0142" at **+$1**.
    - At the foot, after a blank line, `Established 1987` is a dish at $1987, and `Free delivery over
      $30` is one at $30.

20. **One dollar amount in a sentence turns a menu's pounds into dollars.**
    - Input: `MAINS | Larb ..... £10 | Rice ..... £3 | (blank) | We also take dollars, at $1.25 to
      the pound.`
    - Right: £10 and £3, as typed.
    - Seen: **$10** and **$3**, until she changes "Write prices as".

Bug 9 isn't only in Raise. With the example at 320 pixels, every step from Sections to Symbols
scrolls sideways too, by up to 27 pixels.

### For the owner to decide

These may be deliberate, but each can hurt with no warning at the last step.

- **Should a meaning that you gave a symbol outlast a small change to the key?** With `* spicy`, give
  the star "Spicy, contains peanuts" in Symbols. Add a full stop to the key's line, and the peanuts
  are gone. A corrected description is lost in the same way when a line is added to it.
- **Should it carry over to another menu?** Say that * means "Vegan", and paste a steak menu over the
  text without Start over. `Ribeye*` is explained as Vegan.
- **Should you be told when a symbol that you erased comes back?** Erase the V of `Larb (V)` in its
  Symbols field, and later add a star to its line. It's labeled Vegan again.
- **Should a meaning that runs on to a second line stay whole?** With `* Gluten free | on request
  only`, starred dishes are labeled Gluten free, and the condition stands alone in the footer.
- **Should a dish that names its own sizes in brackets be held?** README says that only a heading's
  are used. So under `SOUPS (cup/bowl)`, `Pho (pint/quart) ..... 9/13` is Cup 9 and Bowl 13.
- **Should "M/P" be a market price, as MP is?** Under "all $14", `Lobster Curry M/P` costs $14.
- **Should "Raise by" take 10%, 7,5 or $1?** With 10%, the field turns red and gives no reason. Once
  she leaves it, it's back at 5, and the raise is 5 percent. The others go back too.
