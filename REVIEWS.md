# Reviews

## 2027-01-09, of 0b49f85

I read the code and its claims, and drove the page in Chromium, where I saw each of these bugs. I
tried typed new prices with odd spellings, field corrections, edits made a key at a time, keeping
twice, pasting old text, Start over and Undo, two tabs, full storage, and 600 dishes. Outside the
page, I read and kept about 90 small menus, and 2,500 garbled pieces of the example. Nothing
panicked or took long, and a raise was never refused for changing the page.

Each menu starts with the line "Lotus" and a blank line, and ` | ` parts its lines. The raise is 5
percent, up to .50 or .95. "No warning" means that the last step shows none.

### Bugs, worst first

1. **Erasing a section's price drops a dish's corrected price, and sells it at its side's $2.**
   - Input: `CURRIES - all $14 | Green Curry |   coconut milk, with brown rice $2 | Red Curry`. Green
     Curry is held. In Sizes, type 15 as its price and 13 as Red Curry's. The last step now says
     that no dish uses the price of CURRIES, so erase that in its Shared price field.
   - Right: Green Curry stays $15. A dish's own price always beats its section's, and README says
     that correcting one field changes no other correction.
   - Seen: menu.html has Green Curry at **$2**, "coconut milk, with brown rice", with no warning.
     Deleting ` - all $14` from the text does the same.

2. **Typing words with a number in them, beside a price, takes it out of the raise and loses its
   typed new price.**
   - Input: `STARTERS | Egg Roll ..... 1.95 | Satay ..... 9.50 | add sauce +1`. Choose all, and type
     2.10 as Egg Roll's new price. In the text, type ` (2 pcs)` after 1.95, a key at a time.
   - Right: Egg Roll stays 2.10, as it does if those characters are pasted. Its price wasn't
     retyped, and the ticket says that a new price stays while she goes on working on her menu.
   - Seen: it's unchosen, **1.95** on the page and missing from the list of changes, with no warning.
   - A whole section can go. With `CURRIES - all $14 | Green Curry | Red Curry` raised to 15.25, type
     the new line `Served with 2 sides` under the heading. Both dishes are $14 again.

3. **A price that's corrected to free is charged at its typed new price, and can't be unchosen.**
   - Input: the starters above. Choose all, and type 1.10 as the sauce's new price. In Extras, change
     its price to `free` or `0`. Go back to Raise, and press "Choose none".
   - Right: the sauce is free, at the latest after "Choose none". Until then, a new price that's in
     use needs a row where she can see it and erase it.
   - Seen: Raise has no row for the sauce. Even after "Choose none", the page has it at **+1.10**,
     and the list has 0.00 to 1.10. Keeping then replaces her "free" with 1.10.

4. **A line of lunch and dinner prices becomes a section, and the dishes under it get the lunch
   price.**
   - Input: `CURRIES | Lunch $10 / Dinner $14 | Green Curry | Red Curry`.
   - Right: each dish is Lunch $10 and Dinner $14, as it is when those words are on the heading's
     line. `Small $10 / Large $14` works in the same place.
   - Seen: an empty CURRIES, then a section "Lunch" with the note "/ Dinner $14", and both dishes at
     just **$10**, with no warning.
   - It also overrides a dish's own prices. `CURRIES - all $14 | Green Curry |   Lunch $10 / Dinner
     $16 | Red Curry` sells Green Curry at $14 and Red Curry at $10.

5. **A dish such as "Everything" or "All Greens Salad" vanishes, and its price goes to others.**
   - Input: `BAGELS | Plain ..... 2 | Everything ..... 2.50 | Onion ..... 2 | Bagel of the Day`.
   - Right: Everything is a dish at 2.50, like its dotted neighbors, and Bagel of the Day is held.
   - Seen: Everything is nowhere on the page, and Bagel of the Day costs 2.50, with no warning.
     Without that last line, she's told only that no dish uses the price of BAGELS.
   - `SIDES - all $7 | Onion Rings | Everything Fries ..... 7 | Slaw` loses the fries with no warning.
     `All Greens Salad ..... 9` becomes its section's note and shared price.

6. **A wine's year is taken for a price, and keeping raises it in her text.**
   - Input: `WINES | Malbec 2020 $32 | House Red $8`. Choose all, and keep the new prices.
   - Right: `Malbec 2020 $33.95`. Keeping changes nothing in her text but prices.
   - Seen: **`Malbec 2121.50 $33.95`**. The dish is held, so the list of changes doesn't show it.
   - Under `WINES (glass/bottle)`, that line is sold at $2020 a glass. Under `WINES - all $9`, `Pinot
     Noir 2019` costs $2019. Neither has a warning.

7. **A dish whose name starts with "Sub" is shown as a surcharge.**
   - Input: `CHOW MEIN | Pork Chow Mein ..... 10 | Sub Gum Chow Mein ..... 12 | Beef Chow Mein .....
     11`.
   - Right: three dishes, as they're typed alike.
   - Seen: Sub Gum Chow Mein is an extra at **+12**, with no warning. So is `Sub Special ..... 11`.

8. **A price with a no-break space before its € can't be read.** The last session noticed this too.
   - Input: `SOUPS | Tom Yum ..... 9,50 € | Pho ..... 8,50 €`, with U+00A0 before each €.
   - Right: 9,50 € and 8,50 €. That's how menu.html itself writes them.
   - Seen: every dish is held, though its price looks right. She is warned.

9. **On a phone 320 or so pixels wide, the Raise step runs off the screen.** At 320, "Next: Download"
   should fit, but ends at 355, and the page scrolls sideways. The last session noticed this too.

### For the owner to decide

These may be deliberate, and README gives most of them, but each can hurt with no warning at the
last step.

- **Should the last step name a refused new price?** With `2.1O` typed for the 1.95 egg roll, only
  its row says so. Keeping writes 2.50 into the text, and forgets what was typed.
- **Should an unlikely new price be questioned?** `210` for 1.95 is used, and so is `65/11` for a cup
  and bowl of 6/10.
- **Should "Choose none" reach a line that's cut or left out?** It doesn't, so Egg Roll comes back
  chosen, at 2.10.
- **Should a held dish's kept raise reach the till's list?** Keep a raise while `Tom Yum ..... 6/10`
  is held, and then name its sizes. The page has 6.50 and 10.50, and the list never has them.
- **Should the warnings of old prices outlast a second keeping?** Keep a raise of everything, then
  one of just Satay, and paste the first text. Every price is back where it began, and none is named.
  The first list of changes is gone too.
- **Should a dish that's pasted over a line that's left out be left out too?** It is.

You accepted README's limits on reading, and they still hold. These are the costliest that I tried:

- "Tofu (V) or Chicken" is labeled vegan, and "Beef or Lamb Satay (N)" gets no label for nuts.
- Under "all $14", the description "coconut milk, rice $2 on request" sells its curry for $2, and
  "Duck Curry (18)" costs $14.
- Under a shared price, "Bacon, Lettuce & Tomato" becomes the description of the dish above it.
