# Reviews

## 2027-01-08, at 006105c

I found no wrong price or parcel, and no panic. There's one bug, about speed.

**Tried,** on the built page in Chromium:

- 2,916 orders in 486 random shops, ticked and unticked, against a model written from README.md.
  Every option's price, place in the list, flag, boxes, contents and total agreed, and no clause
  lacked its mark.
- Odd weights in both kinds of form, in English, German and French, odd names, and 16 hand-edited
  files.
- Double clicks, leaving a half-typed entry, Undo with a form open, replacing a shop and getting it
  back, two tabs editing one thing, an empty shop and a phone's width.
- Orders of up to 9,900 units, routes of 60 bands, and 30 destinations.

I read the code for damaged saves and full storage, but didn't try those.

### Bug: one large order freezes the page for a minute at every change, even an unrelated one

**Input.** Start from the example shop. For i from 1 to 20, add a $3 product that weighs 10 + i grams
and measures (3 + i mod 6) × (2 + i mod 5) × (1 + i mod 3) cm. Give Standard post and Courier, to
Town and Mainland, a band for each half kilo up to 30 kg, at $3 plus $1 a kilo. Add an order named
Wholesale, to the Mainland, with 99 of each new product. That's 41 kg of small goods, in four
parcels by Standard post.

**Right answer.** A few seconds at most. The order is within the page's limits, carriers do price by
the half kilo, and none of these steps can change Wholesale's parcels or prices.

**What it did.** The page froze, with no sign that it was working:

| Step | Time | With 50 of each |
|-|-|-|
| "One more Cookbook" on Housewarming | 57 s | 24 s |
| Clicking Wholesale's tile | 34 s | 17 s |
| Renaming Wholesale while it's showing | 88 s | 33 s |
| Opening "Price Cargo bike to Town" to edit it | 52 s | |
| Typing one digit in that form | 54 s | |

A reload takes about a minute too. With the example's own bands, the first step takes 4 s with 50 of
each, and 50 s with 99 each of 100 such products. Ordinary orders stay quick.

### For the owner to decide

1. **Should "Can't go in one box" be said of an order that does fit?** In the example, two pillows,
   two cookbooks and a candle to the Mainland get that flag, and cost $18.40 by Standard post or
   $31.50 by Courier. Add a third cookbook, and it all goes in one Large box, for $14.50 or $22.00.
   The prices are the same unticked. README.md allows this, since only seven arrangements are tried.
2. **Should a dearer box win for being smaller?** Add a 26 × 20 × 6 cm crate that weighs 1 kg and
   carries 10. One cookbook to the Mainland goes from $5.20 to $7.50 by Standard post, though the
   Small box still takes it. That's the rule of least volume, as you asked.
3. **Should a preview show a change in what you waive?** Make five pans to the Mainland the only
   order, and raise Standard post's top two bands to $75 and $145. The preview says "None of your
   sample orders", and once it's saved you waive $290.00 in place of $29.00.
4. **Should a replaced shop be kept somewhere?** The page says that Undo can bring it back "until
   you leave this page", but any change in a second tab ends that too, and the shop is gone.
5. **Should every form ask about another tab's change?** If two tabs each enter a price for one
   product, the later Save wins without asking. A clause form does ask, except that it brings back a
   clause which the other tab has removed.
6. **Is Coverage fast enough for a shop that lists countries?** With 100 products, four services and
   30 destinations, setting it to 24 units freezes the page for 8 s with ten bands, and 39 s with 60.

## 2027-01-08, second review, at c8d505c

I looked where the first review didn't, and found one bug. It loses saved work, but needs both full
storage and two tabs.

**Tried,** on the built page in Chromium:

- Ten kinds of damaged save, and repairing one and opening it. Storage that's really full, blocked
  or cleared, and full with a damaged save or a second tab. Leaving and coming back, and restarting
  the browser.
- 1,518 random steps across all three screens. After each, the page showed just what a fresh load of
  the saved shop shows. Undo and Redo retraced every step exactly, and picked Coverage cells agreed
  with their orders. In 265 saved clause forms, the preview had named every order whose tile changed.
- Moving clauses by mouse and keyboard, removing and adding bands, sorted tables, and Undo's limit
  of 200.
- Prices and divisors with grouping marks in three languages, and saving forms in nine locales.
- Files with a byte order mark, other encodings, repeated keys, nulls and negative ids.
- 307 products with 30 destinations, and an order of 214 parcels. Both took under a second to draw.

I didn't check prices against a model again, or time the first review's large order.

### Bug: after a failed save, one tab erases what another has saved since

**Input.**

1. In the example shop, press "One more Cookbook", so that the shop is saved. Open a second tab.
2. Fill the site's storage, as another page on the same origin could. In the console:
   `for (let n = 1 << 22, i = 0; n; ) try { localStorage["f" + i] = "x".repeat(n); i++ } catch { n >>= 1 }`
3. In the first tab, press "Duplicate this order". It rightly says "Your changes couldn't be saved
   on this device."
4. In the second, edit "Price Standard post to Town and Mainland", change $3.90 to $4.44, and save.
   That takes no more room, so it's saved with no warning, and is still there after a reload.
5. In the first tab, press Undo, or remove the copy.

**Right answer.** The price stays $4.44, or the page asks before it replaces it. It was saved, and
step 5 is only about an order. README.md says "A change in another tab shows here at once, and
clears this tab's Undo", which is what happens when there's room.

**What it did.** After step 4, the first tab still showed $3.90 and still offered Undo. Step 5 put
both tabs and the saved shop back to $3.90. The first tab's warning went away, and the second got
none. Neither tab's Undo brings $4.44 back, and it's nowhere in storage.

It also happens once room has been made. I freed some after step 3, and changed the price and added
an order in the second tab. "One more Cookbook" in the first then erased both.

### For the owner to decide

1. **Should the page keep saying that it can't save?** With storage full, dismiss the notice and add
   two more orders. Neither is saved, and the notice doesn't come back. The only sign is the
   browser's own question when you leave.
2. **Should Save stop at a name that was typed but not picked?** Edit "Pack each Olive oil in a box
   of its own", type "Cookbook" in full and click Save. The form closes with no message, and the
   clause still names only the oil.
3. **Should Escape ask before it drops a form?** It closes a form of changed bands at once, and the
   entries are gone. A click outside is ignored, and a reload asks, so that they aren't lost.
4. **Should Ctrl+Z in an order's name be the page's Undo, as it is in a quantity?** Rename
   Housewarming to Hello, press Enter and then Ctrl+Z. The field says Housewarming while the tile
   says Hello, and the Undo button then makes both say Hello.
