# Shipping Rate Rule Builder

This is a web page on which a small shop writes its shipping rules as sentences, called clauses, and
tries them on sample orders. It packs each order into boxes, bills each parcel, and shows what the
buyer would be offered, or why there's no way to ship. It has no server, and keeps your shop in the
browser.

## Starting it

You need Stet, and Node 22.15 or later. Run this in the project's folder, and open the address that
it prints:

    stet run --watch

Stet's pages are experimental, and this one has only been tried in Chromium.

## Your first clause

The page opens on the Workbench, with an example shop. Its Guest room order has two pillows and
three candles in one box. Suppose that you want to keep wax away from pillows.

1. **Write the clause.** Beside Packing, press Add and choose "Keep apart". Pick Feather pillow
   under "Keep", and Beeswax candle under "apart from".
2. **Read the preview.** Before you save, the form lists each sample order that would change, and
   flags any that would be left with no way to ship. Here it lists only Guest room:

   > Standard post: $14.50 → $19.70, 1 → 2 parcels · Courier: $22.00 → $31.50, 1 → 2 parcels ·
   > Cargo bike: $5.00 → $10.00, 1 → 2 parcels

3. **See the options.** Press Save, and then Guest room's tile. The buyer is now offered Cargo bike
   at $10.00, Standard post at $19.70 and Courier at $31.50. A bar marks each clause that affects
   this order, including yours.
4. **See the parcels.** Pick Standard post. It bills each parcel by its weight or its bulk,
   whichever is greater, and the second has the note "Kept apart".

   | Parcel | Weight | Bulk | Band | Price |
   |-|-|-|-|-|
   | Large box, 2 × Feather pillow | 2.7 kg | **16 kg** | Up to 20 kg | $14.50 |
   | Bottle box, 3 × Beeswax candle | **1.05 kg** | 0.816 kg | Up to 2 kg | $5.20 |

Undo takes the clause back. Two of the example's orders have no way to ship, so see if you can free
them next.

You can step or type an order's quantities, or tick "Send in one box". Point at a line under a box,
or tab to it, to see where that product lies. **Coverage** tries every product to every destination,
to find the gaps that your samples miss. **Catalog** has your products, boxes, services and
destinations. Download and Open keep a shop in a file, and the ⋯ menu starts an empty one.

## What's proved, and what's only tested

The brief's three promises are proved:

1. Every unit ordered is in exactly one parcel or is named as unshippable.
2. Products that are marked to travel apart never share a box.
3. A service is offered only if it accepts every parcel that it charges for. None is too heavy, too
   long or above its bands, or holds a product that's kept off that service.

So is each rule below that's listed as **proved**. The proofs about orders cover every shop and
order, under the clauses that are switched on, whether a packing is new or remembered. They're on
`check_out_with`, in site/src/rules/checkout.stet, and the functions under it.

Everything else is **only tested**, unless it says otherwise. That includes:

- Finding room for several units in a box. The proofs would still pass if it gave up too soon, so
  tests compare it with a slow version, and check that plain grids fit and nothing floats.
- That packing ends, and how soon. Tests try generated shops, an order of 1,980 units and the
  largest figures that can be entered.
- All that the page draws or words, such as reasons, pictures, Coverage and the buyer's total.
  Previews, marks and notes are also tested on generated shops, each option is compared with a slow
  model, and a series of changes is compared with a fresh start.
- Reading what you type, making the change that you asked for, Undo, files and saving.

## The rules

### When a box has room

A box **takes** some units if it can carry them within your weight limit for the destination, and
has room for them. Things are rigid blocks, and a box has one size, inside and out. They go in
heaviest first, up the box's height, each to the lowest corner where it fits and is held up. There's
room if they all fit in one of seven arrangements:

- In the first, each is turned by itself, to lie as flat as it will in its corner.
- In the other six, they're all turned alike, with their longest, middle and shortest sides in line.

The picture shows the first if that fits, and else one that does. Any plain grid of one product, all
turned alike, fits a box that has the sides and the load for it. It doesn't matter in which order
you enter a product's sides, or a box's length and width.

Nothing else is tried, so a person may see a fit that the page misses. An order may then get a
larger box or another parcel than it needs, or say "Can't go in one box" when it could.

### Packing

Each service packs the order for itself, and one order never goes by two services. An order with no
option is shown packed for no service, under your clauses alone. These are **proved** of both kinds
of packing:

- Units go heaviest first. Of two with one weight the bulkier goes first, and any tie that's left
  goes in a fixed order, whichever the buyer picked first.
- Each joins the first parcel that the clauses let it share, if some box takes them together, unless
  the rule about bands below keeps it out. Each parcel is in the box of least volume that takes it.
  For a service, a box only counts if the service would accept that parcel.
- A product that travels alone shares with nothing. Limits per box and on a parcel's weight are
  kept.
- A unit is only called unshippable if no box could take it by itself.
- Each parcel's box and units are the catalog's own, and it weighs what they add up to. No box is
  overloaded, and nothing is squashed, sticks out or overlaps.

These are **proved** of each option, unless it goes [in one box](#sending-an-order-in-one-box):

- The order is packed once for each of the route's bands. A unit is also kept out of a parcel if it
  would put that in a band heavier than all three of these: the band being tried, the parcel's band
  so far, and the band of the unit packed by itself.
- The option uses the packing whose charges add up to least, with their surcharges, even when
  delivery is free. On a tie, the heavier band's wins.

No other split is tried, so a person may find a cheaper one. It's only tested that of two boxes with
one volume, the one that was added first is used.

### Options and prices

These are **proved**:

- Nothing is offered for an empty order, or for one with an unshippable unit. For any other, each
  service is offered or refused just once, and the cheapest offer is first.
- A service is then offered exactly when your clauses allow and price it for the destination, and it
  would take each unit by itself, in some box. Its weight limit is for the weight on the scale.
- The cause that's found for a refusal is true. If it's about a unit, it names the first in packing
  order that the service won't take, and what's wrong in the smallest box that takes it.
- If an allowed and priced service would accept all the parcels that are packed for no service, it's
  offered, and charges no more than it would for those.
- Each parcel is charged once, in the lightest band that reaches its weight or its bulk, whichever
  is greater. A band includes its own top weight. Bulk is the box's volume over the service's
  divisor, rounded up to the gram. Each surcharge that applies to the parcel is added once.
- The bands come from the first clause that prices the service to that destination.
- Delivery is free, surcharges and all, if the goods at the catalog's prices reach the threshold of
  a clause about that service and destination. Otherwise it costs the sum of the parcels' charges,
  and never less than any one parcel's band.

If two clauses price one route, the second shows a warning.

### Sending an order in one box

These are **proved**:

- Ticking "Send in one box" never changes which services are offered.
- An offered service sends a ticked order as one parcel, even if a split would cost less, whenever
  the packing clauses let all its units share a box and some box that the service accepts takes
  them. That parcel is boxed and billed like any other.
- Each option of a ticked order is one parcel or is flagged "Can't go in one box", and never both.
  No option of an unticked order is flagged.

A flagged option has the parcels, notes and price that it has unticked. That's only tested, though
it's proved that both are packed by the same rule.

The tile, previews and marks use the ticked answer. Coverage only tries unticked orders, and picking
a cell never shows a ticked one. The tick is saved, downloaded, duplicated and undone with its
order.

### Notes, marks and previews

- A parcel's note says why its first unit didn't join the parcels before it, as they were then. Each
  of those gives the first of these that stopped it: no room ("Others are full"), your weight limit
  ("Weight limit"), the service's limits ("Service limit"), a clause about sharing ("Kept apart" or
  "Limit per box"), or the band being tried ("Split for price"). The note is from the parcel that
  got furthest down that list.
- A clause is marked, and a preview lists an order, if any option's price, parcels or waived amount
  would change. For an option that's free both before and after, the preview says what you waive.
  The packing for no service only counts while the order has no option.

### Forms

- Sizes are whole centimeters up to 500, and weights go from a gram to 1,000 kg. Every form shows a
  weight without trailing zeros, as "5" or "0.2". Changing the currency changes only its sign.
- An order has 1 to 99 of each of its products. A typed quantity counts once you press Enter or
  leave its field.
- The catalog's forms refuse a name that another thing of its kind has. Orders may share a name.
- A clause isn't saved while a blank holds text, other than spaces, that you haven't picked from its
  list. The form quotes the first such text in place of the preview. It's **proved** that no clause
  is made from blanks that are known to hold some, but noticing the text is only tested.
- Escape cancels a form without asking. If a blank's list is open, it closes that first.

### Undo and files

- Undo goes back up to 200 changes, until you reload.
- The page asks before it replaces a shop that you've worked on. It's **proved** that a whole shop
  is only replaced after a yes, or after finding that it holds no work. That finding is only tested.
- Every download opens again unchanged, so a file may give any two things one name.
- Open refuses a file that has a key which the page doesn't know, at any depth, and names the first.
  A key that has a default may be left out, such as an order's `lines` or its tick, `wants_one_box`,
  without which it's unticked. In the browser's own save, an unknown key is just ignored.
- It's **checked at every change and every load** that clauses and orders name only things that
  exist, and that no id is used twice. It's proved that a shop which passes has neither fault. That
  a good shop passes is only tested, and so is what Undo and Redo bring back.

### Saving, and two tabs

The compiler checks that the shop is only saved by a change, Undo, Redo, "Keep mine" or discarding a
damaged save. It's **proved** that each of those first looks for another tab's save. What the page
then does is only tested:

- A change in another tab shows at once in a tab that has nothing unsaved, and clears its Undo, even
  that of a replaced shop.
- An open clause form keeps what it began with, and asks before it saves over a newer version. A
  catalog form doesn't ask, so if two tabs edit one thing, the later Save wins.
- The browser asks before you leave with an open form or an unsaved change. A browser that's killed
  may lose the last minute of changes.
- If storage is full or blocked, a warning that can't be dismissed stays on all three screens for as
  long as any change is unsaved. You can go on working, and Download gives what's showing. Each
  change tries again to save the whole shop.
- If another tab saves meanwhile, this one says so, and saves nothing until you choose. "Use the
  saved shop" drops this tab's changes and clears its Undo. "Keep mine" saves this tab's shop in
  place of the other's, or if there's no room, says so and leaves the choice.
- That choice also ends if the other tab saves the very shop that this one shows, or if the saved
  shop is cleared or damaged.

### Damaged saves

If the saved shop can't be read, the page starts from the example, with a warning. "Download the
damaged save" gives its exact text, to repair and open. Each damaged save has its own warning, which
stays through changes and reloads, in every tab, until you press "Discard it" and confirm. That
leaves the shop that's showing as it is.

It's **proved** that one is only discarded after a yes, and that this only removes keys that were
found to hold its text. That each is found, and is set aside before it's saved over, is only tested.

## How fast it is

A change only packs the orders and services that it bears on. These times are Chromium's, for the
example shop with a Wholesale order of 99 each of 20 small products, and 60 bands for each of its
two services. test/large_order.py measures them, and fails above the limits.

| Step | Time | Limit |
|-|-|-|
| Stepping a quantity in another order | 0.1 s | 1 s |
| Opening the Cargo bike's prices, typing a digit there, or saving it | 0.1 s | 1 s |
| Renaming Wholesale | 0.2 s | 1 s |
| Any other change that doesn't bear on it, while it's showing | 0.1 to 0.5 s | 1 s |
| Loading the shop | 3 s | 10 s |
| Showing Wholesale | 1.2 s | 10 s |
| Changing one of its quantities | 2.7 s | 10 s |

The page waits while it packs. It packs the order that's showing once more for each packing clause
or surcharge about it, to mark that clause. A preview packs again at each digit of a price that the
order uses. The order is also packed again after any edit to a box, or to one of its products or
services, even a new name.

With 99 each of 100 such products, loading or changing that order takes 11 s, showing it 5 s, and an
unrelated change under a second. If all 9,900 units fit in one box, drawing it takes over 20 s.

With 100 products, 30 orders, and four services going everywhere in ten bands, a change draws in
0.1 to 0.2 s. Coverage at 24 units takes 1 s, or 3 s with 60 bands, and longer with more
destinations. To measure it in ten bands, run `stet profile site/src/app.tests --only busy`.

## The code

    stet prove                        # proves the claims
    stet test                         # runs the tests, some of them in Chromium
    stet test --thorough --scripts    # also times the built page, and needs Python

In site/src, state.stet changes the shop and holds its history, saving.stet has all that touches the
browser's storage, and views/ draws the page. rules/ has no vars or views. Start at its
checkout.stet, which leads to these:

| Files | Their job |
|-|-|
| quotes, billing, service_limits | They find each service's offer or refusal. |
| cheapest, splitting, repeats | They try each band that could give a different packing. |
| packing, parcels | They split a `Job`'s units into parcels, within its `Limits`. |
| stacking, spots | They find room in one box. |
| stacker | It remembers what fits, while one order is packed. |
| memory, bearing | They remember whole packings from one change to the next. |

The page uses Stet's look, data_table, sortable, undo, uploads, icons, dialog, toasts, tabs, menus,
tooltips, shortcuts and MultiSelect. It leaves out extra/panes, because the workbench's two columns
have to become one scrolling page on a phone, where panes would stay side by side and scroll.
