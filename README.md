# Shipping Rate Rule Builder

A web page on which a small shop writes its shipping rules as sentences, and tries them on sample
orders. It packs each order into boxes that you can see into, bills each parcel by its weight or its
bulk, and shows what the buyer would be offered, or why there's no way to ship.

It has no server, and keeps the shop in the browser. It's written in Stet, whose pages are
experimental, and it has only been tried in Chromium.

    stet run --watch    # serves the page, and prints its address. It needs Node 22.15 or later.
    stet prove          # proves the claims
    stet test           # runs the tests, some of them in Chromium
    stet test --thorough --scripts    # also times the built page, and needs Python

## Using it

- **Workbench** has your clauses beside the sample orders. Add a clause, and its form shows which
  orders it would change or strand before you save it. Step a quantity, or type one from 1 to 99.
  Tick "Send in one box" to see what a single parcel would cost. Pick a delivery option to see its
  own parcels and their bills, and point at a line under a box, or tab to it, to see where that
  product lies.
- **Coverage** tries every product to every destination, to find the gaps that your samples miss.
  For a large shop that takes seconds.
- **Catalog** has the products, boxes, services and destinations.

The example shop has two orders with no way to ship. See if you can free them. Changes can be
undone until you reload, a shop can be downloaded and opened again, and the ⋯ menu starts an empty
one. The page asks before it replaces a shop that you've worked on, and the browser asks
before you leave with an open form or a change that isn't saved.

## The rules that it keeps

These are **proved** of `check_out_with`, in site/src/rules/checkout.stet, and of the functions
under it. They hold for every shop and order for which it returns, under the clauses that are
switched on, whether a packing is new or remembered from before the last change.

A box "takes" some units if it can carry them within your weight limit, and the page finds room for
them in one of [seven arrangements](#when-a-box-has-room). Finding room for several units is only
tested, and can miss a fit that a person would see. So an order may get a larger box or another
parcel than it needs, or say "Can't go in one box" when it could.

Packing, both in each delivery option and in the parcels that are shown when there's no option:

- Every unit ordered is in exactly one parcel or is named as unshippable.
- A unit is only called unshippable if no box could take it by itself, within the destination's
  weight limit.
- Products that are marked to travel apart never share a box, and one that travels alone shares with
  nothing. Limits per box and limits on a parcel's weight are kept too.
- Each parcel's box and units are the catalog's own, and it weighs what they add up to. No box is
  overloaded, and nothing in it is squashed, sticks out or overlaps something else.
- Units go heaviest first, and of two with one weight, the bulkier goes first. Each joins the first
  parcel that the clauses let it share, if some box takes them together. In an option, the service
  also has to accept that parcel, and a unit may be kept out of it
  [to stay in a lighter band](#how-each-option-is-packed).
- Each parcel is in the box of least volume that takes it. In an option, only the boxes that the
  service would accept count.

Delivery:

- A service accepts every parcel of its option: none is too heavy, too long or above its bands, and
  none holds a product that's kept off that service. Those are the parcels that it charges for.
- Nothing is offered for an empty order, or for one with an unshippable unit. For any other, each
  service is offered or refused just once, and the cheapest offer is first.
- A service is offered for such an order exactly when your clauses allow and price it for the
  destination, and it would take each unit by itself, in some box.
- The cause that's found for a refusal is true. If it's about a unit, it names the first one in
  packing order that the service won't take, and what's wrong in the smallest box that takes it.
- Each weight band gives a packing, and the option uses the cheapest of those, or on a tie the
  heavier band's. A ticked order that can go in one box does that instead.
- Packing for a service never does worse than packing by your clauses alone. If an allowed and
  priced service would accept all of those parcels, it's offered, and charges no more than it would
  for them.
- Each parcel is charged once, in the lightest band that reaches its weight or its bulk, whichever
  is greater. That band comes from the first clause that prices the service to that destination.
  Each surcharge that applies to the parcel is added once.
- Delivery is free if the goods, at the catalog's prices, reach the threshold of a clause about that
  service and destination. Otherwise it costs the sum of the parcels' charges, and never less than
  any one parcel's band.

"Send in one box":

- Ticking never changes which services are offered.
- An offered service sends a ticked order as one parcel whenever the packing clauses let its units
  share a box, and some box that the service accepts takes them all.
- Each option of a ticked order has exactly one parcel or is flagged "Can't go in one box", and
  never both. No option of an unticked order is flagged.

### Where the proofs stop

These are **only tested**:

- How each arrangement turns and places things. Code that gave up too soon would still pass the
  proofs, so tests compare it with a slow version, and check that plain grids fit and that nothing
  floats.
- Which of two boxes with one volume is used.
- That a flagged option has the very parcels that it has unticked. It's proved that both are packed
  by the same rule.
- That `check_out_with` returns, and [how soon](#how-fast-it-is). Tests try generated shops, an
  order of 1,980 units and the largest figures that can be entered.
- All that the page draws or words, such as the reasons, the pictures, which option's parcels are
  shown, the flag's words, the coverage table and the buyer's total with the goods. The previews,
  the marks on clauses and the notes on parcels are also tested on generated shops, and each
  option's parcels, cost and notes are compared with a slow model. After each of a series of
  generated changes, the parcels, prices and marks are compared with a fresh start's.
- That a clause's form notices text that you haven't picked. It's proved that no clause is made
  from blanks which it knows to hold some.
- That a change does what was asked, that a fair one is accepted, and that saving, files and Undo
  work, also with two tabs and full storage. The compiler checks that the shop is only saved by
  `state.make`, Undo, Redo, "Keep mine" and discarding a damaged save. It's proved that each of
  those first looks for another tab's save, and that `state.make` only replaces the whole shop after
  a yes, or after finding that it holds no work. What the page does about another tab's save, and
  how it finds that there's no work, are only tested.
- How a typed quantity is read, and how a form shows and reads a weight.
- That every damaged save is found, and is set aside before it's saved over. It's proved that one is
  only discarded after a yes, and that this only removes keys that were found to hold its text.

That clauses and orders name only things that exist, and that no id is used twice, is **checked at
run time**, at every change and every load. It's proved that a shop which passes that check has all
that it names, and uses no id twice. That a good shop passes is only tested, and so is what Undo and
Redo bring back.

## How each option is packed

Each service packs the order for itself, and one order never goes by two services. The next section
says what a tick changes.

- Units go heaviest first, each into the first parcel that it may join. A box only takes some units
  if the service would accept that parcel, so each parcel gets the box of least volume that takes it
  and that the service accepts.
- The order is packed that way once for each of the route's bands. A unit may not join a parcel if
  that would put it in a band heavier than all three of these: the band being tried, the parcel's
  band so far, and the band of the unit packed by itself.
- The option uses the packing whose charges add up to least, with their surcharges, even when
  delivery is free. On a tie, the heavier band's wins. Nothing else is tried, so a person may still
  do better.
- A service that's allowed and priced is offered exactly when it would take each unit by itself, in
  some box. Otherwise its reason names the first product that it won't take, with what's wrong in
  the smallest box that takes that product.
- An order with no option is shown packed under the clauses alone, for no service.

## Sending an order in one box

- When an order is ticked "Send in one box", each service sends all of it as one parcel, even if a
  split would cost less. That parcel gets the box of least volume that takes it all and that the
  service accepts, and is billed like any other.
- The packing clauses still hold. An order can't go in one box if it has products that are kept
  apart, one that travels alone beside anything else, or more than a limit per box or on weight.
- A service that can't send it in one box has the parcels, notes and price that it has unticked, and
  its option says "Can't go in one box". Ticking never changes which services are offered.
- The tile, previews and marks use the ticked answer. Coverage only tries unticked orders, and
  picking a cell never shows a ticked one.
- The tick is part of the order, so it's saved, downloaded, duplicated and undone with it. It's
  `wants_one_box` in a file, and an order without that key is unticked.

## When a box has room

Things are rigid blocks. They go in heaviest first, each to the lowest corner where it fits and is
held up. A box has room for them if they all fit in one of seven arrangements:

- In the first, each is turned by itself, to lie as flat as it will in its corner.
- In each of the other six, they're all turned alike: their longest sides point one way, their
  middle sides another, and their shortest the third.

The picture shows the first if that fits, and else one that does. Any plain grid of one product, all
turned alike, fits a box that has the sides and the load for it. Nothing else is tried, so this
isn't the best packing possible, and a person may still find a tighter or a cheaper one.

## If a change can't be saved

If the browser's storage is full or blocked, a warning stays on all three screens for as long as any
change is unsaved, and can't be dismissed. You can go on working, and Download gives what's showing.
Each change tries again to save the whole shop.

If another tab saves meanwhile, this one says so, and saves nothing until you choose:

- "Use the saved shop" drops this tab's changes, and clears its Undo.
- "Keep mine" saves this tab's shop in place of the other's. If there's no room, it says so, and the
  choice stays.

The choice also ends if the other tab saves the very shop that this one shows, or if the saved shop
is cleared or damaged. A tab with nothing unsaved follows the others at once.

## If a save is damaged

If the shop that's saved in the browser can't be read, the page starts from the example, with a
warning. "Download the damaged save" gives its exact text, to repair and open. The warning stays
through changes and reloads, in every tab, until you press "Discard it" and confirm, which leaves
the shop that's showing as it is. Each damaged save has its own warning.

## Where the brief was silent

- What fits doesn't depend on the order in which a product's sides are entered, or a box's length
  and width. A box is filled up its height.
- Of two boxes with one volume, the one that was added first is used. Products of one weight and
  volume go in a fixed order, whichever the buyer picked first.
- A parcel's weight includes its box. Its bulk is the box's volume over the service's divisor,
  rounded up to the gram. A box has one size, inside and out.
- A service's weight limit is for the weight on the scale. A band includes its own top weight.
- A service goes only where a clause offers it. If two clauses price one route, the first is used,
  and the second shows a warning. Surcharges add up, and free delivery waives them too.
- Sizes are whole centimeters up to 500, weights go from a gram to 1,000 kg, and an order has up to
  99 of each product. Changing the currency changes only its sign.
- Every form shows a weight without trailing zeros, as "5" or "0.2". That includes a clause's.
- The catalog's forms refuse a name that another thing of its kind has. Orders may share a name,
  and a file may give any two things one name, since every download has to open again unchanged.
- Open refuses a file that has a key which the page doesn't know, at any depth, and names the first
  such key. A key that has a default, such as an order's `lines`, may be left out. In the shop
  that's saved in the browser, an unknown key is just ignored.
- A parcel's note says why its first unit didn't join the parcels before it, as they were then.
  Each of those gives the first of these that stopped it: no room ("Others are full"), your weight
  limit ("Weight limit"), the service's limits ("Service limit"), a clause about sharing ("Kept
  apart" or "Limit per box"), or the band being tried ("Split for price"). The note is from the
  parcel that got furthest down that list.
- A clause is marked, and a preview lists an order, if any option's price, parcels or waived amount
  would change. For an option that's free both before and after, the preview says what you waive.
  The packing for no service only counts while the order has no option, since only then is it shown.
- A clause isn't saved while a blank holds text that you haven't picked from its list, other than
  spaces. In place of the preview, the form quotes the first such text.
- A typed quantity counts once you press Enter or leave its field.
- A browser that's killed may lose the last minute of changes.
- Undo goes back up to 200 changes. A change in another tab shows here at once, and clears this
  tab's Undo, including that of a replaced shop. That's unless this tab has
  [unsaved changes](#if-a-change-cant-be-saved).
- An open clause form keeps what it began with, and asks before it saves over a newer version. A
  catalog form doesn't ask, so if two tabs edit one thing, the later Save wins.
- Escape cancels a form without asking. If a blank's list is open, it closes that first.

## How fast it is

A change only packs the orders and services that it bears on. These times are Chromium's, for the
example shop with a Wholesale order of 99 each of 20 small products, and 60 bands for each of its
two services. test/large_order.py measures them, and fails above the limits.

| Step | Time | Limit |
|-|-|-|
| Stepping a quantity in another order | 0.1 s | 1 s |
| Opening the Cargo bike's prices, typing a digit there, or saving it | 0.1 s | 1 s |
| Renaming Wholesale | 0.2 s | 1 s |
| Any other change that doesn't bear on it, while it's showing | 0.1 to 0.5 s | 1 s |
| Loading the shop | 3 s | 10 s |
| Showing Wholesale | 1.2 s | 10 s |
| Changing one of its quantities | 2.7 s | 10 s |

The page still waits while it packs. Each packing clause or surcharge about the order that's showing
means packing it once more, to mark that clause. A preview packs again at each digit of a price that
the order uses. Any edit to a box, or to one of the order's products or services, packs it again,
even a new name.

With 99 each of 100 such products, loading or changing that order takes 11 s, showing it 5 s, and an
unrelated change under a second. If all 9,900 units fit in one box, drawing it takes over 20 s.

With 100 products, 30 orders, and four services going everywhere in ten bands, a change draws in
0.1 to 0.2 s. Coverage at 24 units takes 1 s, or 3 s with 60 bands, and longer with more
destinations. To measure it in ten bands, run `stet profile site/src/app.tests --only busy`.

## The code

site/src/rules has the rules, with no vars or views. site/src/state.stet changes the shop and holds
its history, site/src/saving.stet keeps it in the browser, site/src/damaged.stet finds the damaged
saves, and site/src/views draws them all.

In the rules, limits.stet turns a service's limits into boxes and a cap for packing.stet,
splitting.stet has the rule about bands, and cheapest.stet tries each band, apart from those that
repeats.stet proves would add nothing. stacker.stet remembers what fits, so that those tries share
their work. memory.stet keeps whole packings from one change to the next, each under the rules that
bearing.stet proves are all that matter to it.

The page uses Stet's look, data_table, sortable, undo, uploads, icons, dialog, toasts, tabs, menus,
tooltips, shortcuts and MultiSelect. It leaves out extra/panes, because the workbench's two columns
have to become one scrolling page on a phone, where panes would stay side by side and scroll.
