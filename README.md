# Shipping Box Lineup

A web page that chooses the few box sizes an online store should stock. It packs the store's past
orders into each box of a supplier's catalog, prices the parcels by weight and by bulk, and searches
for the six sizes that cost least over a year. It has no server, and its data stays in the browser.
It's written in Stet, whose pages are experimental, and it has only been tried in Chromium.

    stet run --watch    # serves it at http://127.0.0.1:8080
    stet prove          # proves the claims
    stet test           # runs the tests, some of them in Chromium
    stet test --scripts # also runs a large store through the built site
    stet release        # writes the site to site/dist

## Using it

It opens on a made-up kitchen store.

1. In **Your data**, paste the four tables, say how many days the orders cover, and run the search.
2. **Lineup** has the boxes on a shelf. Pick one to see its orders, with packings that you can turn
   and step through. Below are the price of the empty space, and what more shelf room would save.
3. **Pin** or **ban** boxes there or in **Catalog**, and run the search again.
4. **Compare** puts the last 20 runs side by side, and **Orders** lists and downloads each order's box.

| Table | Columns | Optional columns |
|-|-|-|
| Products | sku, length, width, height, weight | padding, name |
| Past orders | order, sku | quantity, zone |
| Box catalog | box, inside length, width, height, price | weight, stocked (yes, if you stock it today) |
| Carrier rates | up to (a weight), price | service, divisor, zone, bulk over, max length, fee, fee over |

Cells can be split by commas, semicolons or tabs. With headings, columns can be in any order. A cell
or a heading can name its unit, as in `340 g` or `weight (oz)`, and the unit may have one point after
it, as in `(lbs.)`. A price's heading can name a common currency. Any other remark over a column of
numbers, as in `price (per 25)`, is refused.

In a table with headings, a column with a blank heading stops the search if it holds anything, wherever
it stands. The message gives its number, counting from 1, and the first line that has anything in it.
A column that's blank all the way down is ignored.

A file that's dropped on a table replaces it. Dropping several changes nothing, and the page says that
a table takes one file.

### The longest box

- **The setting "Longest box"** is blank for no limit, or from 0.01 to 1,000 of the store's inches or
  centimeters, to a hundredth. Anything else is refused. Changing the units blanks it.
- **A box is too long** if its longest inside side is over the limit. One that's on the limit isn't.
- **The search never chooses such a box,** for the lineup or for any size under "What shelf room is
  worth". But **a pinned box stays,** however long it is, since pins are always kept. Lineup warns of it.
- **Lineup** gives the limit, and how many of the catalog's boxes are over it. **Catalog** lists them
  with their figures, marked "Too long". **Compare** prices today's boxes and earlier runs at any length.
- **A run keeps the limit that it was searched with,** and Compare shows it. "Go back to it" sets
  "Longest box" to that run's, or blanks it. Runs that were saved before they kept one have no limit.

### Zones and size rules

These columns are only read under their headings. `Weight Not Over` is read as `up to`.

- **A rate** may have a `zone`, which is `all`, in any capitals, if it serves every zone. If any line
  of that column is filled in, a line with a blank zone stops the search, since it may be the rest of a
  merged cell. If none is, every rate serves every zone.
- **Or the card has a column for each zone** in place of `price`, headed `Zone 2`, `Zone 3` and so on,
  where a blank means that the rate doesn't serve it. Such columns beside `price` or `zone` stop the
  search, as does a zone headed twice.
- **A zone's name** is any text. Capitals and a leading word "zone" make no difference.
- **An order's zone** can be on any of its lines, or else it's the setting "Usual zone". The search
  stops if an order has two zones, none, or one that no rate names. If the rates name no zones, the
  orders' are unused. An order's box, its cost and whether it's oversize all go by its own zone.
- **`bulk over`** is in the store's cubic inches or centimeters. A parcel no larger goes at that rate
  by its weight alone.
- **`max length`** is the longest side that the rate takes.
- **`fee`** is added when the longest side is over **`fee over`**, and one without the other stops the
  search. The cheapest rate is chosen with its fee, which counts as postage.
- **Size rules go by the outside,** with each side rounded up, and a parcel on a limit isn't over it.
  Without its empty space, a parcel keeps its length, and its volume may come under `bulk over`.

When the rates have zones, Lineup lists each zone's orders and yearly cost, and Orders, its download
and each packing's price give the zone. A packing says if its bulk wasn't counted, and gives any fee.

### The largest store

A store's size is its different orders times its boxes, plus 50 for each item in those orders, and it
can be **up to 50 million.** So 1,700 boxes can be searched with 27,777 different orders of two items,
and 100 boxes with 250,000. Orders for the same things to the same zone count once, and one of over 120
items counts its lines in place of its items.

A larger store is refused before the search starts, and its tables stay as they are. The page says how
many different orders and boxes it has, and how many boxes those orders could be searched in.

## The rules, and how they're checked

The proofs cover packing, pricing, choosing a lineup, turning rows into orders, and merging the work
of two tabs. These gaps apply to every rule below:

- **Reading is only tested.** The proofs take the sizes, weights, prices, zones and settings as they
  were read, so they can't tell if a cell or a column was misread. "Known limits" has cases where one is.
- **Each step is proved by itself.** Handing the tables, settings and choices from one step to the
  next is only tested, and so is saving them.
- **What the screens and the download show is only tested.**
- **The proofs don't rule out an error that stops a search.**

| Rule | Proved | Only tested |
|-|-|-|
| An order fits a box only if there's an arrangement | Every item has a place, at its true size, and no item or padding overlaps another or a wall. That holds because the packer's answer is checked on every call. | That lengths are rounded toward not fitting. |
| An order isn't called oversize for no reason | An order of one item is oversize only if no box of the lineup holds it and has a rate that takes it. | Orders of more items. No way to pack two was missed, but a fit of three or more can be, even a loose one. |
| Every pasted line ends up in one order, in full | Unless a problem is reported, there's one order for each order number, with as many of each product as its rows add up to. | Splitting the text into rows and columns. That good lines are accepted, and that a problem stops the search. That a stray quote hides no good line, though it can hide one with a fault of its own. |
| Every column that holds anything is read, listed as unused, or refused | Unless a problem is reported, each cell that holds anything is in a column that's matched to one of the table's own, or under a heading that's listed as unused. | That a matched column's cells reach the rows, that the list reaches the page, and that an empty column changes nothing. |
| A rate serves every zone only if its line says `all`, or no line gives a zone | Nothing. | Drawn cards with any mix of blank, named and `all` zones. |
| Every order has one zone, which a rate names | An order takes its zone from its own lines, or the usual one if they give none. If the rates name zones, an order with two, none or an unknown one gets the table refused. | That capitals and the word "zone" make no difference, and that both layouts of a card give the same rates. That orders have no zones if the rates name none. |
| Every order is assigned once, or listed as oversize | Each order that's handed to the search is listed once, with its own items and zone. It's under the lineup's cheapest box that it was found to fit, or else it's oversize. | That every order is handed over, which is done 250 at a time. |
| A parcel is priced fairly | It costs the box's price, the filler to the nearest cent, and the cheapest rate that takes it, with any fee. Its weight includes the box's, and its bulk and length go by the outside. The postage on empty space is what it would save without that space, and is never negative. | The same from the pasted tables on, against a slow model. |
| An order is priced only by rates that serve its zone | Its rate is for its zone, or for every zone. Other zones' rates never change whether it can go in a box, or what it costs there. | The same from the pasted card on. |
| The zones' yearly costs add up to the lineup's | Each zone is listed once, with just its own orders, oversize ones included. Their costs add up to the lineup's, and each is right to within a dollar a year. | |
| Tables with no zones or size rules cost what they did before those were added | A rate with neither goes by just the weight and the bulk, and has no fee. | That the sample still costs $127,869. |
| Oversize orders count toward the cost | A lineup's cost is the sum over all its orders, and each box's is the sum over its own. An oversize order costs the oversize charge, or its cost in the dearest catalog box that it fits if that's more. So leaving it out never saves money. The yearly total is right to the nearest dollar, and each box's share to within one. | Catalog's "If swapped in". |
| Lineup is right about what oversize orders add | It counts just the oversize orders that cost more than the charge, and just what they cost beyond it. Each order's extra cost is put down to a box that sets it, and the box that's named has the largest total. | That the yearly figure is within a dollar of what would be saved if they paid just the charge. |
| Work in one tab never undoes a pin, a ban, a run or a table that it didn't touch | Merging a tab's change keeps each table, pin and ban that the tab didn't change, and takes each table that it did. The settings count as one table. Adding a run never makes two share a number. | That runs are kept, that tabs hear each other and merge as they save, even with the storage full, and Discard. Of two saves within a few milliseconds, one may be lost. |
| A search never removes a run with other pins, bans, room or limit, but for the oldest beyond 20 | That holds for adding a run to a list of up to 20, with no number twice, where the limits are in the same units or one is blank. | Limits in different units. That a run is given its search's limit, and that "Go back to it" sets that. |
| 14 in is never used as 14 cm | Converting a run's limit gives the same length to a hundredth, and never a longer one, if that's within the setting's range. | That it's converted to the units that are now set, and shown in its own. |
| A store gets its lineup, or is refused before the wait | Nothing. | That the size counts what the search keeps. `slow/largest_stores.mjs` searches four shapes of store that are on the limit. |
| Pins and bans are kept | A lineup has each pinned box that's in the catalog, no banned box, no box twice, and no more boxes than there's room for. Changing the room, or one box's pin or ban, keeps all the others. | That new data and a reload keep them, and that no two boxes share a name. |
| The search never chooses a box that's too long | Unless it's pinned, no box of a lineup has an inside side over the limit, for any size of shelf. A box is called too long just when a side is over it. | That the search picks just what it would if the long boxes were banned. |
| A limit that no box is over changes nothing | Every size of shelf gets the lineup and the cost that it does with no limit. | That with no limit, the sample still costs $127,869. |
| The lineup is cheap | Nothing. | No single swap improves it, and on 20 small stores it's the best of all lineups. It may not be on yours, so a ban can sometimes lead to a slightly cheaper one. |
| A parcel that's exactly on a rate's limit can go at that rate, and one that's over it can't | That holds by weight and by bulk, with or without the empty space. A parcel that's on a `bulk over`, a `max length` or a `fee over` isn't over it. | That weights are read to a thousandth of a gram, in any unit. |
| Writing a weight in another unit never changes a cost or a lineup | Nothing. | The tables read the same in pounds, ounces, grams and kilograms, in any mix. |

`site/src/rules/fair_price.stet` has the rule for a parcel's price, apart from the code that it checks.

The page tests read back the figures, lists and drawings for a store that's worked out by hand, in
`site/src/tiny_store.tests`, and for a smaller one in `site/src/mug_and_oar.tests`. Zones and
size rules have theirs in `site/src/rate_cards.tests`, and their model in `site/src/zones_model.tests`.
The longest box is in that model too, and has its own store in `site/src/longest_box.tests`.
`site/src/merged_cells.tests` gives that store blank zones and blank headings.

## What was decided where the brief is silent

- **An oversize order** costs a flat charge that staff set. If a catalog box would cost more for that
  order, it's charged that instead, even if that box is banned. Otherwise a ban could pass for a saving.
  The order's details name that box, and say if it's banned. Where boxes tie, the smallest is named.
  Lineup says how many of the past orders pay more than the charge, what that adds to a year, and which
  box is named for most of that money. A box stops counting when it's taken out of the catalog.
- **A line that can't be read** stops the search, since skipping it would lose an order or an item. So
  does an order number that a spreadsheet has rounded, such as 5.12346E+12.
- **The separator is guessed.** If the guess leads to problems, the page tries the others on the first
  line, and keeps the one that lets it read the most.
- **A cell in quotes** can run over several lines, unless one of them would make a good row. That's
  reported, since a stray quote would otherwise swallow it.
- **Of two different headings for one column,** "inside length" beats "length", "unit price" beats
  "price", and a rate's "up to" beats "weight". "Name" is an order's number only in a Shopify export.
- **Items are rigid blocks** that may lie on any face. Each has its own padding on all six faces, and
  neighbors don't share it. Filler is assumed to hold them in place, and to weigh nothing.
- **An order ships in one box.** One that no rate takes is oversize. So is one of over 120 items, even
  200 stickers, since an order of 120 different items already takes half a second to pack.
- **The packer may miss a fit,** and the order then gets a larger box, or goes oversize. Of boxes that
  were cut exactly into 4, 6 and 12 items, it failed to refill 0.5%, 4% and 29%. With each side a tenth
  longer, it missed under 0.5%. It can also miss a fit that has plenty of room.
- **Lengths round toward not fitting.** Products round up to a hundredth of an inch or a centimeter,
  and boxes round down. Carriers measure the outside, with each side rounded up to a whole unit.
- **Weights are told apart to a thousandth of a gram.** Each is read exactly, and rounded down to a
  millionth of a gram. So a parcel that's over a limit by less than a thousandth may count as on it.
- **A point in a number is a decimal point,** so `1.250 g` is a gram and a quarter. `1,250` is refused.
- **A weight or a rate's limit over 10,000** of the store's own unit, pounds or kilograms, is refused.
- **Beside a packing,** the rate's limit is rounded up to five decimals, so 5 oz is 0.3125 lb. The
  weight and the bulk are rounded up to two, or to five where two would put them over that limit.
- **A divisor** is under 1,000 for inches, and at least that for centimeters. Any other is refused in
  a rate's line. Settings only warns of it, so that a very large one can turn off billing by bulk.
- **A column that's read can't be headed twice.** A second heading that differs only in its capitals,
  its unit of length or weight, or marks such as `_` and `-` stops the search, as `weight (oz)` does
  beside `weight (lb)`, since the two may add up or repeat each other.
- **Orders with no quantity column** stop the search if an unused heading contains "quantity" or "qty",
  as `qty_ordered` does. A column such as `quantity (refunded)` doesn't count as the quantity.
- **Any other unused column only warns.** So orders whose zones are under `shipping zone` take the
  usual zone.
- **A zone is shown as the rates first spell it,** without the word "zone". `Zone2`, `zone_2` and
  `zone-2` are all zone 2, but `02` is another. Lineup lists numbered zones in order, and then the rest.
- **Any heading of "zone" and a name is a zone's prices,** even `zone notes`. It may end in a currency,
  as `Zone 2 ($)` does. Any other remark is part of the name, so `Zone 2 (per lb)` isn't zone 2.
- **`all` is only special under a rate's `zone`,** where `Zone all` means it too. A column headed
  `Zone All` is one zone's prices, and an order's zone of `all` is a name like any other.
- **A zone whose prices are all blank** isn't named by any rate, so an order to it stops the search.
  So does an order to a zone that only the rates for every zone would serve, if others name zones.
- **The usual zone** is saved as it's typed, and is only checked for the orders that take it. Orders'
  zones are checked once all their lines can be read.
- **`bulk over` is a plain number,** and a unit in its cell or its heading is refused. `max length` and
  `fee over` round down to a hundredth. A `fee over` of 0 adds the fee to every parcel.
- **A box that's too long** still counts toward an oversize order's cost, as a banned one does. It's
  measured as Catalog shows it, rounded down to a hundredth, so one of 14.004 is on a limit of 14.
- **A run's limit keeps its length when the units change.** Compare shows it in the units that it was
  last searched in, and "Go back to it" converts it, so 14 in sets 35.56 cm and is the same limit. It's
  rounded down to a hundredth, and kept from 0.01 to 1,000. If that changes it, as when 14 cm sets
  5.51 in, the search adds a run and leaves the old one.
- **A price** is rounded to the nearest cent.
- **A pinned box still costs its price.** To count it as paid for, set that to 0 in the catalog.
- **A place on the shelf stays empty** if no box would help there.
- **A pin or a ban goes by the box's exact name.** If the catalog lacks that name, it's marked and waits.
  Saved choices that pin a box twice are refused.
- **Earlier runs are priced again** when the data changes, and hidden while one of their boxes is gone.
  A search takes the place of an earlier run with the same pins, bans, room and limit, even on new data.
- **Undo is offered for ten seconds** after clearing the tables, loading the sample, opening a file or
  changing the units, which resets five settings. It puts back just what was replaced, and has a Redo.
- **Tabs share the tables, pins, bans, shelf room and runs.** A tab shows what another has changed,
  keeps its own results, and offers the search again. No two runs share a number.
- **A tab saves only what was changed in it.** It keeps a table that it can't save, and follows the
  other tabs for the rest. The settings count as one table. If two tabs changed the same table, or the
  same box's pin or ban, the later save wins. A browser has no lock on its storage, so of two saves
  within a few milliseconds, one may be lost.
- **Discard takes back only its own tab's changes.** "Go back to it" sets all the choices to that run's.
- **A pin, a ban or a run that can't be saved** stays in its tab, and is saved with the next. If another
  tab takes that run's number meanwhile, it gets a new one. If two tabs' pins need more room than there
  is, the room grows to hold them. Past the largest, of 12, the pin that wasn't saved is left out.

The sample takes under a second. On a four-core machine, 10,000 varied orders and 100 boxes took
about 6 seconds, with or without 8 zones of 70 weights, and 1 for a rerun. At that size, each key
typed in a table or in "Usual zone" takes about a second. `test/large_store.mjs` repeats those runs in
Chromium. It prints the times, and fails if one is ten times as long, or if zones double the search's.
It also checks each order's items, each boxed order's cost, each zone's and the yearly total.
A new "Longest box" takes just a rerun, and any other setting a whole search.

Zones add more where orders repeat, since the same items are arranged once but priced for each zone.
With 300 to 3,000 kinds of order they took 1.3 to 1.8 times as long, which `slow/repeated_orders.mjs`
checks. Searches with almost nothing to arrange can more than double: 10,000 orders of one item each
took 0.6 seconds with zones and 0.25 without, and a rerun of repeated orders up to 0.8 and 0.2.

20,000 orders and 1,700 boxes took about 40 seconds, and 12 for a rerun, and Catalog took 5 to open.
Stores of the largest size took 30 to 150 seconds, and about 5 GB of memory with 1,700 boxes. A machine
with less may lose the tab. `slow/largest_stores.mjs` repeats those searches.

## Known limits

REVIEWS.md says more about each of these.

- The packer can miss a loose fit, as with a flat print among many long items in a box that's 29% full.
- A price with its sign for a decimal mark is misread, so `1€50` is 150.
- `6.1/2` is read as 3.05, and not as 6½.
- A column of units, such as `weight unit`, only warns that it's unused, so `16,oz` is 16 lb.
- Orders whose numbers are `########` or `#N/A` become one order.
- A line's `id` is taken for the order's number if that's under an unknown heading, such as `order_no`.
- A stray quote can hide an order whose own line has a fault.
- A card of zones that's pasted without its headings has its second zone's price read as the service.
- `max weight` beats `weight`, even where it's the whole service's limit.
- Undoing a change of units also takes back any other setting that was changed since.
- While one table is too large to save, no other table or setting is saved.
- A pinned box stays though it's too long.
- A box that's too long still sets an oversize order's cost, and Lineup doesn't say that it's too long.
- A ban can look like a saving, since the search may miss the best lineup.
- Orders of many small items are slow: 1,000 of about 50 items each take two minutes with 100 boxes.

## The code

In `site/src`, `rules/` packs, prices and searches, `reading/` reads what's pasted, `report/` works
out the figures, and `drawing/` projects the boxes. None of those has a var or a view. `state/` has
the vars, `views/` the screens, and `sample/` the made-up store.

It uses Stet's look, data_table, code_view, uploads, icons, tabs, dialog, toasts and tooltips. It
leaves out zoomable, since dragging a packing has to turn it and not pan it, and data_table's grid,
since a grid can't hold a pasted line that's still wrong.
