# Shipping Box Lineup

This web page chooses the few sizes of shipping box that an online store should stock. It packs the
store's past orders into each box of a supplier's catalog, prices the parcels by weight and by bulk,
and searches for the six sizes that cost least over a year. It has no server, and its data stays in
the browser. It's written in Stet, whose pages are experimental, and has only been tried in
Chromium.

## Try it

Run `stet run --watch`, and open http://127.0.0.1:8080. The page opens on a made-up kitchen store.
Go to **Your data**, leave the settings as they are, and replace the text of each table with this.

Products:

    sku,length,width,height,weight
    MUG,4,4,4,1
    OAR,30,2,2,3

Past orders:

    order,sku
    A,MUG
    B,OAR

Box catalog:

    box,length,width,height,price
    Cube,5,5,5,1
    Tube,32,3,3,2
    Bin,12,12,12,3

Carrier rates:

    up to,price
    2,4
    4,6
    30,20

Press **Run the search**. The page chooses Cube and Tube, and says that shipping costs **$159 a
year**. Order A costs $5.02 in Cube, which is $1 for the box, $4 of postage and 2 cents of filler.
Order B costs $8.05 in Tube. The settings say that these orders cover 30 days, so their $13.07 is
scaled to 365.

For your own store, paste its tables, set "Days of orders", and run the search. Then use these
screens:

- **Lineup** has the boxes on a shelf. Pick one to see its orders, with packings that you can turn
  and step through. Below are the price of the empty space, and what more shelf room would save.
- **Catalog** lists every box. There or on Lineup, you can **pin** a box that you have plenty of or
  **ban** one that you can't get, and then run the search again.
- **Compare** puts those runs side by side.
- **Orders** lists each order's box and cost, and downloads them.

## What is proved, and what is only tested

Stet proves some of the page's rules for every input. In short, it's proved that an order only goes
in a box with a real arrangement of its items, that each order is assigned once or listed as
oversize, that each parcel is priced by the rates, that oversize orders count toward the cost, and
that pins and bans are kept. It isn't proved that the lineup is the cheapest one, or that every fit
is found.

Each subject below ends with what is proved and tested about it. These gaps apply to them all:

- The proofs take the sizes, weights, prices, zones and settings as they were read, so they can't
  tell if a cell or a column was misread. [Known limits](#known-limits) has cases where one is.
- Each step is proved by itself. Handing the tables, settings and choices from one step to the next
  is only tested, and so is saving them.
- What the screens and the download show is only tested, on stores that are worked out by hand.
- The proofs don't rule out an error that stops a search.

## The rules

### Pasting a table

| Table | Columns | Optional columns |
|-|-|-|
| Products | sku, length, width, height, weight | padding, name |
| Past orders | order, sku | quantity, zone |
| Box catalog | box, inside length, width, height, price | weight, stocked (yes, if you stock it today) |
| Carrier rates | up to (a weight), price | service, divisor, zone, bulk over, max length, fee, fee over |

- Cells can be split by commas, semicolons or tabs. The page guesses which. If that leads to
  problems, it tries the others that are on the first line, and keeps the one that lets it read the
  most.
- A line that can't be read stops the search, since skipping it would lose an order or an item. So
  does an order number that a spreadsheet has rounded, such as 5.12346E+12, or a name that's listed
  twice.
- A cell in quotes can run over several lines. If one of those would make a good row, that's
  reported, since a stray quote would otherwise swallow it.
- A file that's dropped on a table replaces it. Dropping several changes nothing, and the page says
  that a table takes one file.

**It's proved** that, unless a problem is reported, there's one order for each order number, with as
many of each product as its rows add up to. **It's only tested** that the text is split into the
right cells, that good lines are accepted, that a problem stops the search, that no two boxes share
a name, and that a stray quote hides no good line.

### Headings

- With headings, the columns can be in any order. Without them, they're in the order above, and
  `zone` and the columns after it can't be given.
- `Weight Not Over` is read as `up to`. Of two different headings for one column, "inside length"
  beats "length", "unit price" beats "price", and a rate's "up to" beats "weight". "Name" is an
  order's number only in a Shopify export.
- A column that's read can't be headed twice. A second heading that differs only in its capitals,
  its unit of length or weight, or marks such as `_` and `-` stops the search, as `weight (oz)` does
  beside `weight (lb)`, since the two may add up or repeat each other.
- A column with a blank heading stops the search if it holds anything, wherever it stands. The
  message gives its number, counting from 1, and the first line that has anything in it. An empty
  one is ignored.
- Any other column that isn't used only gets a warning, with one exception. Orders that have no
  quantity column stop the search if an unused heading contains "quantity" or "qty", as
  `qty_ordered` does. A column such as `quantity (refunded)` doesn't count as the quantity.

**It's proved** that, unless a problem is reported, each cell that holds anything is in a column
that's matched to one of the table's own, or under a heading that's listed as unused. **It's only
tested** that a matched column's cells reach the rows, that the list reaches the page, and that an
empty column changes nothing.

### Numbers and units

- A cell or a heading can name its unit, as in `340 g` or `weight (oz)`, and the unit may have one
  point after it, as in `(lbs.)`. A price's heading can name a common currency. Any other remark
  over a column of numbers, as in `price (per 25)`, is refused.
- A point in a number is a decimal point, so `1.250 g` is a gram and a quarter. `1,250` is refused.
- Lengths are rounded to a hundredth of an inch or a centimeter, toward not fitting. So products
  round up, and boxes round down. A price is rounded to the nearest cent.
- A weight is read exactly, and rounded down to a millionth of a gram. Weights are told apart to a
  thousandth of a gram, so a parcel that's over a limit by less than that may count as on it.
- A weight or a rate's limit is refused if it's over 10,000 of the store's own pounds or kilograms.
- A bulk divisor is under 1,000 for inches, and at least that for centimeters. Any other is refused
  in a rate's line. Settings only warns of it, so that a very large one can turn off billing by
  bulk.

**All of this is only tested,** including that a table reads the same in any mix of pounds, ounces,
grams and kilograms.

### Packing

- An order ships in one box, and fits a box only if the page has an arrangement of its items there.
- Items are rigid blocks that may lie on any face. Each has its own padding on all six faces, which
  its neighbors don't share. Filler is assumed to hold them in place, and to weigh nothing.
- An order of over 120 items isn't packed, even if it's 200 stickers, since 120 different items
  already take half a second.

**It's proved** that every item of a packing has a place, at its true size, and that no item or
padding overlaps another or a wall. That holds because the packer's answer is checked on every call.
It's also proved that an order of one item is oversize only if no box of the lineup holds it and has
a rate that takes it. **It's only tested** that a fit is found for more items. See [Known
limits](#known-limits).

### Pricing a parcel

- A parcel costs its box's price, its filler to the nearest cent, and the cheapest rate that takes
  it, with any fee. Of rates that cost the same, it goes at the first that's listed.
- A rate takes a parcel whose weight and bulk are both within its `up to`. The weight includes the
  box's, and the bulk is the volume over the divisor. Carriers measure the outside, with each side
  rounded up to a whole unit. A parcel that's exactly on any of a rate's limits isn't over it.
- A parcel that's no larger than a rate's `bulk over` goes by its weight alone. That's a plain
  number of the store's cubic inches or centimeters, and a unit in its cell or its heading is
  refused.
- `max length` is the longest side that a rate takes. Its `fee` is added to the postage when that
  side is over `fee over`, so 0 there adds it to every parcel. One of those two without the other
  stops the search. Both lengths are rounded down to a hundredth.
- The postage on empty space is what a parcel would save without that space. It would keep its
  length, but its volume may come under `bulk over`.
- Beside a packing, the page gives any fee, and says if the bulk wasn't counted. It rounds the
  rate's limit up to five decimals, so 5 oz is 0.3125 lb. It rounds the weight and the bulk up to
  two, or to five where two would put them over that limit.

**It's proved** that a parcel costs what these rules say, even on a limit, and that the postage on
empty space is never negative. **It's only tested** which of two equal rates is shown, how figures
are rounded as they're read and shown, and that prices are right from the pasted tables on, against
a slow model.

### Zones

- A rate may have a `zone`, which is `all` or `Zone all` if it serves every zone. If any line of
  that column is filled in, a blank one stops the search, since it may be the rest of a merged cell.
  If none is, every rate serves every zone.
- Or the card may have a column for each zone in place of `price`, headed `Zone 2`, `Zone 3` and so
  on. A blank there means that the rate doesn't serve that zone. Such columns beside `price` or
  `zone` stop the search, and so does a zone that's headed twice.
- Any heading of "zone" and a name is one zone's prices, even `zone notes` or `Zone All`. It may end
  in a currency, as `Zone 2 ($)` does. Any other remark is part of the name, so `Zone 2 (per lb)`
  isn't zone 2.
- A zone's name is any text. Capitals and a leading word "zone" make no difference, so `Zone2`,
  `zone_2` and `zone-2` are all zone 2, but `02` is another. It's shown as the rates first spell it,
  without that word.
- An order's zone can be on any of its lines, where `all` is a name like any other. Otherwise it's
  the setting "Usual zone", even if a column such as `shipping zone` has another. That setting is
  saved as it's typed, and only checked for the orders that take it.
- Once all the orders' lines can be read, the search stops if an order has two zones, none, or one
  that no rate names. Neither a column of blank prices nor a rate for every zone names one. But if
  the rates name no zones at all, the orders' zones are unused.
- An order's box, its cost and whether it's oversize all go by its own zone. Orders, its download
  and each packing's price give that zone. Lineup lists each zone's orders and yearly cost, with the
  numbered zones first and in order.

**It's proved** that an order takes its zone from its own lines, or else the usual one, and that one
with two, none or an unknown one is refused if the rates name zones. Other zones' rates never price
an order, or change whether it can go in a box. Each zone is listed once with just its own orders,
oversize ones included, and the zones' costs add up to the lineup's, each to within a dollar a year.
**It's only tested** which zones a card's lines serve, that both layouts give the same rates, that
spellings are matched, and that orders have no zones if the rates name none.

### Oversize orders

- An order is oversize if it fits no box of the lineup, or if no rate takes it in one that it fits.
- It costs a flat charge that staff set, or its cost in the dearest catalog box that it fits if
  that's more. That box counts even if it's banned or too long, or else a ban could pass for a
  saving. It stops counting when it's taken out of the catalog.
- The order's details name that box, or the smallest of several that tie, and say if it's banned.
  Lineup says how many of the past orders pay more than the charge, what that adds to a year, and
  which box is named for most of that money.

**It's proved** that an oversize order costs just that, so leaving an order out never saves money.
Lineup counts just the orders that pay more than the charge and just what they add, and the box that
it names has the largest total. **It's only tested** that its yearly figure is within a dollar of
what would be saved if they paid just the charge.

### The lineup, pins and bans

- Each order goes in the lineup's cheapest box that it was found to fit, or the smaller of two that
  tie.
- The shelf has room for 1 to 12 sizes, and a place stays empty if no box would help there.
- A pinned box is always stocked, and a banned one never is. A pinned box still costs its price, so
  to count it as paid for, set that to 0 in the catalog.
- A pin or a ban goes by the box's exact name. If the catalog lacks that name, it's marked and
  waits. Saved choices that pin a box twice are refused.

**It's proved** that each order that's handed to the search is listed once, with its own items and
zone, under a cheapest box or as oversize. A lineup's cost is the sum over all its orders, to the
nearest dollar a year, and each box's is the sum over its own, to within one. A lineup has each
pinned box that's in the catalog, no banned box, no box twice, and no more than there's room for.
Changing the room, or one box's pin or ban, keeps all the others.

**It's only tested** that no single swap improves the lineup, and that it's the best of all on 20
small stores. So are ties, "If swapped in", that every order is handed to the search, and that new
data and a reload keep the pins and bans.

### The longest box

- The setting "Longest box" is blank for no limit, or from 0.01 to 1,000 of the store's inches or
  centimeters, to a hundredth. Anything else is refused, and changing the units blanks it.
- A box is too long if its longest inside side is over the limit. It's measured as Catalog shows it,
  so one of 14.004 is on a limit of 14, and isn't over it.
- The search never chooses such a box, for the lineup or for any size under "What shelf room is
  worth". A pinned box stays however long it is. That's intended, and Lineup warns of it.
- Lineup gives the limit, and how many of the catalog's boxes are over it. Catalog lists them with
  their figures, marked "Too long". Compare prices today's boxes and earlier runs at any length.
- A run keeps the limit that it was searched with, and one that was saved without a limit has none.
  Compare shows it in the units that it was last searched in.
- "Go back to it" sets the run's limit, or blanks the setting. After a change of units it keeps the
  length, so 14 in sets 35.56 cm, and is the same limit. It rounds down to a hundredth, and keeps
  within the setting's range. If that changes the limit, as when 14 cm sets 5.51 in, the search adds
  a run and leaves the old one.

**It's proved** that a box is called too long just when a side is over the limit, that no lineup for
any size of shelf has one unless it's pinned, and that a limit that no box is over changes no lineup
or cost. Within the setting's range, converting a limit gives the same length to a hundredth, and
never a longer one. **It's only tested** that the search picks just what it would if the long boxes
were banned, that a run is given its search's limit and shows it, and that going back sets it in
today's units.

### Runs

- Compare keeps the last 20 runs. A search takes the place of an earlier run with the same pins,
  bans, room and limit, even on new data. "Go back to it" sets all four to that run's, and searches
  again.
- Earlier runs are priced again when the data changes, and are hidden while one of their boxes is
  gone.

**It's proved** that adding a run to a list of up to 20, with no number twice, never makes two share
a number. Nor does it remove a run with other pins, bans, room or limit, but for the oldest of a
full list. **It's only tested** that this holds for two limits in different units, and that runs are
saved.

### Undo, saving and several tabs

- Undo is offered for ten seconds after clearing the tables, loading the sample, opening a file or
  changing the units, which resets five settings. It puts back just the tables that were replaced,
  and has a Redo. Here and below, the settings count as one table.
- Tabs share the tables, pins, bans, shelf room and runs. A tab shows what another has changed,
  keeps its own results, and offers the search again. Discard takes back only its own tab's changes.
- A tab saves only what was changed in it. If two tabs changed the same table, or the same box's pin
  or ban, the later save wins. A browser has no lock on its storage, so of two saves within a few
  milliseconds, one may be lost.
- A table, a pin, a ban or a run that can't be saved stays in its tab, and is saved with the next.
  The tab follows the others for the rest. If another tab takes that run's number meanwhile, it gets
  a new one. If two tabs' pins need more room than there is, the room grows to hold them, and past
  12 the pin that wasn't saved is left out.

**It's proved** that merging a tab's change keeps each table, pin and ban that the tab didn't
change, and takes each table that it did. **It's only tested** that tabs hear each other and merge
as they save, even with the storage full, that they keep each other's runs, and that Discard and
Undo work.

### Size and speed

A store's size is its different orders times its boxes, plus 50 for each item in those orders, and
it can be up to 50 million. So 1,700 boxes can be searched with 27,777 different orders of two
items, and 100 boxes with 250,000. Orders for the same things to the same zone count once, and one
of over 120 items counts its lines in place of its items.

A larger store is refused before the search starts, and its tables stay as they are. The page gives
its counts of different orders and boxes, and how many boxes would do.

A new pin, ban, room or "Longest box" takes just a rerun, and any other change a whole search. The
sample takes under a second, and these times are from a machine with four cores:

| Store | Search | Rerun | Script |
|-|-|-|-|
| 10,000 varied orders and 100 boxes, with or without 8 zones of 70 weights | 6 s | 1 s | `test/large_store.mjs` |
| 20,000 orders and 1,700 boxes | 40 s | 12 s | `slow/largest_stores.mjs` |
| Four shapes of store of the largest size | 30 to 200 s | | `slow/largest_stores.mjs` |

With 10,000 orders, each key that's typed takes about a second. With 1,700 boxes, Catalog takes 5
seconds to open, and the largest store needs about 5 GB of memory, or the tab may be lost. Where
orders repeat, zones take up to 1.8 times as long, and they can more than double a search of under a
second.

**All of this is only tested,** by those scripts and `slow/repeated_orders.mjs`.

## Known limits

The search can miss a better answer:

- The packer can miss a fit of three or more items, and the order then gets a larger box or goes
  oversize. No test has seen it miss a fit of two. Of boxes that were cut exactly into 4, 6 and 12
  items, it failed to refill 0.5%, 4% and 29%, and under 0.5% with each side a tenth longer. It can
  also miss a loose fit, such as a flat print among many long items in a box that would be 29% full.
- The search can miss the best lineup, so a ban can look like a saving.

Some pastes are misread with no warning:

- A price with its currency's sign for a decimal mark loses that mark, so `1€50` is read as 150.
- `6.1/2` is read as 3.05, and not as 6½.
- Orders whose numbers a spreadsheet has replaced with `########` or `#N/A` become one order.
- A stray quote can hide an order whose own line has a fault. If one line's note is `"gift`, and the
  next has an unknown product and ends in `30"`, the second line is taken for part of the note.

Others are misread with only a warning that a column isn't used:

- A column of units isn't read. Under `weight,weight unit`, the cells `16,oz` are 16 lb.
- If an order's number is under an unknown heading, such as `order_no`, a column `id` is taken for
  it. Where that's each line's own number, every line then ships alone.
- A card with a column for each zone needs its headings. Without them, the second zone's price is
  read as the service, and every order pays the first zone's.
- A rate's `max weight` beats its `weight`, even where it's the limit of the whole service. With 70
  there on every line, any parcel of up to 70 lb goes at the lowest price.

The page has these faults too:

- Undoing a change of units also takes back any other setting that was changed since.
- While one table is too large for the browser to save, no other table or setting is saved either.
- When Lineup names the box that raises the cost of oversize orders, it doesn't say if that box is
  too long.
- Orders of many small items are slow. With 100 boxes, 1,000 orders of about 50 items take two
  minutes.

## Working on it

    stet prove          # proves the claims
    stet test           # runs the tests, some of them in Chromium
    stet test --scripts # also runs a large store through the built site
    stet release        # writes the site to site/dist

The scripts in `slow/` are run by hand. The code is in `site/src`:

- `reading/` reads what's pasted. `paste.stet` finds the separator and any stray quotes, `grid.stet`
  cuts the rows, and `header.stet` finds the columns. Each table has its own reader, such as
  `rate_table.stet`.
- `rules/` packs, prices and searches. Its `fair_price.stet` states the rule for a parcel's price,
  and is kept apart from the code that it checks, as the other spec functions and the tests' slow
  models are.
- `report/` works out the figures and writes them out, and `drawing/` projects the boxes.
- None of those has a var or a view. `state/` has the vars, `views/` has the screens, and `sample/`
  has the made-up store.
- `testing/` has the helpers and the two hand-worked stores that the tests share. The tests beside
  `app.stet` each follow one subject through the program, and `zones_model.tests` has the slow
  model.

The page uses Stet's look, data_table, code_view, uploads, icons, tabs, dialog, toasts and tooltips.
It leaves out zoomable, since dragging a packing has to turn it and not pan it, and data_table's
grid, since a grid can't hold a pasted line that's still wrong.
