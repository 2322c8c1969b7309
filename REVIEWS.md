# Reviews

Five of these findings have since been mended: a blank heading, a zone that's written once for a block,
the large store, the run that a limit erased, and two dropped files. README.md lists the rest as known limits.

## 2027-01-08, of 4d81aa3

Three bugs were found, none of them in the packing, the pricing or the search.

### What was tried

All of it was on the built site, in Chromium.

- 80 drawn stores of one-item orders, in both units, with zones, size rules and a longest box, against
  a model written for this review. Every order's cost and every yearly total agreed, no box was too
  long, and each lineup was the best of all.
- The sample store with nine limits and with room for 2 to 12, banning each box of the lineup in turn.
- About 60 odd pastes and files: points after units, inch marks, ditto marks, stray quotes, look-alike
  headings, a table pasted twice, and other line ends and encodings.
- Settings typed a key at a time, Undo and Redo, "Go back to it", a second tab and reloads.
- 3,000 orders with a known packing. The packer missed 3 of 600 exact fits, and none of the rest, whose
  boxes were a tenth or a quarter longer on each side.
- 10,000 orders, which took 6 seconds with 100 boxes, 20 with 500 and 66 with 1,700.

The cases below use this store, which costs $13 a year. The orders cover 365 days, and padding,
cardboard and filler are 0.

    Products       Past orders    Box catalog       Carrier rates
    MUG,4,4,4,1    A,MUG          Cube,5,5,5,1      2,4
    OAR,30,2,2,3   B,OAR          Tube,32,3,3,2     4,6
                                  Bin,12,12,12,3    30,20

### Bugs, worst first

1. **A column with a blank heading is dropped without a word.** A spreadsheet gives one when "weight"
   is merged over a column of pounds and one of ounces.
   - Input: these products, where the mug weighs 2 lb 8 oz.

         sku,length,width,height,weight,,name
         MUG,4,4,4,2,8,Mug
         OAR,30,2,2,3,0,Oar

   - Right answer: a refusal, or at least a warning, since README.md says that an unused column warns.
     The same column is refused if it's the last one. At 2.5 lb, the year costs $15.
   - What it did: it showed "2 products", with no problem and no warning, priced the mug at 2 lb, and
     gave $13. Likewise, orders headed `order,,sku` with the line `A,8,MUG` give one mug at $5, with no
     warning. Eight cost $23.

2. **A price with its sign in place of the decimal mark is read as a hundred times as much.** `1€50`
   is a common way to write €1.50 in France.
   - Input: `Cube,5,5,5,1€50` in the catalog.
   - Right answer: a price of 1.50 and a year of $14, or else a refusal. Nobody means 150 by it.
   - What it did: it read 150 with no warning, left Cube out of the lineup for Bin, and gave $31. With
     the rates `2;4€50`, `4;6€20` and `30;20€00` under `up to;price`, it gave $1,073 in place of $14.

3. **Undoing a change of units also takes back settings that the change never touched.**
   - Input: change Units to centimeters. While Undo is still offered, set "Days of orders" to 90 and
     "Oversize charge" to 60. Press Undo.
   - Right answer: inches, 90 days and $60. README.md says that the change resets five settings, which
     don't include those two, and that Undo "puts back just what was replaced".
   - What it did: it went back to 365 days and $45, and said only "That's undone." Every yearly figure
     is then about four times too small. Redo brings the two back, but with centimeters.

### For the owner to decide

README.md allows each of these, but they could hurt a user. The gaps that the owner has already
accepted, such as orders of over 120 items, aren't repeated.

- **Trying a limit erases the run that you'd compare it with.** On the sample, a search with a limit of
  14 replaces Run 1's $127,869 lineup with the $136,801 one. "Go back to it" overwrites an earlier run
  in the same way, and neither has an Undo. So it's awkward to see what the limit costs.
- **A pinned box stays though it's too long.** With Large 8 pinned and a limit of 14, the sample costs
  $132,621, with a 20 inch box. Lineup does warn of it.
- **A box that's too long still sets an oversize order's cost.** With a limit of 31, adding
  `Crate,40,10,10,200` takes the year from $50 to $225. Lineup names Crate, but not that it's too long.
  A supplier's full catalog may have many such boxes.
- **A stray quote can hide an order whose own line has a fault.** Under `order,sku,note`, the lines
  `A,MUG,"gift`, `B,OAR,at the door, 30"` and `C,MUG,` give two orders and no problem. B is lost. So it
  is if its line is `B,OARS,30"`.
- **A card of zones that's pasted without its headings is misread.** `2,4,7`, `4,6,11` and `30,20,40`
  are read with the second zone's price as the service's name. Orders to that zone pay the first zone's
  price, and the only warning is that their `zone` column is unused. A third zone is read as the divisor.
- **`max weight` beats `weight`, even where it's the service's limit.** Under `weight,price,max weight`
  with 70 on every line, the oar goes at the rate for 2 lb. The page only warns that `weight` is unused.
- **A ban can look like a saving, since the search may miss the best lineup.** With 10,000 orders and
  500 drawn boxes, one ban took the year from $1,791,213 to $1,790,421. It never happened on the sample.

## 2027-01-08, a second review, of 9adde72

Three more bugs were found. The program hasn't changed since the review above, so its bugs are still open.

### What was tried

All of it was on the built site, in Chromium.

- Orders with a known packing: 4,800 grids of one product, with or without a print or a rod, and 29,000
  of mixed products, in a box that's roomier than one that they're known to fit.
- Up to 150,000 orders, 50,000 products, 1,700 boxes or 14,000 rates, and orders of many small items.
- Stopping a search, and changing the tables, the settings or the room during one.
- "If swapped in" for all 40 of the sample's other boxes, against the same lineup stocked today. All agreed.
- 24 runs in Compare, odd names in Orders and its download, double clicks, and a phone's width.
- Dropped files, full and damaged storage, 30 odd settings, some in German, and 50 more odd pastes.

The cases use the store of the review above, with the tables that they give in place of its own.

### Bugs, worst first

1. **An order that would fill under a third of a box is called oversize.**
   - Input:

         Products               Past orders    Box catalog
         TIN,7,4,3,1            A,TIN,4        Big,20,16,10,1
         BAR,10,3,1,0.5         A,BAR,19
         PRINT,18,14,0.05,0.1   A,PRINT,1

   - Right answer: Big, at $21 a year. Two layers of bars, one of tins and the print stand 5.05 inches
     high, in a box of 10. README.md only allows the packer to miss a tight fit.
   - What it did: it chose no box, gave $45, and said "No arrangement was found in any box of the catalog."
     The same order fits if Big is cut down to 6 inches high. It also fits Big, 29% full, once a box that
     isn't chosen, `Low,20,16,6,9`, is added to the catalog.
   - How often: in 116 of 9,305 orders that had a print and several items as long as the box is high, and
     in 1 of 19,620 other mixed orders. Each was known to fit with about an inch or more to spare each way.

2. **A large store with a supplier's full catalog can't be searched.**
   - Input: these lines, for each `i` from 0, where `/` rounds down.

         300 products     P{i},{2+i%7},{2+i%5},{1+i%3},1
         20,000 orders    N{i},P{i%300}   and   N{i},P{i/100%300}
         1,700 boxes      B{i},{6+i%17},{5+i%13},{3+i%11},1
         70 rates         {i+1},{5+i}

     The settings are those that the page starts with.
   - Right answer: a lineup, or else a refusal that says what's too large. README.md gives no limit, and
     all four tables are accepted and saved.
   - What it did: it worked for about a minute, and then said just "Something went wrong." The console
     had an uncaught RangeError from `postMessage`. A reload searches for another minute, and ends the same
     way. 30,000 orders fail too. 15,000 work, and so do 30,000 with 1,000 boxes.

3. **Of two files that are dropped on a table together, the second is left out without a word.**
   - Input: drop two months' exports on Past orders at once. Both are headed `order,sku`. The first has
     `A,MUG` and `B,OAR`, and the second has `C,MUG`, `D,OAR` and `E,MUG`.
   - Right answer: all five orders, at $31 a year, or else a message that only one file was read.
   - What it did: it said "The file has replaced that table", as it does for one file, and gave $13.

### For the owner to decide

README.md allows each of these, but they could hurt a user.

- **A zone that's written once for a block of rates,** as merged cells give it, makes the rest of the
  block serve every zone. Under `zone,up to,price`, the lines `2,2,4`, `,4,6`, `8,2,9` and `,4,12` send
  the oar to zone 8 at zone 2's price. With the mug to zone 2, that's $13 in place of $19, with no warning.
- **Orders whose numbers are `########` or `#N/A` become one order,** though a rounded number is refused.
  Two orders of one mug then cost $23 in place of $10, with no warning.
- **A line's `id` is taken for the order's number** if that's under a heading such as `order_no`. Every
  line then ships alone, so an order of two mugs costs $10 in place of $23. The page only warns that
  `order_no` is unused.
- **A column of units only gets that warning too.** Under `weight,weight unit`, a mug of `16,oz` is
  priced at 16 lb, and the year costs $29 in place of $13.
- **`6.1/2` is read as 3.05,** and not as 6½. A mug of that length goes in the 5 inch Cube, with no warning.
- **While one table is too large to save, no other table or setting is saved.** After 6 MB of orders, a
  reload also lost new rates and "Days of orders". Your data does warn that a reload will lose "this data".
- **Orders of many small items are slow.** 1,000 orders of about 50 items each took nearly two minutes
  with 100 boxes. That wait comes again after every reload, and after any change of a setting.
