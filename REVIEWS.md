# Reviews

## 2027-01-08, of 4d81aa3

Three bugs were found, none of them in the packing, the pricing or the search.

### What was tried

All of it was on the built site, in Chromium.

- 80 drawn stores of one-item orders, in both units, with zones, size rules and a longest box, against
  a model written for this review. Every order's cost and every yearly total agreed, no box was too
  long, and each lineup was the best of all.
- The sample store with nine limits and with room for 2 to 12, banning each box of the lineup in turn.
- About 60 odd pastes and files: points after units, inch marks, ditto marks, stray quotes, look-alike
  headings, a table pasted twice, and other line ends and encodings.
- Settings typed a key at a time, Undo and Redo, "Go back to it", a second tab and reloads.
- 3,000 orders with a known packing. The packer missed 3 of 600 exact fits, and none of the rest, whose
  boxes were a tenth or a quarter longer on each side.
- 10,000 orders, which took 6 seconds with 100 boxes, 20 with 500 and 66 with 1,700.

The cases below use this store, which costs $13 a year. The orders cover 365 days, and padding,
cardboard and filler are 0.

    Products       Past orders    Box catalog       Carrier rates
    MUG,4,4,4,1    A,MUG          Cube,5,5,5,1      2,4
    OAR,30,2,2,3   B,OAR          Tube,32,3,3,2     4,6
                                  Bin,12,12,12,3    30,20

### Bugs, worst first

1. **A column with a blank heading is dropped without a word.** A spreadsheet gives one when "weight"
   is merged over a column of pounds and one of ounces.
   - Input: these products, where the mug weighs 2 lb 8 oz.

         sku,length,width,height,weight,,name
         MUG,4,4,4,2,8,Mug
         OAR,30,2,2,3,0,Oar

   - Right answer: a refusal, or at least a warning, since README.md says that an unused column warns.
     The same column is refused if it's the last one. At 2.5 lb, the year costs $15.
   - What it did: it showed "2 products", with no problem and no warning, priced the mug at 2 lb, and
     gave $13. Likewise, orders headed `order,,sku` with the line `A,8,MUG` give one mug at $5, with no
     warning. Eight cost $23.

2. **A price with its sign in place of the decimal mark is read as a hundred times as much.** `1€50`
   is a common way to write €1.50 in France.
   - Input: `Cube,5,5,5,1€50` in the catalog.
   - Right answer: a price of 1.50 and a year of $14, or else a refusal. Nobody means 150 by it.
   - What it did: it read 150 with no warning, left Cube out of the lineup for Bin, and gave $31. With
     the rates `2;4€50`, `4;6€20` and `30;20€00` under `up to;price`, it gave $1,073 in place of $14.

3. **Undoing a change of units also takes back settings that the change never touched.**
   - Input: change Units to centimeters. While Undo is still offered, set "Days of orders" to 90 and
     "Oversize charge" to 60. Press Undo.
   - Right answer: inches, 90 days and $60. README.md says that the change resets five settings, which
     don't include those two, and that Undo "puts back just what was replaced".
   - What it did: it went back to 365 days and $45, and said only "That's undone." Every yearly figure
     is then about four times too small. Redo brings the two back, but with centimeters.

### For the owner to decide

README.md allows each of these, but they could hurt a user. The gaps that the owner has already
accepted, such as orders of over 120 items, aren't repeated.

- **Trying a limit erases the run that you'd compare it with.** On the sample, a search with a limit of
  14 replaces Run 1's $127,869 lineup with the $136,801 one. "Go back to it" overwrites an earlier run
  in the same way, and neither has an Undo. So it's awkward to see what the limit costs.
- **A pinned box stays though it's too long.** With Large 8 pinned and a limit of 14, the sample costs
  $132,621, with a 20 inch box. Lineup does warn of it.
- **A box that's too long still sets an oversize order's cost.** With a limit of 31, adding
  `Crate,40,10,10,200` takes the year from $50 to $225. Lineup names Crate, but not that it's too long.
  A supplier's full catalog may have many such boxes.
- **A stray quote can hide an order whose own line has a fault.** Under `order,sku,note`, the lines
  `A,MUG,"gift`, `B,OAR,at the door, 30"` and `C,MUG,` give two orders and no problem. B is lost. So it
  is if its line is `B,OARS,30"`.
- **A card of zones that's pasted without its headings is misread.** `2,4,7`, `4,6,11` and `30,20,40`
  are read with the second zone's price as the service's name. Orders to that zone pay the first zone's
  price, and the only warning is that their `zone` column is unused. A third zone is read as the divisor.
- **`max weight` beats `weight`, even where it's the service's limit.** Under `weight,price,max weight`
  with 70 on every line, the oar goes at the rate for 2 lb. The page only warns that `weight` is unused.
- **A ban can look like a saving, since the search may miss the best lineup.** With 10,000 orders and
  500 drawn boxes, one ban took the year from $1,791,213 to $1,790,421. It never happened on the sample.
