// A store that's small enough to work out by hand. Filler is a cent a cubic inch, 100 cubic inches
// are billed as a pound, and a year is five times the orders. These are box + postage + filler:
//
//                         Cube        Flat          Big             Huge
//   A1, A2, A3: a mug     .5 + 4 + 0                1 + 8 + 4.75    1.5 + 12 + 8.75
//   B1: a book                        .6 + 4 + .8   1 + 8 + 5.20    1.5 + 12 + 9.20
//   C1: 2 mugs, a book                              1 + 8 + 2.70    1.5 + 12 + 6.70
//   D1: an oar, which fits nothing and is charged 30
import test_tabs { BrowserTab }
import ../reading/inputs { Inputs }
import ../reading/settings { Settings }
import ./page { open_store }

pub const products = "MUG,4,4,4,1,0.5,Mug\nBOOK,10,8,1,2,0,Book\nOAR,50,2,2,3,0,Oar"
pub const orders = "B1,BOOK\nA1,MUG\nC1,MUG,2\nA2,MUG\nA3,MUG\nC1,BOOK\nD1,OAR"
pub const boxes = "Huge,10,10,10,1.50,0,yes\nCube,5,5,5,0.50\nFlat,10,8,2,0.60\nBig,10,10,6,1"
pub const rates = "2,4\n4,6\n6,8\n10,12"

pub fn tiny_inputs() -> Inputs {
  settings = Settings { days: 73, filler_price: 17.28, oversize_charge: 30, divisor: 100, wall: 0 }
  Inputs { products, orders, boxes, rates, settings }
}

pub fn open_tiny_store() -> BrowserTab { open_store(tiny_inputs()) }
