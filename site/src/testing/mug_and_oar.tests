// A store of two orders, which cost $13 a year in Cube and Tube. These are box + postage:
//
//              Cube     Tube     Bin       Crate
//   A: a mug   1 + 4             3 + 20    200 + 20
//   B: an oar           2 + 6              200 + 20
//
// The boxes' bulks are 0.9 lb for Cube, 2.08 for Tube and 12.44 for Bin.
import json
import test_tabs { BrowserTab }
import ../reading/inputs { Inputs }
import ../reading/settings { BoxLength, Settings }
import ./page { open_saved }

pub fn store(longest_box: BoxLength? = none) -> Inputs {
  Inputs {
    products: "MUG,4,4,4,1\nOAR,30,2,2,3",
    orders: "A,MUG\nB,OAR",
    boxes: "Cube,5,5,5,1\nTube,32,3,3,2\nBin,12,12,12,3",
    rates: "2,4\n4,6\n30,20",
    settings: Settings { days: 365, padding: 0, wall: 0, filler_price: 0, longest_box },
  }
}

// Each line of `orders` has an order, a sku and a zone.
pub fn with_zones(orders: Str, rates: Str) -> Inputs {
  Inputs { ..store(), orders: "order,sku,zone\n{orders}", rates }
}

// Crate takes the place of Bin. It holds either order, and costs more than the oversize charge.
pub fn with_crate() -> Inputs {
  Inputs { ..store(), boxes: "Cube,5,5,5,1\nTube,32,3,3,2\nCrate,32,10,10,200" }
}

// Has room for just Cube, which leaves the oar oversize, and bans Crate.
pub fn open_with_just_cube(inputs: Inputs) -> BrowserTab {
  choices = `{"slots":1,"pinned":["Cube"],"banned":["Crate"]}`
  open_saved([("inputs", json.encode(inputs)), ("choices", choices)])
}
