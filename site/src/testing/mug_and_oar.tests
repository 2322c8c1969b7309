// A store of two orders, which cost $13 a year in Cube and Tube. These are box + postage:
//
//              Cube      Tube     Crate
//   A: a mug   .5 + 4             200 + 20
//   B: an oar            2 + 6    200 + 20
import json
import test_tabs { BrowserTab }
import ../reading/inputs { Inputs }
import ../reading/settings { Settings }
import ./page { open_saved }

pub fn store() -> Inputs {
  Inputs {
    products: "MUG,4,4,4,1\nOAR,30,2,2,3",
    orders: "A,MUG\nB,OAR",
    boxes: "Cube,5,5,5,0.50\nTube,32,3,3,2\nCrate,32,10,10,200",
    rates: "2,4\n4,6\n30,20",
    settings: Settings { days: 365, padding: 0, wall: 0, filler_price: 0 },
  }
}

// Has room for just Cube, which leaves the oar oversize, and bans Crate.
pub fn open_with_just_cube(inputs: Inputs) -> BrowserTab {
  choices = `{"slots":1,"pinned":["Cube"],"banned":["Crate"]}`
  open_saved([("inputs", json.encode(inputs)), ("choices", choices)])
}
