// A yearly cost, split by what it pays for.
import ../rules/pricing { Cost }
import ../rules/yearly { Days }

pub table Part | label: Str {
  boxes        | "Boxes"
  postage      | "Postage on goods"
  air_postage  | "Postage on empty space"
  filler       | "Filler"
  oversize     | "Oversize orders"
}

fn cents_for(part: Part, cost: Cost) -> Int {
  match part {
    :boxes => cost.boxes
    :postage => cost.postage
    :air_postage => cost.air_postage
    :filler => cost.filler
    :oversize => cost.oversize
  }
}

pub type Breakdown { dollars: List<Int> }

pub fn Breakdown.new(cost: Cost, days: Days) -> Breakdown {
  Breakdown { dollars: yearly.dollars_of_each(Part.all.map(part => cents_for(part, cost)), days) }
}

pub fn Breakdown.amount(self, part: Part) -> Int { @dollars[Int(part)] }
pub fn Breakdown.empty_space(self) -> Int { @amount(:air_postage) + @amount(:filler) }
pub fn Breakdown.total(self) -> Int { @dollars.sum() }
