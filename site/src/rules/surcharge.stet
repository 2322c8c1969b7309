// What oversize orders cost beyond the flat charge, and which boxes are the cause.
import ./study { Study }

// Returns the box whose cost a basket pays when it's oversize, or none if it pays just the charge.
pub fn dearest_box(study: Study, at: Size) -> Size? {
  require at < study.baskets.size
  claim (result is none) == (study.baskets[at].oversize_cost == study.oversize_charge)
  claim if result is some(box) {
    box < study.cartons.size
      and study.baskets[at].fits[box]?.cost.in_all() == study.baskets[at].oversize_cost
  }

  basket = study.baskets[at]
  if basket.oversize_cost == study.oversize_charge { return none }
  basket.fits.find_where(fit => fit?.cost.total() == basket.oversize_cost)
}
