import ../reading/inputs { Reading, Source }
import ../testing/searching { study_for }

test "the sample store reads cleanly" {
  reading = Reading(store())
  expect reading.is_ready()
  expect Source.all.map(source => reading.status(source).count) == [24, 900, 46, 47]
}

test "one bad line, or one empty table, stops the search" {
  source = each(Source.products, Source.orders, Source.boxes, Source.rates)
  var inputs = store()
  inputs.text_of(source).add("oops,?\n")
  expect not Reading(inputs).is_ready()
  inputs.text_of(source).clear()
  expect not Reading(inputs).is_ready()
}

test "an order that fits a box also fits each box that's no smaller on any side" {
  study = study_for(store())
  for small, inner in study.cartons {
    for large, outer in study.cartons {
      if not inner.inside.is_within(outer.inside) { continue }
      expect study.baskets.all(
        basket => basket.cents_by_box[small] is none or basket.cents_by_box[large] is not none
      )
    }
  }
}
