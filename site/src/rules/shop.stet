// What staff tell the page about their store.
import ./measures { Dimensions, Price, Thickness, Weight }

pub data Product { sku: Text, name: Text, size: Dimensions, weight: Weight, padding: Thickness }

pub fn Product.padded(self) -> Dimensions { @size.grown_by(@padding) }
