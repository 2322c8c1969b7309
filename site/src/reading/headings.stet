// Takes a heading apart, in two ways. `Heading.new` decides how a column's cells are read, so it's
// strict: it only sets aside a unit that can be converted, and keeps any other remark so that it
// can be refused. `Heading.subject` only decides whether to refuse two headings as twins, so it's
// generous: "weight [kgs]" is never read, but may still hold a part of the weight.
import unicode
import ./units

// `text` is as it was pasted. `unit` is a unit, or whatever else is in its brackets.
pub data Heading { text: Text, position: Size, name: Text, unit: Text }

pub fn Heading.new(text: Str, position: Size) -> Heading {
  (name, unit) = name_and_unit(text)
  Heading { text, position, name, unit }
}

// Reads "Weight (oz)" and "weight_oz" alike, and so too "Length (inside)" and "inside length".
fn name_and_unit(heading: Str) -> (Text, Text) {
  plain = heading.lower_ascii().replace("_", " ").replace(")", "")
  if plain.cut('(') is (name, some(unit)) {
    if unit.trim() == "inside" { return ("inside {name.trim()}", "") }
    return (name.trim(), unit.trim())
  }

  if plain.cut_last(' ') is (name, some(unit)) and units.is_unit(unit) { return (name, unit) }
  (plain, "")
}

// Whether the brackets of a heading hold something other than a unit of length or weight.
pub fn is_remark(unit: Str) -> Bool { unit != "" and not units.is_unit(unit) }

const word_breaks: List<Text> = ["_", "-", ".", "(", ")", "[", "]", "\"", "\u{a0}"]

// Its words without any unit, so "Weight (oz.)" and "weight_lb" both give "weight".
pub fn Heading.subject(self) -> List<Text> {
  var plain = unicode.lower(@text)
  for mark in word_breaks { plain = plain.replace(mark, " ") }
  var words: List<Text> = plain.words().list().map(word => "{word}")
  while words is [_, .., last] and units.looks_like_unit(last) { _ = words.pop() }
  words
}
