// Zones' names, in which capitals and a leading word "zone" make no difference.
import unicode
import ../rules/shop { Rate, Zone }

// Gives "2" for "Zone 2", "zone_2" or "Zone2", and none for "Zone" or "Zoneland".
fn after_the_word(text: Str) -> Str? {
  if not text.lower_ascii().starts_with("zone") { return none }
  rest = text[4..]
  name = unicode.trim(rest.strip_prefix("_") else (rest.strip_prefix("-") else rest))
  if name != "" and (name.size < rest.size or name[0].is_digit()) { name } else { none }
}

pub fn name_in(text: Str) -> Text {
  var name: Text = unicode.trim(text)
  while after_the_word(name) is some(rest) { name = copy rest }
  name
}

// The zone that a heading such as "Zone 2 ($)" has prices for. A remark that isn't one of the
// `harmless` ones is part of the name, so "Zone 2 (per lb)" never prices an order to zone 2.
pub fn in_heading(heading: Str, harmless: [Text]) -> Text? {
  var name = name_in(try after_the_word(heading))
  if name.starts_with("(") { return none }
  if name.cut_last('(') is (before, some(remark))
      and harmless.any(word => remark.lower_ascii() == "{word})") {
    name = copy unicode.trim(before)
  }

  name
}

pub fn key_of(text: Str) -> Text { unicode.fold_full(name_in(text)) }

// `named` has the zones that the rates name, by their keys, and as they're first spelled there.
pub data Zones { named: Map<Text, Zone> = Map() }

pub fn Zones.new(rates: [Rate]) -> Zones {
  var named = Map<Text, Zone>()
  for rate in rates {
    if rate.zone is some(zone) and not named.has(key_of(zone)) {
      named[key_of(zone)] = name_in(zone)
    }
  }

  Zones { named }
}

// A zone that no rate names keeps its own spelling.
pub fn Zones.spelling(self, text: Str) -> Zone { @named.get(key_of(text)) else name_in(text) }

expect ["Zone 2", "zone_2", "ZONE-2", "Zone2", " 2 ", "zone\u{a0}Zone 2"].all(
  it => name_in(it) == "2"
)

expect ["Zone", "Zoneland", "Euro zone", "-2"].all(it => name_in(it) == it)
expect key_of("Zone Île") == key_of("îLE")
