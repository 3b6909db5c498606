// The fridges, totes and other places that the records name.
import unicode

pub type Place = distinct Int

// Names that differ only in case are one place, since otherwise "Tote-7" would miss the readings
// of "tote-7". A place is shown as it was first spelled.
pub type Places {
  names: List<Text> = [],
  by_key: Map<Text, Place> = Map(),
  by_spelling: Map<Text, Place> = Map(),  // This saves working out a key for every reading.
}

pub fn Places.new() -> Places { Places {} }

pub fn Places.find_or_add(edit self, name: Str) -> Place {
  if @by_spelling.get(name) is some(known) { return known }

  place = @by_key.get_or_insert(unicode.name_key(name), Place(@names.size))
  if Int(place) == @names.size { @names.push(name) }
  @by_spelling[name] = place
  place
}

pub fn Places.has(self, name: Str) -> Bool { @by_key.has(unicode.name_key(name)) }

pub fn Places.all(self) -> List<Place> { List.filled_by(@names.size, at => Place(at)) }

pub fn Places.name(self, place: Place) -> Str { @names[Int(place)] }

test "case doesn't make a new place" {
  var places = Places.new()
  tote = places.find_or_add("Tote-7")
  expect places.find_or_add("tote-8") != tote
  expect places.find_or_add("TOTE-7") == tote and places.find_or_add("TOTE-7") == tote
  expect places.name(tote) == "Tote-7"
}
