// Reads the file of aliases, which are the loggers' own labels for places.
import unicode
import ./places { Places }
import ./sheet { BadLine, Sheet }

// The place is kept as a name, since the report mustn't know of it until a log uses the alias.
pub data Alias { line: Int, name: Text, place: Text }

pub type Aliases { by_key: Map<Text, Alias> = Map() }

const columns: [Str] = ["alias", "place"]

pub fn Aliases.new() -> Aliases { Aliases {} }

// `scanned` has the places of all the scans, and none yet from the logs.
pub fn parse(text: Str, scanned: Places) -> Aliases {
  // No alias takes a scanned place's own readings away from it, or leads to another alias.
  claim if succeeds {
    every name: Text {
      if scanned.has(name) { result.find(name) is none }
    }
  }

  claim if succeeds {
    every name: Text {
      if result.find(name) is some(alias) { result.find(alias.place) is none }
    }
  }

  var rows = Sheet.new(text, columns), by_key = Map<Text, Alias>(), place_keys = Set<Text>()
  while rows.next() {
    invariant every _, alias in by_key { place_keys.has(unicode.name_key(alias.place)) }

    (name, place) = (rows.name("alias"), rows.name("place"))
    key = unicode.name_key(name)
    if by_key.get(key) is some(earlier) {
      fail rows.problem("{name} is already an alias, on line {earlier.line}")
    }

    if scanned.has(name) {
      fail rows.problem("{name} is a place in the scans, so it can't be an alias")
    }

    by_key[key] = Alias { line: rows.line(), name, place }
    place_keys.add(unicode.name_key(place))
  }

  for key, Alias { line, name, .. } in by_key {
    invariant every done, _ in by_key { _rest.has(done) or not place_keys.has(done) }

    if place_keys.has(key) {
      fail BadLine { line, message: "{name} is a place in this file, so it can't be an alias" }
    }
  }

  Aliases { by_key }
}

pub fn Aliases.find(self, name: Str) -> read Alias? {
  if @by_key.is_empty() { return none }  // This saves working out a key for every reading.
  @by_key.get(unicode.name_key(name))
}
