// Reads the temperature logs. A place's readings may be spread over any number of files.
import unicode
import ./aliases { Aliases }
import ./places { Place, Places }
import ./sheet { Sheet }
import ./temperatures { Log, Logs, Probe, Reading }

// Two labels for a place may be two loggers, even if they call their probes the same. So each has
// its own probes, or one's cold readings would end the other's warm spells.
data ProbeKey { place: Place, alias_line: Int?, name: Text }

pub type Readings {
  by_probe: Map<ProbeKey, List<Reading>> = Map(),
  pub readonly latest: Moment? = none,  // the latest time in any row
}

const columns: [Str] = ["time", "place", "celsius"]

pub fn Readings.new() -> Readings { Readings {} }

pub fn Readings.add_file(edit self, text: Str, aliases: Aliases, edit places: Places) {
  var rows = Sheet.new(text, columns, optional: ["probe"])
  while rows.next() {
    time = rows.time("time")
    label = rows.name("place")
    alias = aliases.find(label)
    place = places.find_or_add(if alias is some(known) { known.place } else { label })
    @latest = max(@latest else time, time)

    // A blank is a reading that the logger missed, so it leaves a gap in the log.
    if rows.cell("celsius").is_empty() { continue }

    // A label's rows that name no probe are together one more probe.
    probe = if rows.has("probe") { unicode.name_key(rows.cell("probe")) } else { "" }
    reading = Reading { time, celsius: rows.celsius("celsius") }
    key = ProbeKey { place, alias_line: alias?.line, name: probe }
    @by_probe.get_or_insert(key, []).push(reading)
  }
}

pub fn Readings.into_logs(take self) -> Logs {
  var by_place = Map<Place, Log>()
  for key, edit readings in @by_probe {
    by_place.get_or_insert(key.place, Log {}).probes.push(Probe.new(replace(edit readings, [])))
  }

  Logs { by_place }
}
