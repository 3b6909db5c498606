// Reads the temperature logs. A place's readings may be spread over any number of files.
import unicode
import ./places { Place, Places }
import ./sheet { Sheet }
import ./temperatures { Log, Logs, Probe, Reading }

pub type Readings {
  by_probe: Map<(Place, Text), List<Reading>> = Map(),  // by place, and key of the probe's name
  pub readonly latest: Moment? = none,                  // the latest time in any row
}

const columns: [Str] = ["time", "place", "celsius"]

pub fn Readings.new() -> Readings { Readings {} }

pub fn Readings.add_file(edit self, text: Str, edit places: Places) {
  var rows = Sheet.new(text, columns, optional: ["probe"])
  while rows.next() {
    time = rows.time("time")
    place = places.find_or_add(rows.name("place"))
    @latest = max(@latest else time, time)

    // A blank is a reading that the logger missed, so it leaves a gap in the log.
    if rows.cell("celsius").is_empty() { continue }

    // A place's rows that name no probe are together one more probe.
    probe = if rows.has("probe") { unicode.name_key(rows.cell("probe")) } else { "" }
    reading = Reading { time, celsius: rows.celsius("celsius") }
    @by_probe.get_or_insert((place, probe), []).push(reading)
  }
}

pub fn Readings.into_logs(take self) -> Logs {
  var by_place = Map<Place, Log>()
  for (place, _), edit readings in @by_probe {
    by_place.get_or_insert(place, Log {}).probes.push(Probe.new(replace(edit readings, [])))
  }

  Logs { by_place }
}
