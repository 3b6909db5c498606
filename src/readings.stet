// Reads the temperature logs. A place's readings may be spread over any number of files.
import ./places { Place, Places }
import ./sheet { Sheet }
import ./temperatures { Log, Logs, Reading }

pub type Readings {
  by_place: Map<Place, List<Reading>> = Map(),
  pub readonly latest: Moment? = none,  // the latest time in any row
}

const columns: [Str] = ["time", "place", "celsius"]

pub fn Readings.new() -> Readings { Readings {} }

pub fn Readings.add_file(edit self, text: Str, edit places: Places) {
  var rows = Sheet.new(text, columns)
  while rows.next() {
    time = rows.time("time")
    place = places.find_or_add(rows.name("place"))
    @latest = max(@latest else time, time)

    // A blank is a reading that the logger missed, so it leaves a gap in the log.
    if rows.cell("celsius").is_empty() { continue }
    @by_place.get_or_insert(place, []).push(Reading { time, celsius: rows.celsius("celsius") })
  }
}

pub fn Readings.into_logs(take self) -> Logs {
  var by_place = Map<Place, Log>()
  for place, edit readings in @by_place { by_place[place] = Log.new(replace(edit readings, [])) }
  Logs { by_place }
}
