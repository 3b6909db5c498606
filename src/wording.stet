// Writes times, lengths of time and temperatures for people. None of them is rounded, so a total
// that's just over its limit never looks equal to it.
import time
import ./limits { Celsius }

// In UTC, with seconds only if there are any.
pub fn moment(at: Moment) -> Text {
  clock = time.time_of_day(at)
  seconds = at - time.date(at).start_of_day() - clock.hour * 1h - clock.minute * 1m
  minutes = "{time.date(at)} {clock.hour.zero_pad(2)}:{clock.minute.zero_pad(2)}"
  if seconds == 0s { return minutes }
  "{minutes}:{if seconds < 10s { "0" } else { "" }}{exact_seconds(seconds)}"
}

// In hours and not days, as makers' allowances usually are.
pub fn length(duration: Duration) -> Text {
  var text = ""
  if duration >= 1h { text.add("{duration / 1h}h") }
  if duration % 1h >= 1m { text.add("{duration % 1h / 1m}m") }
  if duration % 1m > 0s { text.add("{exact_seconds(duration % 1m)}s") }
  if text.is_empty() { "0m" } else { text }
}

type Seconds = Decimal(6)

fn exact_seconds(duration: Duration) -> Text {
  Seconds.units(duration.micros()).text().without_trailing_zeros()
}

pub fn temperature(celsius: Celsius) -> Text { "{celsius.text().without_trailing_zeros()} °C" }

pub fn packs(count: i128) -> Text { "{count} {if count == 1 { "pack" } else { "packs" }}" }

expect moment(Moment.epoch() + 25h + 5m) == "1970-01-02 01:05"
expect moment(Moment.epoch() + 7.25s) == "1970-01-01 00:00:07.25"
expect moment(Moment.epoch() - 10s) == "1969-12-31 23:59:50"

expect [0s, 10s, 90m, 72h, 1h + 1us].map(it => length(it))
  == ["0m", "10s", "1h30m", "72h", "1h0.000001s"]

expect temperature(20) == "20 °C" and temperature(-0.5) == "-0.5 °C" and temperature(0) == "0 °C"

test "a length reads back exactly" (duration: Duration) {
  expect time.parse_duration(length(duration.abs())) == duration.abs()
}
