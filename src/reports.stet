// What a feed says about a minibus, and how long that's believed.
import json { Json }
import ./geometry { Latitude, Longitude }

// A number plate has one spelling here, so that two feeds' reports meet under the same key.
pub type Plate = Text where not it.is_empty() and it.bytes.all(c => c is 'A'..='Z' | '0'..='9')

spec fn letters_and_digits(written: [u8]) -> [u8] {
  written.filter(c => c is 'A'..='Z' | 'a'..='z' | '0'..='9').map(c => c.upper_ascii())
}

// Operators write the same plate as "KDA 123A", "kda-123a" and so on.
pub fn normalize_plate(written: Str) -> Plate? {
  claim match result {
    some(plate) => plate.bytes == letters_and_digits(written.bytes)
    none => letters_and_digits(written.bytes).is_empty()
  }

  var plate = ""
  for at, c in written.bytes {
    invariant plate.bytes == letters_and_digits(written.bytes[..at])

    if c.is_letter() or c.is_digit() { plate.push(c.upper_ascii()) }
  }

  Plate.of(plate)
}

pub data Report {
  plate: Plate,
  time: Moment,
  lat: Latitude,
  lon: Longitude,
  route: Text? = none,  // the route that the operator says it's serving
}

data Line is Json { plate: Text, time: Moment, lat: Latitude, lon: Longitude, route: json.Tree? }

pub type BadReport =
  | malformed(json.Error)
  | no_plate
  | long_plate
  | long_route
  | no_fix
  | too_old
  | from_the_future

pub BadReport is Shown {
  fn text(self) -> LogLine {
    match self {
      :malformed(e) => "{e}"
      :no_plate => "the plate has no letters or digits"
      :long_plate => "the plate has over {max_plate_size} letters and digits"
      :long_route => "the route name has over {max_route_bytes} bytes"
      :no_fix => "its position is 0, 0, so the tracker has no fix"
      :too_old => "it's over {max_age} old"
      :from_the_future => "it's dated over {max_lead} ahead"
    }
  }
}

const max_age = 90s

// A tracker's clock may run a little fast. A report from further ahead would shut out the true
// ones, and keep a silent minibus on the displays until that time came.
const max_lead = 15s

pub fn is_fresh(time: Moment, now: Moment) -> Bool { now - max_age <= time <= now + max_lead }

const max_plate_size = 32
const max_route_bytes = 200

pub fn parse(line: [u8], now: Moment) -> Report {
  claim if succeeds { now - 90s <= result.time <= now + 15s }
  claim if succeeds { result.lat != 0.0 or result.lon != 0.0 }
  claim if succeeds {
    result.plate.size <= 32 and (result.route?.size else 0) <= 200
  }

  Line { plate, time, lat, lon, route } = json.decode<Line>(line) catch e {
    fail BadReport.malformed(e)
  }

  if not is_fresh(time, now) {
    fail if time < now { BadReport.too_old } else { BadReport.from_the_future }
  }

  if lat == 0.0 and lon == 0.0 { fail BadReport.no_fix }

  report = Report {
    plate: normalize_plate(plate) else fail BadReport.no_plate,
    time,
    lat,
    lon,
    route: route_name(route),
  }

  if report.plate.size > max_plate_size { fail BadReport.long_plate }
  if report.route is some(name) and name.size > max_route_bytes { fail BadReport.long_route }
  report
}

fn route_name(route: json.Tree?) -> Text? {
  match try route {
    :null => none
    :text(name) => if name.is_blank() { none } else { name.trim() }
    :number(number) if number.source.bytes.all(c => c.is_digit()) => number.source
    else =>
      fail BadReport.malformed(json.Error { path: "route", reason: "must be a string or digits" })
  }
}
