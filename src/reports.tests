import time

test normalize_plate {
  "KDA 123A"      => "KDA123A"
  " kda-123a\t"   => "KDA123A"
  "KDA\u{a0}123A" => "KDA123A"
  " - "           => none
}

fn nine() -> Moment {
  time.parse("2027-03-01T09:00:00Z") else panic("that's a time")
}

const sample = `{"plate":"kda 123a","time":"2027-03-01T12:00:00+03:00","lat":-1.5,"lon":36.75}`

test "a report is read, whatever else is in it" {
  report = Report { plate: "KDA123A", time: nine(), lat: -1.5, lon: 36.75 }
  expect parse(sample, nine()) == report
  expect parse(sample.replace("}", `,"route":"","speed":4}`), nine()) == report
  expect parse(sample.replace("}", `,"route":"46"}`), nine()) == Report { ..report, route: "46" }
}

test "a report is believed from 15 s before its time until 90 s after" {
  expect parse(sample, nine() + 90s) succeeds
  expect parse(sample, nine() + 91s) fails :too_old
  expect parse(sample, nine() - 15s) succeeds
  expect parse(sample, nine() - 16s) fails :from_the_future
  expect parse(sample.replace("2027", "9999"), nine()) fails :from_the_future
}

test "a damaged report is refused" {
  expect parse(sample.replace("kda 123a", "?"), nine()) fails :no_plate
  expect parse(sample.replace("-1.5", each("91", "1e999", "null")), nine()) fails :malformed(_)
  expect parse(sample[..each(0..sample.size)], nine()) fails :malformed(_)
}

test "a report of 0, 0 is refused however it's written, and one coordinate of 0 is fine" {
  zero = each("0", "0.000", "-0.0", "0e3")
  expect parse(sample.replace("-1.5", zero).replace("36.75", each(zero, "0")), nine()) fails :no_fix
  expect parse(sample.replace(each("-1.5", "36.75"), zero), nine()) succeeds
  expect parse(sample.replace("-1.5", zero).replace("36.75", "1e-9"), nine()) succeeds
}

fn with_route(route: Str) -> Text { sample.replace("}", ",\"route\": {route} }") }

test "a route of digits alone, up to 200, is read as those digits" (first: u64, more: List<u8>) {
  digits = "{first}" + if first == 0 { "" } else { more.map(n => "{n}").join("") }
  if digits.size <= 200 {
    expect parse(with_route(digits), nine()) == Report { ..parse(sample, nine()), route: digits }
  } else {
    expect parse(with_route(digits), nine()) fails :long_route
  }

  for other in ["-{digits}", "{digits}.0", "{digits}e0", "0{digits}", "[{digits}]", "true"] {
    expect parse(with_route(other), nine()) fails :malformed(_)
  }
}

test "a plate can have 32 letters and digits, however it's spaced" {
  written = each("k", "7", "K ", "k - ")
  expect parse(sample.replace("kda 123a", written.repeat(32)), nine()).plate.size == 32
  expect parse(sample.replace("kda 123a", written.repeat(33)), nine()) fails :long_plate
}

test "a route name can have 200 bytes after trimming" {
  name = each("x".repeat(200), "é".repeat(100), "1".repeat(200))
  expect parse(with_route("\"  {name} \""), nine()).route == name
  expect parse(with_route("\"{name}1\""), nine()) fails :long_route
}

test "a route that's a number can have 200 digits, and a blank one any length" {
  expect parse(with_route("1".repeat(200)), nine()).route == "1".repeat(200)
  expect parse(with_route("1".repeat(201)), nine()) fails :long_route
  expect parse(with_route("\"{" ".repeat(201)}\""), nine()).route is none
}
