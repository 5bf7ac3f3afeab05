// These tests run the real main, with simulated sockets and time.
import json { Json }
import server/scenarios {
  Reply, checkpoint, close, listen_at, run_command, send_sigterm, wait, write, write_bytes_until,
}
import ./board { Picture }
import ./town

with scenarios

fn town_file() -> Text {
  json.encode(NetworkFile { stops: town.stops(), routes: town.routes() })
}

fn with_keeper(options: [Str] = [], scene: fn()) {
  arguments: List<Str> = [
    "town.json", "--listen", "127.0.0.1:8090", "--feed", "127.0.0.1:7001", "--feed",
    "127.0.0.1:7002",
  ]
  scenarios.run(main, settings: arguments + options, files: [("town.json", town_file())], () => {
    listen_at("metro", 7001)
    listen_at("citi", 7002)
    for feed in ["metro", "citi"] { send(feed, "\n", 5s) }
    scene()
  })
}

// Sends text from a feed. `patience` is how long to wait for the program to connect.
fn send(feed: Str, text: Str, patience: Duration = 10ms) { _ = write(feed, text, patience) }

// A feed's line for a minibus that's on the main road now. Town itself is at 0, 0.
fn line(plate: Str, east: Int) -> Text {
  now = Moment.from_ms(checkpoint().at)
  "\{\"plate\":\"{plate}\",\"time\":\"{now}\",\"lat\":0,\"lon\":{town.degrees(east)}}\n"
}

// Reports a minibus from each of these places, 5 s apart.
fn drive(feed: Str, plate: Str, places: [Int]) {
  for east in places {
    wait(5s)
    send(feed, line(plate, east))
  }
}

fn exchange(connection: Str, text: Str) -> Reply {
  write_bytes_until(connection, text, 15s, reply => reply.body.ends_with("\n"))
}

// Sends text from a display, and returns the pictures that have come since it last read.
fn pictures(display: Str, text: Str = "") -> List<Picture> {
  exchange(display, text).body.lines().map(sent => json.decode<Picture>(sent))
}

test "a display gets a picture at once and at each refresh, and each one expires" {
  with_keeper(["--refresh", "5s"], () => {
    [first] = pictures("display", "market\r\n") else panic("expected one picture")
    expect first.stop == "Market" and first.arrivals == []
    expect first.expires_at - first.issued_at == 15s

    [second] = pictures("display") else panic("expected one picture")
    expect (second.issued_at - first.issued_at).seconds() == 5
  })
}

test "a display's chatter doesn't change its refreshes" {
  with_keeper(() => {
    [first] = pictures("display", "market\nhello") else panic("expected one picture")
    [second] = pictures("display", "fork\n") else panic("expected one picture")
    expect second.stop == "Market" and (second.issued_at - first.issued_at).seconds() == 10
  })
}

test "a display for an unknown stop is told so" {
  with_keeper(() => {
    expect exchange("display", "moon\n").body == "\{\"error\":\"no such stop\"}\n"
  })
}

test "mistakes in the options or the network stop it from starting" {
  broken = town_file().replace(`{"stop":"fork"}`, `{"stop":"moon"}`)
  off_earth = `{"stops":[{"id":"a","name":"A","lat":91,"lon":0}],"routes":[]}`
  files: List<(Str, [u8])> = [("broken.json", broken), ("off-earth.json", off_earth)]
  scenarios.run(main, autostart: false, files: files, () => {
    (arguments, message) = each(
      ("broken.json", "route 46 calls at moon, which isn't a stop"),
      ("off-earth.json", "must be -90 to 90"),
      ("missing.json", "no such file"),
      ("broken.json --refresh 0s", "must be 100ms to 1m"),
      ("broken.json --rows 0", "must be at least 1"),
    )
    result = run_command("{arguments} --feed 127.0.0.1:7001 --listen 127.0.0.1:8090")
    expect result.exit_code == 2 and result.stderr.contains(message)
  })
}

fn summary(picture: Picture) -> List<Text> {
  picture.arrivals.map(arrival => match arrival.status.value {
    :coming(_) => "{arrival.plate} coming"
    :loading(_) => "{arrival.plate} loading"
    :near(_) | :waiting(_) | :held_up => "{arrival.plate} not moving"
  })
}

// Returns what an open display shows at its next refresh.
fn next_refresh(display: Str) -> List<Text> {
  _ = write(display, "", 1ms)
  [picture] = pictures(display) else panic("expected one picture")
  summary(picture)
}

// Returns what a display that connects now is shown.
fn glance(stop: Str) -> List<Text> {
  [picture] = pictures("glance", "{stop}\n") else panic("expected one picture")
  close("glance")
  summary(picture)
}

test "a minibus that two feeds report loads, comes and passes, once" {
  with_keeper(() => {
    _ = pictures("display", "market\n")
    for (places, expected) in [
      ([10, 20], "KDA123A loading"),
      ([250, 300], "KDA123A not moving"),
      ([400, 450], "KDA123A coming"),
    ] {
      drive("metro", "KDA 123A", places[..1])
      drive("citi", "kda-123a", places[1..])
      expect next_refresh("display") == [expected]
    }

    drive("metro", "KDA 123A", [700, 1050])
    expect next_refresh("display") == []
    expect glance("fork") == ["KDA123A coming"]
  })
}

test "a minibus that turns back or falls silent is gone at the next refresh" {
  with_keeper(() => {
    _ = pictures("display", "fork\n")
    drive("metro", "KDA1", [1200, 1400])
    drive("citi", "KDB2", [1100, 1300])
    expect next_refresh("display") == ["KDA1 coming", "KDB2 coming"]
    drive("metro", "KDA1", [1300])
    expect next_refresh("display") == ["KDB2 coming"]
    wait(70s)
    expect next_refresh("display") == []
  })
}

test "the program tells two feeds' trackers apart" {
  with_keeper(() => {
    drive("metro", "KDA1", [700])
    drive("citi", "KDA1", [450])
    for east in [820, 940] {
      drive("metro", "KDA1", [east])
      drive("citi", "KDA1", [east - 250])
      expect glance("market") == ["KDA1 coming"] and glance("town") == []
    }
  })
}

test "a display that reconnects gets only the current picture" {
  with_keeper(() => {
    drive("metro", "KDA1", [500, 700])
    expect glance("market") == ["KDA1 coming"]
    drive("metro", "KDA1", [800, 900, 1000, 1100])
    drive("citi", "KDB2", [300, 500])
    expect glance("market") == ["KDB2 coming"]
  })
}

test "--rows keeps the nearest" {
  with_keeper(["--rows", "1"], () => {
    drive("metro", "KDA1", [300, 500])
    drive("metro", "KDB2", [600, 800])
    expect glance("market") == ["KDB2 coming"]
  })
}

test "a minibus that's waiting beyond the stop's point counts toward --rows" {
  with_keeper(["--rows", "1"], () => {
    drive("metro", "KDA1", [820, 920] + List.filled(13, 1020))
    drive("metro", "KDB2", [200, 300])
    expect glance("market") == ["KDA1 not moving"]
  })
}

test "bad lines are skipped, with one complaint a minute" {
  with_keeper(() => {
    since = checkpoint()
    send("metro", "not json\n" + line("KDA1", 10).replace("2027", "2028"))
    send("metro", "x".repeat(70_000) + "\n", 1s)
    drive("metro", "KDA1", [500, 700])
    expect glance("market") == ["KDA1 coming"]
    expect since.log_lines().count(logged => logged.contains("skipped")) == 1

    wait(50s)
    send("metro", "?\n")
    expect since.was_logged("skipped a line (4 so far)")
  })
}

test "a report of 0, 0 is skipped, and logged" {
  with_keeper(() => {
    since = checkpoint()
    drive("metro", "KDA1", [500, 0, 700, 0])
    expect glance("market") == ["KDA1 coming"]
    expect since.was_logged("skipped a line (1 so far): its position is 0, 0")
  })
}

test "a plate of 32 letters is listed, and one of 33 is skipped and logged" {
  with_keeper(() => {
    since = checkpoint()
    for plate in ["A ".repeat(32), "B".repeat(33)] { drive("metro", plate, [20]) }
    expect glance("market") == ["{"A".repeat(32)} loading"]
    expect since.was_logged("skipped a line (1 so far): the plate has over 32 letters and digits")
  })
}

test "a feed that drops in mid-line is reconnected, and the other carries on" {
  with_keeper(() => {
    send("metro", line("KDA1", 10)[..20])
    close("metro")
    drive("citi", "KDB2", [300, 500])
    expect glance("market") == ["KDB2 coming"]

    listen_at("metro", 7001)
    send("metro", "\n", 30s)
    drive("metro", "KDA1", [600, 800])
    expect glance("market") == ["KDA1 coming", "KDB2 coming"]
  })
}

test "a silent feed is reconnected, and one that sends blank lines is left alone" {
  with_keeper(() => {
    since = checkpoint()
    for _ in 0..3 {
      wait(25s)
      send("citi", "\n")
    }

    expect since.was_logged("7001: connected") and not since.was_logged("7002")
  })
}

test "SIGTERM stops it cleanly" {
  with_keeper(() => {
    _ = pictures("display", "market\n")
    since = checkpoint()
    send_sigterm()
    expect since.exit_codes() == [0] and not since.was_logged("still busy")
  })
}

test "feeds and displays that act at once see each minibus once" {
  with_keeper(() => {
    drive("metro", "KDA1", [300, 500])
    wait(5s)
    (_, _, seen) = simulate(
      only: [],
      () => tasks.all(
        () => send("metro", line("KDA 1", 650)),
        () => send("citi", line("kda-1", 660)),
        () => tasks.map_index(3, n => pictures("display {n}", "market\n").map(summary)),
      ),
    )
    expect seen.all(received => received == [["KDA1 coming"]])
  })
}

test "two turns that feeds report at once count once each" {
  with_keeper(() => {
    drive("metro", "KDA1", [1200, 1300, 1400, 1500, 1200])
    drive("citi", "KDB2", [1200, 1300, 1400, 1500, 1200])
    drive("metro", "KDC3", [20])
    _ = simulate(
      only: [],
      () => tasks.all(
        () => send("metro", line("KDA1", 1100) + line("KDB2", 1100)),
        () => send("citi", line("KDB2", 1100)),
        () => pictures("early", "fork\n"),
      ),
    )

    // Citi's report was late if Metro's came first.
    drive("citi", "KDB2", [1000])
    [picture] = pictures("display", "fork\n") else panic("expected one picture")
    expect picture.arrivals.map(row => row.may_turn)
      == [board.Warning { after: "Market", turned: 2, of: 2 }]
  })
}

test "a display that stops reading is dropped, and holds up no other" {
  with_keeper(["--refresh", "1s"], () => {
    send("metro", List.filled_by(200, n => line("KDA{n}", 10)).join(""), 1s)
    _ = pictures("stuck", "market\n")
    _ = pictures("display", "market\n")
    for _ in 0..8 {
      [picture] = pictures("display") else panic("expected one picture")
      expect picture.arrivals.size == 200 and checkpoint().at - picture.issued_at.ms() < 500
    }

    expect write_bytes_until("stuck", "", 5s, _ => false).is_closed()
  })
}

test "the displays recover from a fault" {
  with_keeper(() => {
    simulate(() => {
      drive("metro", "KDA1", [100, 300])
      _ = exchange("display", "market\n")
    })

    // KDA1 goes stale meanwhile, and there's time to notice a dead connection.
    for _ in 0..20 { send("metro", "\n", 5s) }
    drive("metro", "KDB2", [500, 700])
    expect glance("market") == ["KDB2 coming"]
  })
}
