// These tests run the real main, with simulated sockets and time.
import json { Json }
import server/scenarios { Reply, close, run_command, send_sigterm, wait, write_bytes_until }
import ./board { Picture }
import ./town

with scenarios

fn town_file() -> Text {
  json.encode(NetworkFile { stops: town.stops(), routes: town.routes() })
}

fn with_keeper(options: [Str] = [], scene: fn()) {
  arguments: List<Str> = ["town.json", "--listen", "127.0.0.1:8090"]
  scenarios.run(main, settings: arguments + options, files: [("town.json", town_file())], scene)
}

fn exchange(connection: Str, text: Str) -> Reply {
  write_bytes_until(connection, text, 15s, reply => reply.body.ends_with("\n"))
}

// Sends text from a display, and returns the pictures that have come since it last read.
fn pictures(display: Str, text: Str = "") -> List<Picture> {
  exchange(display, text).body.lines().map(line => json.decode<Picture>(line))
}

test "a display gets a picture at once and at each refresh, and each one expires" {
  with_keeper(["--refresh", "5s"], () => {
    [first] = pictures("display", "market\r\n") else panic("expected one picture")
    expect first.stop == "Market" and first.arrivals == []
    expect first.expires_at - first.issued_at == 15s

    [second] = pictures("display") else panic("expected one picture")
    expect (second.issued_at - first.issued_at).seconds() == 5
  })
}

test "a display for an unknown stop is told so" {
  with_keeper(() => {
    expect exchange("display", "moon\n").body == "\{\"error\":\"no such stop\"}\n"
  })
}

test "mistakes in the options or the network stop it from starting" {
  broken = town_file().replace(`{"stop":"fork"}`, `{"stop":"moon"}`)
  off_earth = `{"stops":[{"id":"a","name":"A","lat":91,"lon":0}],"routes":[]}`
  files: List<(Str, [u8])> = [("broken.json", broken), ("off-earth.json", off_earth)]
  scenarios.run(main, autostart: false, files: files, () => {
    (arguments, message) = each(
      ("broken.json", "route 46 calls at moon, which isn't a stop"),
      ("off-earth.json", "must be -90 to 90"),
      ("missing.json", "no such file"),
      ("broken.json --refresh 0s", "must be 100ms to 1m"),
      ("broken.json --rows 0", "must be at least 1"),
    )
    result = run_command("{arguments} --listen 127.0.0.1:8090")
    expect result.exit_code == 2 and result.stderr.contains(message)
  })
}
