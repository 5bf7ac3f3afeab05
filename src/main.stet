// minibus-board NETWORK --feed HOST:PORT... --listen HOST:PORT [--refresh TIME] [--rows N]
must only panic explicitly

import cli
import io
import json { Json }
import net
import semaphore { Semaphore }
import settings
import tasks
import server/listener
import ./displays { Rows }
import ./feeds
import ./keeper { Keeper }
import ./network { Network, RoutePlan, StopPlan }
import ./rota { DisplayTime, Line, SingleFile }

// Only reports change the displays, and a tracker that has no fix gives the keeper none.
claim before Keeper.accept(report, _, _) { report.lat != 0.0 or report.lon != 0.0 }

// Follows minibuses by their operators' feeds, and tells each stop's display what's coming.
data Options {
  network: cli.File,
  feed: Feeds,             // an operator's feed
  listen: net.Address,     // where displays connect
  refresh: Refresh = 10s,  // how often a display gets a new picture
  rows: Rows?,             // send only this many of the nearest minibuses
}

Options is cli.Cli {
  network as "NETWORK"
  feed as "--feed HOST:PORT"
  listen as "--listen HOST:PORT"
  refresh as "--refresh TIME"
}

type Feeds = List<settings.Peer> where not it.is_empty(), "give at least one"
type Refresh = Duration where 100ms <= it <= 1m, "must be 100ms to 1m"

data NetworkFile is Json { stops: List<StopPlan>, routes: List<RoutePlan> }

fn read_network(path: Path) -> Network {
  file = settings.json_file<NetworkFile>(path)
  Network.new(file.stops, file.routes)
}

fn follow_fleet(peers: [settings.Peer]) {
  _ = tasks.all(
    () => tasks.each_index(peers.size, number => feeds.follow(peers[number], number)),
    () => {
      while tasks.sleep(1m) is :woke { Keeper.forget_silent(Clock.now()) }
    },
  )
}

fn main() -> u8 {
  options = cli.read<Options>("minibus-board") catch e { return cli.report(e) }
  plan = read_network(options.network.path()) catch e { return io.report(2, "minibus-board: {e}") }
  display_settings = displays.Settings { refresh: options.refresh, rows: options.rows }
  with Keeper = keeper.State.new(plan),
      Line = Semaphore.new(rota.displays_at_once),
      SingleFile = Semaphore.new(1),
      DisplayTime = rota.Meter.new() {
    has_listened = listener.serve(
      options.listen.host,
      options.listen.port,
      // A new display waits in the rota's line, which moves faster than the listener's own.
      listener.Options { files_per_connection: 0, queues_new_callers: false },
      port => Log.line("displays can connect on port {port}"),
      display => displays.serve(edit display, display_settings),
      (_, _) => {},
      background: () => follow_fleet(options.feed),
    )
    if has_listened { 0 } else { 1 }
  }
}
