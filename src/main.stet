// keeper --site FILE --tides FILE
//
// Keeps a dredger supplied with barges, by advising their skippers when to load and when to cross.
import cli
import client
import error
import io
import settings
import sockets
import tasks
import ./keeper { Keeper }
import ./site { Site }
import ./sources { Feed }
import ./tide { Table }
import ./watch

// Advises barges when to load and when to cross the bar. While it runs, it takes the command
// "ack BARGE NUMBER" on standard input.
data Options {
  site: cli.File,   // the bar, the dredger, the gauges and the barges, as JSON
  tides: cli.File,  // the tide table, as CSV
}

Options is cli.Cli { site as "--site FILE", tides as "--tides FILE" }

data Setup { harbour: Site, tides: Table, feeds: List<Feed> }

fn set_up(options: Options) -> Setup {
  harbour = settings.load(() => settings.read_json<Site>(cli.given<Options>().site.path()))
  tides = Table.parse(io.read_text(options.tides.path())) catch error.Error(e) {
    fail error.other("{options.tides}: {e}")
  }

  Setup { feeds: sources.feeds_of(harbour), harbour, tides }
}

fn serve(take setup: Setup) -> u8 {
  Setup { harbour, tides, feeds } = take setup
  poll_interval = harbour.poll_s

  // The keeper reports a failed poll itself, and only once.
  with Http = client.new_pool(quiet: true) {
    watch.run(Keeper.new(harbour, tides), feeds, poll_interval) catch e {
      if not tasks.is_canceled() { return io.report(1, "keeper: {e}") }
    }
  }

  0
}

fn main() -> u8 {
  options = cli.read<Options>("keeper") catch e { return cli.report(e) }
  setup = set_up(options) catch e { return io.report(2, "keeper: {e}") }
  (exit_code, _) = sockets.until_signal([:int, :term, :hup], 5s, () => serve(setup))
  exit_code
}
