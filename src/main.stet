// keeper --site FILE --tides FILE --state FOLDER
//
// Keeps a dredger supplied with barges, by advising their skippers when to load and when to cross.
import cli
import client
import error
import io
import settings
import sockets
import tasks
import ./folder { Folder }
import ./site { Site }
import ./sources { Feed }
import ./tide { Table }
import ./watch

// Advises barges when to load and when to cross the bar. While it runs, it takes the commands
// "ack BARGE NUMBER", "clear BARGE", "close FROM UNTIL REASON", "open NUMBER",
// "extend BARGE MINUTES" and "plan" on standard input.
data Options {
  site: cli.File,   // the bar, the dredger, the gauges and the barges, as JSON
  tides: cli.File,  // the tide table, as CSV
  state: cli.File,  // where to keep the record of notices, and board.txt
}

Options is cli.Cli {
  site as "--site FILE", tides as "--tides FILE", state as "--state FOLDER"
}

type Setup { harbour: Site, tides: Table, feeds: List<Feed>, store: Folder }

fn set_up(options: Options) -> Setup {
  harbour = settings.load(() => settings.read_json<Site>(cli.given<Options>().site.path()))
  tides = Table.parse(io.read_text(options.tides.path())) catch error.Error(e) {
    fail error.other("{options.tides}: {e}")
  }

  feeds = sources.feeds_of(harbour)
  Setup { harbour, tides, feeds, store: Folder.open(options.state.path()) }
}

fn serve(edit setup: Setup) -> u8 {
  var exit_code: u8 = 0

  // The keeper reports a failed poll itself, and only once.
  with Http = client.new_pool(quiet: true) {
    watch.run(setup.harbour, setup.tides, setup.feeds, edit setup.store) catch e {
      if not tasks.is_canceled() { exit_code = io.report(1, "keeper: {e}") }
    }
  }

  as_cleanup(() => watch.sign_off(edit setup.store)) catch e {
    return io.report(1, "keeper: can't update the board: {e}")
  }

  exit_code
}

fn main() -> u8 {
  options = cli.read<Options>("keeper") catch e { return cli.report(e) }
  var setup = set_up(options) catch e { return io.report(2, "keeper: {e}") }
  (exit_code, _) = sockets.until_signal([:int, :term, :hup], 5s, () => serve(edit setup))
  exit_code
}
