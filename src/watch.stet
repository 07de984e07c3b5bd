// The running keeper. Each source has a task of its own, so that a slow one holds up no other. They
// all feed one queue, and the one task that owns the Keeper empties it.
import io
import printf
import queue
import tasks
import ./events { Event }
import ./folder { Folder }
import ./keeper { Keeper }
import ./site { Site }
import ./sources { Feed }
import ./tide { Table }
import ./units
import ./wording

const queue_size = 1024

// How long the board stays up while the output isn't being read.
const patience = 5s

// Keeps watch until the task is canceled, or the record or the output can't be written.
pub fn run(harbour: Site, tides: Table, feeds: [Feed], edit store: Folder) {
  var state = Keeper.start(harbour, tides, store.record, Clock.now())

  // Every source is tried before any advice is given, in case a barge is in the channel already.
  first_news = tasks.map(feeds, feed => feed.poll())

  queue.Queue<Event>.new(queue_size).with_handle(inbox => {
    tasks.cancel_when(
      () => {
        var events = first_news
        while not tasks.is_canceled() {
          step(edit state, events, edit store)
          news = tasks.limit_waits(time_to_next_minute(), () => queue.pop_many(inbox, queue_size))
          events = if news is :ok(arrived) { arrived } else { [] }
        }
      },
      () => listen(feeds, harbour.poll_s, event => queue.put(inbox, event)),
    )
  })
}

fn listen(feeds: [Feed], poll_interval: Duration, send: concurrent fn(take Event) -> Bool) {
  _ = tasks.all(
    () => sources.read_commands(send),
    () => tasks.each_index(feeds.size, i => {
      while tasks.sleep(poll_interval) is :woke and send(feeds[i].poll()) {}
    }),
  )
}

// Advice falls due and lapses on the minute, whether or not there's news.
fn time_to_next_minute() -> Duration {
  now = Clock.now()
  now.round_down(1m) + 1m - now
}

fn step(edit state: Keeper, events: [Event], edit store: Folder) {
  // A notice is on disk before anyone sees it, so a restart can't forget it or reuse its number.
  claim before print(_, _) { Folder.save returned _ }

  // What's saved is the record after this step's one revision, which follows its events.
  claim Keeper.think.calls.size <= 1
  claim before Folder.save(_, saved) { last Keeper.record returned made and identical(made, saved) }
  claim before Keeper.record(_) { Keeper.think returned _ }
  claim before Keeper.handle(_, _, _) { not Keeper.think called }
  claim before Keeper.think(_, moment) { last Clock.now returned present and moment == present }

  now = Clock.now()
  for event in events { state.handle(event, now) }
  state.think(now)
  store.save(state.record())
  announce(state.take_lines(), now, edit store)

  // The plan takes longer and is less urgent, so the notices don't wait for it.
  store.post_board(state.replan(now))
  announce(state.take_lines(), now, edit store)
}

// Nothing is revised while the keeper waits to print, so a long wait takes the board down.
fn announce(lines: [Text], now: Moment, edit store: Folder) {
  tasks.cancel_when_with(
    edit store,
    () => print(lines, now),
    lent => while tasks.sleep(patience) is :woke {
      lent.post_board("{units.timestamp(now)} {wording.held_up}\n") catch e {
        Log.line("keeper: can't update the board: {e}")
      }
    },
  )
}

// Tells whoever reads the output or the board that none of the advice holds any longer.
pub fn sign_off(edit store: Folder) {
  now = Clock.now()

  // The board comes first, since the print may never finish.
  store.post_board("{units.timestamp(now)} {wording.stopped}\n") catch e {
    print_stopped(now)
    fail e
  }

  print_stopped(now)
}

fn print_stopped(now: Moment) {
  print([wording.stopped], now) catch e { Log.line("keeper: can't print that it has stopped: {e}") }
}

// A line may quote what a source sent, so it's made safe for a terminal.
fn print(lines: [Text], now: Moment) {
  if lines.is_empty() { return }
  stamp = units.timestamp(now)
  io.write_stdout(lines.map(line => "{stamp} {printf.replace_control_chars(line)}\n").join(""))
}
