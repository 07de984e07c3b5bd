// These tests run the real main against fake gauges and barges, on a simulated network and clock.
// Each begins on 2027-03-01 at 09:00 UTC.
import json
import sim
import server/scenarios {
  FakeResponse, HostProcess, PeerRequest, Peers, becomes_true, peer_address, power_loss, read_file,
  run_command, set_disk_fault, set_peer, start_command, wait, write_file,
}
import ./units { Metres }

with scenarios

// What each source answers. It's given the present time, unless it's a whole object. The table says
// that the tide stands at 3 m.
shared type Sources {
  answers: Map<Text, Text> = Map.of_pairs([
    ("bar", `"level_m":3`),
    ("alder", `"state":"loaded","load_t":1000,"draft_m":3`),
    ("birch", `"state":"outside","load_t":0,"draft_m":1`),
  ]),
}

Sources is Peers {
  fn respond(edit self, request: PeerRequest) -> FakeResponse {
    if request.route != ["GET", "latest"] { return FakeResponse { status: 404 } }
    answer = @answers[request.peer]
    if answer.starts_with("\{") { return FakeResponse { body: answer } }
    FakeResponse { body: "\{\"time\":\"{request.at}\",{answer}}" }
  }
}

with Peers = Sources {}

fn barge_json(name: Str) -> Text {
  json.object()
    .put("name", name)
    .put("url", "{peer_address(name.lower_ascii())}/latest")
    .put("capacity_t", 1000)
    .put("empty_draft_m", 1)
    .put("full_draft_m", 3)
    .put("passage_min", 20)
    .put("at_sea_min", 60)
    .finish()
}

fn site_json() -> Text {
  gauge = json.object().put("name", "bar").put("url", "{peer_address("bar")}/latest").finish()
  json.object()
    .put("bar_depth_m", 1)
    .put("margin_m", 0.5)
    .put("loading_t_per_hour", 1000)
    .put("stale_after_s", 120)
    .raw_list("gauges", [gauge])
    .raw_list("barges", [barge_json("Alder"), barge_json("Birch")])
    .finish()
}

fn tides_csv() -> Text {
  midnight = Moment.from_seconds(1_803_859_200)
  "time,height_m\n" + List.filled_by(72, hour => "{midnight + 1h * hour},3\n").join("")
}

const arguments = "--site site.json --tides tides.csv --state state"

fn in_harbour(scene: fn()) {
  (site_file, tides_file) = (site_json(), tides_csv())
  files: [(Str, [u8])] = [("site.json", site_file.bytes), ("tides.csv", tides_file.bytes)]
  scenarios.run(main, autostart: false, files: files, scene)
}

fn has_said(process: HostProcess, text: Str) -> Bool { process.stdout().contains(text) }

fn soon_says(process: HostProcess, text: Str, limit: Duration = 45s) -> Bool {
  becomes_true(limit, () => has_said(process, text))
}

test "it polls every source, and gives each barge its turn" {
  in_harbour(() => {
    process = start_command(arguments)
    expect soon_says(
      process,
      "Z Alder #1 LEAVE NOW outbound with at most 1000 t: set off before 09:05, and be across by 09:25.\n",
    )
    expect has_said(process, "Z Birch #2 WAIT, and expect to cross inbound at 09:25.\n")

    process.signal(:term)
    expect process.wait_for_exit(1s) == 0 and process.stderr() == ""
    expect has_said(process, "STOPPED: all advice is withdrawn")
  })
}

test "a falling gauge withdraws advice, and acknowledging that advice doesn't bring it back" {
  in_harbour(() => {
    process = start_command(arguments)
    expect soon_says(process, "Alder #1 LEAVE NOW")
    Peers.answers["bar"] = `"level_m":2.5`
    expect soon_says(process, "Alder #3 WITHDRAWN: #1, as its window has closed.")

    process.type_text("ack Alder 1\n")
    expect soon_says(process, "Alder can't acknowledge #1", 1s)
    wait(3m)
    expect process.stdout().count("LEAVE NOW") == 1
  })
}

test "a report and the operator can acknowledge the same notice at the same time" {
  in_harbour(() => {
    process = start_command(arguments)
    expect soon_says(process, "Birch #2 WAIT")
    Peers.answers["birch"] += `,"acknowledged":2`

    // Otherwise the simulator can hold the keeper up for longer than this test waits.
    sim.set_max_delay(50ms)
    simulate(only: [], () => {
      wait(30s)
      process.type_text("ack Birch 2\nack Alder 1\n")
      wait(5s)
    })

    expect process.stdout().count("Birch acknowledged #2.") == 1
    expect has_said(process, "Birch had already acknowledged #2.")
    expect has_said(process, "Alder acknowledged #1.")
  })
}

test "a barge that hangs holds up neither the gauges nor the operator" {
  in_harbour(() => {
    set_peer("birch", :stall)
    process = start_command(arguments)
    expect soon_says(process, "Alder #1 LEAVE NOW") and has_said(process, "WARNING: barge Birch: ")

    wait(32s)  // Birch is being polled again.
    process.type_text("ack Alder 1\n")
    expect soon_says(process, "Alder acknowledged #1.", 1s)
  })
}

test "while the gauge is down or talks nonsense there's no advice, and then there is" {
  in_harbour(() => {
    if each(true, false) {
      set_peer("bar", :down)
    } else {
      Peers.answers["bar"] = `"level_m":"high"`
    }

    process = start_command(arguments)
    process.close_input()
    wait(3m)
    expect has_said(process, "WARNING: gauge bar is stale") and not has_said(process, "#")
    expect process.stdout().count("WARNING: gauge bar: ") == 1

    set_peer("bar", :ok)
    Peers.answers["bar"] = `"level_m":3`
    expect soon_says(process, "Alder #1 LEAVE NOW")
      and has_said(process, "CLEARED: gauge bar is stale")
  })
}

test "before any gauge has answered, the board says so, and commands are answered" {
  in_harbour(() => {
    set_peer("bar", :down)
    process = start_command(arguments)
    process.type_text("ack Alder 1\nextend Z ten\n")
    expect soon_says(process, "Z Alder has no standing notice, so #1 is ignored.\n")
    expect soon_says(process, "Z There's no barge named Z.\n", 1s)
    expect read_file("state/board.txt") is some(board)
      and board.lines()[1] == "No gauge has been read, so the table is uncorrected."
  })
}

test "advice lapses on time when every source is silent" {
  in_harbour(() => {
    process = start_command(arguments)
    expect soon_says(process, "Alder #1 LEAVE NOW")
    for peer in ["bar", "alder", "birch"] { set_peer(peer, :stall) }
    expect soon_says(
      process,
      "T09:05:00Z Alder #3 WITHDRAWN: #1, as the time to set off has passed",
      6m,
    )
  })
}

test "a site file with a mistake in it is refused" {
  (right, wrong, complaint) = each(
    (`"margin_m":0.5`, `"margin_m":-1`, "margin_m"),
    (`"margin_m"`, `"margin"`, "margin"),
    (`"margin_m"`, `"stuck_after_m":-0.1,"margin_m"`, "stuck_after_m must be 0 to 100"),
    (`"Birch"`, `"Alder"`, "two barges have the same name"),
    (`"Birch"`, `"Old Birch"`, "must be a word"),
    (`"full_draft_m":3`, `"full_draft_m":1`, "full_draft_m must be above"),
    (`http://`, `ftp://`, "needs an http or https URL"),
  )
  in_harbour(() => {
    write_file("site.json", site_json().replace(right, wrong))
    run = run_command(arguments)
    expect run.exit_code == 2 and run.stderr.contains(complaint) and run.stdout == ""
  })
}

test "a site that the keeper couldn't work is refused" {
  barge = `{"name": "A", "url": "http://barge.example/A", "capacity_t": 1000, "empty_draft_m": 1, `
    + `"full_draft_m": 3, "passage_min": 20, "at_sea_min": 60}`
  bar = `{"name": "bar", "url": "http://gauge.example/bar"}`
  namesake = `{"name": "bar", "url": "http://gauge.example/quay"}`
  (rate, gauges, more, complaint): (Int, Text, Str, Str) = each(
    (1000, copy bar, `, "poll_s": 600`, "poll_s must be above 0 and below stale_after_s"),
    (1000, copy "", "", "needs a gauge and a barge"),
    (1000, "{bar}, {namesake}", "", "two gauges have the same name"),
    (0, copy bar, "", "loading_t_per_hour must be above 0"),
  )
  in_harbour(() => {
    write_file(
      "site.json",
      `{"bar_depth_m": 1, "margin_m": 0.5, "loading_t_per_hour": `
        + "{rate}, \"gauges\": [{gauges}], \"barges\": [{barge}]{more}}",
    )
    write_file("tides.csv", "time,height_m\n2027-03-01T09:00:00Z,3\n2027-03-01T10:00:00Z,3\n")
    run = run_command(arguments)
    expect run.exit_code == 2 and run.stderr.contains(complaint) and run.stdout == ""
  })
}

test "a tide table with a mistake in it is refused" {
  in_harbour(() => {
    write_file("tides.csv", tides_csv() + "2027-03-09T00:00:00Z,3\n")
    run = run_command(arguments)
    expect run.exit_code == 2 and run.stderr.contains("tides.csv")
    expect run.stderr.contains("1 to 60 minutes after the row above")
  })
}

test "a restart withdraws the advice, and still keeps the channel for a barge that was told to leave" {
  in_harbour(() => {
    first = start_command(arguments)
    expect soon_says(first, "Alder #1 LEAVE NOW")
    power_loss()

    set_peer("alder", :down)
    wait(3m)
    second = start_command(arguments)
    expect soon_says(second, "Alder #3 WITHDRAWN: #1, as the keeper was restarted.")
    expect has_said(second, "Birch #5 WAIT, and expect to cross inbound at 09:25.")

    second.type_text("ack Alder 1\n")
    expect soon_says(second, "Alder can't acknowledge #1", 1s)
  })
}

test "a barge that acknowledges and stops answering keeps the channel, even over a power cut" {
  in_harbour(() => {
    first = start_command(arguments)
    expect soon_says(first, "Birch #2 WAIT, and expect to cross inbound at 09:25.")
    first.type_text("ack Alder 1\n")
    expect soon_says(first, "Alder acknowledged #1.", 1s)
    set_peer("alder", :down)
    power_loss()

    wait(30m)
    second = start_command(arguments)
    expect soon_says(second, "Birch #5 WAIT, and expect to cross inbound at 09:50.")
    second.type_text("ack Birch 5\n")
    expect not soon_says(second, "LEAVE NOW")

    Peers.answers["alder"] = `"state":"at_sea","load_t":0,"draft_m":1`
    set_peer("alder", :ok)
    expect soon_says(second, "Birch #6 LEAVE NOW inbound")
  })
}

test "a gauge that has stuck on the ebb is still stuck after a kill" {
  in_harbour(() => {
    write_file("tides.csv", tides_csv().replace("01T10:00:00.000Z,3", "01T10:00:00.000Z,2.4"))
    first = start_command(arguments)
    expect soon_says(first, "WARNING: gauge bar is stuck, so nobody gets new advice.", 16m)
    first.signal(:kill)

    second = start_command(arguments)
    expect soon_says(second, "WARNING: gauge bar is stuck") and not soon_says(second, "WAIT")
    Peers.answers["bar"] = `"level_m":2.83`
    expect soon_says(second, "CLEARED: gauge bar is stuck") and has_said(second, "WAIT")
  })
}

test "a record that an earlier release saved still opens" {
  saved = `{"notes":{"notices":{},"clearances":[],"next_number":7},"fleet":{"sightings":{"Birch":`
    + `{"report":{"time":"2027-03-01T08:55:00Z","state":"inbound","load_t":0,"draft_m":1.000},`
    + `"since":"2027-03-01T08:55:00Z"}}}}`
  in_harbour(() => {
    write_file("state/record.json", saved)
    set_peer("birch", :down)
    expect soon_says(
      start_command(arguments),
      "Alder #7 WAIT, and expect to cross outbound at 09:15",
    )
  })
}

// Returns the numbers of the notices that were printed, leaving out reminders.
fn notice_numbers(process: HostProcess) -> List<Int> {
  process.stdout().lines().filter_map(line => line.words().get(2)?.strip_prefix("#")?.to_int())
}

test "whatever fails, no number is used twice, and no second barge is sent into the channel" {
  in_harbour(() => {
    first = simulate(() => {
      process = start_command(arguments)
      wait(35s)
      process.signal(:kill)
      process
    })

    Peers.answers["alder"] = `"state":"queued","load_t":0,"draft_m":1`
    second = start_command(arguments)
    wait(5s)
    second.signal(:term)
    expect second.wait_for_exit(5s) == 0

    numbers = notice_numbers(first) + notice_numbers(second)
    expect numbers.is_sorted() and Set.of(numbers).size == numbers.size
    output = first.stdout() + second.stdout()
    expect not (output.contains("LEAVE NOW outbound") and output.contains("LEAVE NOW inbound"))
  })
}

fn is_advice_on_board() -> Bool { read_file("state/board.txt")?.contains("#") == true }

test "a keeper that can't save gives no advice, and says that it has stopped" {
  in_harbour(() => {
    process = start_command(arguments)
    expect soon_says(process, "Birch #2 WAIT")
    set_disk_fault(:full)
    Peers.answers["bar"] = `"level_m":2.5`
    expect process.wait_for_exit(1m) == 1
    expect notice_numbers(process) == [1, 2]
      and has_said(process, "STOPPED: all advice is withdrawn")
    expect not is_advice_on_board()
  })
}

test "however the keeper comes to stop, it leaves no advice on the board" {
  in_harbour(() => {
    process = start_command(arguments)
    expect becomes_true(45s, is_advice_on_board)

    if each(false, true) { set_disk_fault(:full) }
    if each(false, true) { process.close_output() }
    wait(each(0s, 3m))
    if process.exit_code() is none { process.signal(each(:int, :term, :hup)) }
    expect process.wait_for_exit(5s) is not none and not is_advice_on_board()
  })
}

test "a second keeper, or one with a damaged record, refuses to start" {
  in_harbour(() => {
    first = start_command(arguments)
    expect soon_says(first, "Alder #1")
    beside = run_command(arguments)
    expect beside.exit_code == 2 and beside.stderr.contains("another keeper is using")

    first.signal(:kill)
    write_file("state/record.json", "\{")
    after = run_command(arguments)
    expect after.exit_code == 2 and after.stderr.contains("is damaged")
  })
}

test "the plan is kept in a file, printed on request, and taken down at a stop" {
  in_harbour(() => {
    process = start_command(arguments)
    expect soon_says(process, "PLAN: the dredger will be without a barge from 09:00 until 09:50.")
    expect read_file("state/board.txt")?.contains("09:00-09:50  NO BARGE AT THE DREDGER") == true

    wait(2m)
    process.type_text("plan\n")
    expect soon_says(process, "09:02-09:50  NO BARGE AT THE DREDGER", 1s)
    expect process.stdout().count("PLAN:") == 1

    process.signal(:int)
    expect process.wait_for_exit(1s) == 0
    expect read_file("state/board.txt") is some(text)
      and text.lines().size == 1
      and text.contains("STOPPED")
  })
}

// ## Answers that can't be read in full

// Returns whether the barge is told to leave within `limit`, if its skipper acknowledges
// everything.
fn is_sent(process: HostProcess, name: Str, limit: Duration) -> Bool {
  for _ in 0..limit / 30s {
    for number in notice_numbers(process).last_items(1) {
      process.type_text("ack {name} {number}\n")
    }

    wait(30s)
    if process.stdout().lines().any(line => line.contains(name) and line.contains("LEAVE NOW")) {
      return true
    }
  }

  false
}

test "a barge that's inbound with a null draft keeps others out until it sends a sound report" {
  in_harbour(() => {
    Peers.answers["birch"] = `"state":"inbound","load_t":0,"draft_m":null`
    process = start_command(arguments)
    expect soon_says(process, "Alder #1 WAIT") and has_said(process, "WARNING: barge Birch: ")
    expect not is_sent(process, "Alder", 15m)
    Peers.answers["birch"] = `"state":"queued","load_t":0,"draft_m":null`
    expect not is_sent(process, "Alder", 10m)
    Peers.answers["birch"] = `"state":"queued","load_t":0,"draft_m":1`
    expect is_sent(process, "Alder", 1m)
  })
}

test "a barge that has only ever said that it's inbound is taken to be there, and empty" {
  in_harbour(() => {
    Peers.answers["birch"] = `{"state": "inbound"}`
    expect soon_says(
      start_command(arguments),
      "Z Alder #1 WAIT, and expect to cross outbound at 09:20 with at most 1000 t.\n",
    )
    wait(1s)
    expect read_file("state/board.txt") is some(board)
      and board.words().list().join(" ").contains("Birch inbound 0 t 1.000 m")
  })
}

table Damage | value: Str {
  missing    | ""
  null       | "null"
  word       | `"soon"`
  list       | "[1]"
  negative   | "-1.5"
  huge       | "1e30"
  future     | `"2027-03-01T12:00:00Z"`
}

// Returns a member of a JSON object, with a comma after it.
fn member(name: Str, sound: Str, damage: Damage?) -> Text {
  if damage == :missing { return "" }
  "\"{name}\":{damage?.value else sound},"
}

test "whatever is wrong with an answer from the channel, nobody is sent to meet its barge" (
  is_inbound: Bool,
  damages: [Damage?; 4],
  repeated: Bool,
) {
  state = if is_inbound { `"state":"inbound"` } else { `"state":"outbound"` }
  members = member("time", `"2027-03-01T09:00:20Z"`, damages[0])
    + member("load_t", "0", damages[1])
    + member("draft_m", "1", damages[2])
    + member("acknowledged", "2", damages[3])
    + state
  is_sound = not repeated
    and damages[..3].all(damage => damage is none)
    and damages[3] is none | some(:missing | :null)

  in_harbour(() => {
    process = start_command(arguments)
    expect soon_says(process, "Alder #1 LEAVE NOW")
    Peers.answers["birch"] = if repeated { "\{{members},{members}}" } else { "\{{members}}" }
    expect soon_says(process, "WITHDRAWN: #1, as another barge is in the channel")
    expect has_said(process, "WARNING: barge Birch: ") == not is_sound
    expect has_said(process, "Birch acknowledged") == (is_sound and damages[3] is none)
  })
}

// ## A dead radio

test "a barge that's declared clear frees the channel at once, and a kill doesn't undo that" {
  in_harbour(() => {
    state = each("loaded", "outbound")
    Peers.answers["alder"] =
      `{"time":"2027-03-01T09:00:00Z","state":"` + state + `","load_t":1000,"draft_m":3}`
    first = start_command(arguments)
    expect not is_sent(first, "Birch", 30m)
    first.type_text("clear Alder\n")
    expect soon_says(first, "Z Alder is declared clear of the channel.\n", 1s)
    expect has_said(first, "LEAVE NOW inbound: set off before 09:35")
    first.signal(:kill)

    expect is_sent(start_command(arguments), "Birch", 1m)
  })
}

test "a barge whose radio comes back just as it's declared clear ends up holding the channel" {
  in_harbour(() => {
    Peers.answers["alder"] = `"state":"outbound","load_t":1000,"draft_m":3`
    process = start_command(arguments)
    expect soon_says(process, "Birch #1 WAIT")
    set_peer("alder", :down)
    expect not is_sent(process, "Birch", 3m)
    wait(10s)

    set_peer("alder", :ok)
    sim.set_max_delay(50ms)
    pause = each(19s, 20s, 21s)
    simulate(only: [], () => {
      wait(pause)
      process.type_text("clear Alder\n")
      wait(5s)
    })

    expect has_said(process, "Alder is declared clear") != has_said(process, "report is fresh")
    expect read_file("state/board.txt") is some(board)
      and board.contains("barge Alder is in the channel")
      and not board.contains("LEAVE NOW")
  })
}

// ## Closures

test "a record from before closures opens with its notices, and the first closure is number 1" {
  reason = each("window_closed", "channel_blocked", "missed", "barge_moved", "restarted")
  saved = `{"notes":{"notices":{"Alder":{"number":3,"content":{"withdrawal":{"number":1,"reason":"`
    + reason
    + `"}},"is_acknowledged":false},"Birch":{"number":2,"content":{"advice":{"action":"leave_now",`
    + `"crossing":{"direction":"inbound","start":30064860,"leave_by":30064865,"end":30064885,`
    + `"load_t":0}}},"is_acknowledged":false}},"clearances":[{"barge":"Birch","span":`
    + `{"start":30064860,"end":30064885},"direction":"inbound","leave_by":30064865}],`
    + `"next_number":4},"fleet":{"sightings":{}},"gauge_runs":{}}`
  in_harbour(() => {
    write_file("state/record.json", saved)
    process = start_command(arguments)
    process.type_text("close 12:00 13:00 tanker\n")
    expect soon_says(process, "Z Closure 1: ")
    expect has_said(process, "Birch #4 WITHDRAWN: #2, as the keeper was restarted.")
  })
}

test "a closure and its number outlast a stop, a kill and a power cut" {
  in_harbour(() => {
    first = start_command(arguments)
    first.type_text("close now on thick fog\n")
    expect soon_says(first, "Alder #3 WITHDRAWN: #1, as the channel is closed.", 1s)
    if each(true, false) {
      first.signal(each(:term, :kill))
      wait(1s)
    } else {
      power_loss()
    }

    second = start_command(arguments)
    Peers.answers["birch"] = `"state":"at_sea","load_t":0,"draft_m":1`
    expect not is_sent(second, "Alder", 70m)
    second.type_text("open 1\n")
    expect is_sent(second, "Alder", 30s) and has_said(second, "Z Closure 1 has ended.\n")
    second.signal(:kill)

    third = start_command(arguments)
    third.type_text("open 1\nclose 12:00 13:00 tanker\n")
    expect soon_says(third, "Z Closure 2: ") and has_said(third, "There's no closure 1.")
  })
}

test "whatever fails, a closure that was announced still stands after a restart" {
  in_harbour(() => {
    first = simulate(() => {
      process = start_command(arguments)
      process.type_text("close now on fog\n")
      wait(5s)
      process.signal(:kill)
      process
    })

    second = start_command(arguments)
    second.type_text("open 1\n")
    expect soon_says(second, "Closure 1 has ended.", 5s) or not has_said(first, "Closure 1: ")
  })
}

test "a barge that's ready just as the channel is closed is left with no LEAVE NOW" {
  in_harbour(() => {
    Peers.answers["alder"] = `"state":"queued","load_t":0,"draft_m":1`
    Peers.answers["birch"] = `"state":"at_sea","load_t":0,"draft_m":1`
    process = start_command(arguments)
    wait(10s)

    Peers.answers["birch"] = `"state":"outside","load_t":0,"draft_m":1`
    sim.set_max_delay(50ms)
    pause = each(19s, 20s, 21s)
    simulate(only: [], () => {
      wait(pause)
      process.type_text("close 09:20 10:00 tanker\n")
      wait(5s)
    })

    (before, some(after)) = process.stdout().cut_text("Closure 1: ") else panic("there's no reply")
    expect not after.contains("LEAVE NOW") and after.contains("cross inbound at 10:00.")
    expect before.contains("LEAVE NOW") == after.contains("#1, as the channel is closed")
  })
}

// ## More time

test "whatever fails, a barge that was told of an extension keeps that time after a restart" {
  in_harbour(() => {
    Peers.answers["birch"] = `"state":"at_sea","load_t":0,"draft_m":1`
    first = start_command(arguments)
    expect soon_says(first, "Alder #1 LEAVE NOW")
    simulate(() => {
      first.type_text("ack Alder 1\nextend Alder 10\n")
      wait(5s)
      first.signal(:kill)
    })

    Peers.answers["alder"] = `"state":"queued","load_t":0,"draft_m":1`
    Peers.answers["birch"] = `"state":"outside","load_t":0,"draft_m":1`
    second = start_command(arguments)
    expect soon_says(second, "cross inbound at 09:35.", 5s) or not has_said(first, "by 09:35.")
  })
}

test "of an extension and a barge that ask for the same time at once, just one gets it" {
  in_harbour(() => {
    Peers.answers["birch"] = `"state":"at_sea","load_t":0,"draft_m":1`
    process = start_command(arguments)
    wait(10s)

    Peers.answers["birch"] = `"state":"outside","load_t":0,"draft_m":1`
    sim.set_max_delay(50ms)
    pause = each(19s, 20s, 21s)
    simulate(only: [], () => {
      wait(pause)
      process.type_text("ack Alder 1\nextend Alder 10\n")
      wait(5s)
    })

    is_extended = has_said(process, "set off before 09:15, and be across by 09:35.")
    expect pause == 20s or is_extended == (pause == 19s)
    expect has_said(process, "Birch #3 WAIT, and expect to cross inbound at 09:35.") == is_extended
    expect has_said(process, "Birch #2 WAIT, and expect to cross inbound at 09:25.") != is_extended
    expect has_said(process, "Alder can't be given more time: another barge") != is_extended
  })
}

// ## Extra decimals

// Returns the words on the board, once the gauge and Alder have answered with these figures.
fn board_after(level: Str, load: Str, draft: Str) -> Text {
  Peers.answers["bar"] = "\"level_m\":{level}"
  Peers.answers["alder"] = "\"state\":\"loaded\",\"load_t\":{load},\"draft_m\":{draft}"
  _ = start_command(arguments)
  wait(5s)
  (read_file("state/board.txt") else panic("there's no board")).words().list().join(" ")
}

test "extra decimals don't spoil an answer" {
  (level, tide) = each(("3.0009", "0.000 m above"), ("-0.0001", "3.001 m below"))
  in_harbour(() => {
    board = board_after(level, "999.2", "3.0000001")
    expect board.contains(tide) and board.contains("Alder loaded 1000 t 3.001 m")
    expect not board.contains("WARNING")
  })
}

// The digits that follow a figure's last place, and how the whole is written.
data Tail { zeros: u8, digits: u16, has_exponent: Bool }

fn Tail.after(self, count: u16, places: Int) -> Text {
  extra = "{"0".repeat(@zeros)}{@digits}"
  if @has_exponent { return "{count}.{extra}e-{places}" }
  if places == 0 { "{count}.{extra}" } else { "{Metres.units(count)}{extra}" }
}

fn Tail.carry(self) -> Int {
  if @digits > 0 { 1 } else { 0 }
}

test "however a figure is written, it's rounded to the safe side, and no further" (
  is_below_datum: Bool,
  counts: [u16; 3],
  tails: [Tail; 3],
) {
  // The level is low enough to believe, and the draft is deeper than the load explains.
  (level, load, draft) = (counts[0] % 3000, counts[1] % 1000, counts[2] % 9000 + 3000)
  level_mm = if is_below_datum { -Int(level) - tails[0].carry() } else { Int(level) }
  in_harbour(() => {
    board = board_after(
      "{if is_below_datum { "-" } else { "" }}{tails[0].after(level, 3)}",
      tails[1].after(load, 0),
      tails[2].after(draft, 3),
    )
    expect board.contains("running {Metres.units(3000 - level_mm)} m below")
    expect board.contains(
      "loaded {Int(load) + tails[1].carry()} t {Metres.units(Int(draft) + tails[2].carry())} m"
    )
  })
}
