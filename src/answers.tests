test "a gauge's answer is read as the README gives it" {
  answer = `{"time": "1970-01-01T13:00:00+01:00", "level_m": 3.12}`
  expect json.decode<FromGauge>(answer).reading()
    == Reading { time: units.moment_of(720), level_m: 3.12 }
}

test "a barge's answer is read as the README gives it" {
  answer = `{"time": "1970-01-01T09:00:00Z", "state": "loading", "load_t": 400, "draft_m": 1.8, "acknowledged": 4}`
  time = units.moment_of(540)
  expect json.decode<FromBarge>(answer).report()
    == Report { time, state: :loading, load_t: 400, draft_m: 1.8, acknowledged: 4 }
}

test "a figure has to be a number that's in range once it's rounded" {
  expect level("100.0009") == 100 and level("-100.0001") is none and level("-5e-324") == -0.001
  expect draft("-0.0009") == 0 and draft("100.0001") is none and draft(`"1.5"`) == 1.5
  expect load("1e3") == 1000 and load("1000000.1") is none and load(`"5"`) is none

  figure = each("null", "[1]", `""`, `"NaN"`, "1e99999999999999999999", "9223372036854775807.5")
  expect level(figure) is none and draft(figure) is none and load(figure) is none
}

test "each field that can be read is salvaged from an answer from the channel" {
  expect salvage(`{"time":"1970-01-01T00:05:00Z","state":"inbound","load_t":3,"draft_m":null}`)
    == Fragment { state: :inbound, time: units.moment_of(5), load_t: 3 }
  expect salvage(`{"time":300,"state":"outbound","load_t":-1,"draft_m":2.5}`)
    == Fragment { state: :outbound, draft_m: 2.5 }
}

test "an answer that gives several states is in the channel if any of them is" {
  expect salvage(`{"state":null,"state":"inbound","state":"queued"}`)
    == Fragment { state: :inbound }
}

test "nothing is salvaged from any other answer" {
  answer = each(
    `{"state":"queued"}`,
    `{"state":"Inbound"}`,
    `{"was":"inbound","next":{"state":"inbound"}}`,
    `["inbound"]`,
    `{"state":"inbound"`,
    "",
  )
  expect salvage(answer) is none
}
