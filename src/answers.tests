import ./units

test "each field that can be read is salvaged from an answer from the channel" {
  expect salvage(`{"time":"1970-01-01T00:05:00Z","state":"inbound","load_t":3,"draft_m":null}`)
    == Fragment { state: :inbound, time: units.moment_of(5), load_t: 3 }
  expect salvage(`{"time":300,"state":"outbound","load_t":-1,"draft_m":2.5}`)
    == Fragment { state: :outbound, draft_m: 2.5 }
}

test "an answer that gives several states is in the channel if any of them is" {
  expect salvage(`{"state":null,"state":"inbound","state":"queued"}`)
    == Fragment { state: :inbound }
}

test "nothing is salvaged from any other answer" {
  answer = each(
    `{"state":"queued"}`,
    `{"state":"Inbound"}`,
    `{"was":"inbound","next":{"state":"inbound"}}`,
    `["inbound"]`,
    `{"state":"inbound"`,
    "",
  )
  expect salvage(answer) is none
}
