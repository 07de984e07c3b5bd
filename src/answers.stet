// Reads what the sources answer.
import json
import ./fleet { Fragment, Phase }
import ./site { Length, Tonnes }

// Returns what can be read of a barge's faulty answer, if it's JSON that puts it in the channel.
pub fn salvage(body: [u8]) -> Fragment? {
  lenient = json.Options { allow_duplicates: true, keep_deeper_raw: true }
  answer = json.parse_with(body, lenient) catch _ { return none }
  for member in try answer.root().as_object() {
    if member.name != "state" { continue }
    state = Phase.from_name(member.value.as_text() else continue) else continue
    if state.makes is none { continue }
    return Fragment {
      state,
      time: json.try_decode<Moment>(answer.at("time").json()),
      load_t: json.try_decode<Tonnes>(answer.at("load_t").json()),
      draft_m: json.try_decode<Length>(answer.at("draft_m").json()),
    }
  }

  none
}
