// The loading limits that skippers have agreed to. Between reports a barge is supposed to fill at
// the dredger's full rate, but only up to its limit here. A restart ends that trust, so these
// aren't saved.
import ./book { Book }
import ./fleet { Fleet }
import ./rules
import ./site { Tonnes }

pub type Limits { pub readonly by_barge: Map<Text, Tonnes> = Map() }

pub fn Limits.new() -> Limits { Limits {} }

// Each barge that has a limit was last reported loading, with no more than that.
pub spec fn Limits.are_kept_by(self, fleet: Fleet) -> Bool {
  every name, limit in @by_barge { is_loading_within(fleet, name, limit) }
}

// Sets the barge's limit by the advice that its skipper has just acknowledged, if that's outbound.
pub fn Limits.agree(edit self, name: Str, notes: Book, fleet: Fleet) {
  limit = advised_limit(notes, name) else return
  @by_barge[name] = limit
  @end_unless_kept(name, fleet)
}

// A skipper may load up to a higher limit before acknowledging it.
pub fn Limits.raise(edit self, notes: Book) {
  claim rules.follows_higher_limits(old self, self, notes)

  for name, edit agreed in @by_barge {
    if advised_limit(notes, name) is some(limit) { agreed = max(agreed, limit) }
  }
}

// A report of a greater load, or of any state but `loading`, ends a limit.
pub fn Limits.end_unless_kept(edit self, name: Str, fleet: Fleet) {
  if @by_barge.get(name) is some(limit) and not is_loading_within(fleet, name, limit) {
    @by_barge.swap_remove(name)
  }
}

fn advised_limit(notes: Book, name: Str) -> Tonnes? {
  crossing = (try notes.advice_for(name)).crossing
  if crossing.direction == :outbound { crossing.load_t } else { none }
}

fn is_loading_within(fleet: Fleet, name: Str, limit: Tonnes) -> Bool {
  fleet.sightings.get(name)?.report is some(report)
    and report.state == :loading
    and report.load_t <= limit
}
