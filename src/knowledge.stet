// All that the keeper has been told, by its files, its sources and its operator. What it has
// advised is kept apart, in the book, so that the book can be changed while this is being read.
import ./book { Book }
import ./closures { Closures }
import ./fleet { Answer, Fleet, Intake }
import ./gauges { Gauges }
import ./limits { Limits }
import ./site { Site }
import ./tide { Table }

// The fleet and the limits are only changed here, so that no limit outlasts a report that ends it.
pub type Knowledge {
  pub readonly harbour: Site,
  pub readonly tides: Table,
  pub gauges: Gauges,
  pub readonly fleet: Fleet,
  pub closures: Closures,
  pub readonly limits: Limits = Limits.new(),
}
  claim @limits.are_kept_by(@fleet)

pub fn Knowledge.new(
  take harbour: Site,
  take tides: Table,
  take gauges: Gauges = Gauges.new(),
  take fleet: Fleet = Fleet.new(),
  take closures: Closures = Closures.new(),
) -> Knowledge {
  Knowledge { harbour, tides, gauges, fleet, closures }
}

pub fn Knowledge.is_barge(self, name: Str) -> Bool {
  @harbour.barges.any(barge => barge.name == name)
}

pub fn Knowledge.record_answer(edit self, name: Str, answer: Answer, now: Moment) -> Intake {
  intake = @fleet.record(name, answer, now)
  @limits.end_unless_kept(name, @fleet)
  intake
}

pub fn Knowledge.declare_clear(edit self, name: Str) { @fleet.declare_clear(name) }

pub fn Knowledge.agree_to_limit(edit self, name: Str, notes: Book) {
  @limits.agree(name, notes, @fleet)
}

pub fn Knowledge.raise_limits(edit self, notes: Book) { @limits.raise(notes) }
