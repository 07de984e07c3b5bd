// All that the keeper has been told, by its files, its sources and its operator. What it has
// advised is kept apart, in the book, so that the book can be changed while this is being read.
import ./closures { Closures }
import ./fleet { Fleet }
import ./gauges { Gauges }
import ./site { Site, Tonnes }
import ./tide { Table }

pub data Knowledge {
  harbour: Site,
  tides: Table,
  gauges: Gauges,
  fleet: Fleet,
  closures: Closures,
  // The load at which each barge's loading is taken to stop, since its skipper acknowledged a
  // limit. A restart ends that trust, so this isn't saved.
  agreed_limits: Map<Text, Tonnes> = Map(),
}

pub fn Knowledge.new(
  take harbour: Site,
  take tides: Table,
  take gauges: Gauges = Gauges.new(),
  take fleet: Fleet = Fleet.new(),
  take closures: Closures = Closures.new(),
) -> Knowledge {
  Knowledge { harbour, tides, gauges, fleet, closures }
}

pub fn Knowledge.is_barge(self, name: Str) -> Bool {
  @harbour.barges.any(barge => barge.name == name)
}
