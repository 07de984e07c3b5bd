// The adviser and its book without the rest of the keeper, for the tests that look at advice and
// plans as values. Nothing is printed, and no loading limit is ever taken as agreed.
import ./adviser
import ./book { Book }
import ./fleet { Report }
import ./gauges { Reading }
import ./knowledge { Knowledge }
import ./samples
import ./situation { Situation }
import ./units { Metres }

// By default the table says that the tide stands at 3 m, enough for a full barge by 0.5 m.
pub data Desk {
  known: Knowledge = Knowledge(samples.harbour(), samples.flat_tide(3)),
  notes: Book = Book.new(),
  now: Moment = Moment.epoch(),
}

pub fn Desk.facts(self) -> Situation { Situation(@known, @now) }

pub fn Desk.think(edit self) {
  _ = adviser.revise(edit @notes, Situation(@known, @now), is_closure_renewed: false)
}

// Every gauge reads that level at the top of the present minute.
pub fn Desk.note_level(edit self, level_m: Metres) {
  reading = Reading { time: @now.round_down(1m), level_m }
  for gauge in @known.harbour.gauges {
    @known.gauges.record(gauge.name, reading, @known.harbour, @known.tides, @now)
  }
}

pub fn Desk.note_report(edit self, name: Str, report: Report) {
  _ = @known.record_answer(name, :sound(report), @now)
}
