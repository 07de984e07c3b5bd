// What the keeper can be told while it runs, and by whom.
import ./fleet { Answer }
import ./gauges { Reading }

pub type Source = gauge(Text) | barge(Text)

pub fn Source.label(self) -> Text {
  match self {
    :gauge(name) => "gauge {name}"
    :barge(name) => "barge {name}"
  }
}

pub type Event =
  | reading(gauge: Text, Reading)
  | answer(barge: Text, Answer)
  | no_answer(Source, reason: Text)
  | command(Text)  // a line that the operator typed
