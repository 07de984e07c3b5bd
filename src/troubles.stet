// What's wrong with each source's answers, for as long as it lasts.
import ./events { Source }
import ./fleet { Answer, Fate }

pub type Troubles {
  // What was wrong with each source's last answer, if anything.
  faults: Map<Source, Text> = Map(),
  // The barges that entered the channel by a backdated answer, until their dates have caught up.
  set_back_clocks: Set<Text> = Set(),
}

pub fn Troubles.new() -> Troubles { Troubles {} }

pub fn Troubles.note_fault(edit self, source: Source, fault: Str) { @faults[source] = fault }

pub fn Troubles.note_no_fault(edit self, source: Source) { @faults.swap_remove(source) }

pub fn Troubles.note_answer(edit self, name: Str, answer: Answer, fate: Fate) {
  if fate.is_clock_back == true { @set_back_clocks.add(name) }
  if fate.is_clock_back == false { @set_back_clocks.swap_remove(name) }

  if answer is :faulty(_, fault) {
    @note_fault(:barge(name), fault)
  } else if fate is :ahead | :entry_ahead {
    @note_fault(:barge(name), "its report is dated in the future")
  } else {
    @note_no_fault(:barge(name))
  }
}

pub fn Troubles.warnings(self) -> List<Text> {
  @faults.map((source, fault) => "{source.label()}: {fault}") + @set_back_clocks.map(
    name => "barge {name}: its clock has gone back, as its answer is dated before its last report"
  )
}
