// Carries out what the operator types, and replies to it.
part of keeper

fn Keeper.obey(edit self, line: Str, now: Moment) {
  words = line.words().list()
  match words {
    [] => {}
    ["plan"] => @is_plan_wanted = true
    ["ack", name, digits] if digits.trim_prefix("#").to_int() is some(number) =>
      @acknowledge(name, number)
    ["extend", name, digits] => @extend(name, digits, now)
    ["clear", name] => @declare_clear(name, now)
    ["close", ..] => @close_channel(words[1..], now)
    ["open", digits] if digits.to_int() is some(number) => @end_closure(number)
    else => @bulletin.say(wording.help)
  }
}

fn Keeper.close_channel(edit self, words: [Str], now: Moment) {
  claim if last Closure.parse returned typed {
    @known.closures.standing.get(old @known.closures.next_number) == typed
  } else {
    identical(@known.closures, old @known.closures)
  }

  closure = Closure.parse(words, units.minute_of(now)) catch fault {
    return @bulletin.say(wording.closure_refused(fault))
  }

  number = @known.closures.add(closure)
  @bulletin.say(wording.closure_line(number, closure))
}

fn Keeper.end_closure(edit self, number: Int) {
  if not @known.closures.end(number) { return @bulletin.say(wording.no_such_closure(number)) }
  @bulletin.say(wording.closure_ended(number))
}

fn Keeper.acknowledge(edit self, name: Str, number: Int) {
  if not @known.is_barge(name) { return @bulletin.say(wording.no_such_barge(name)) }
  receipt = @notes.acknowledge(name, number)
  if receipt == :accepted { @known.agree_to_limit(name, @notes) }
  @bulletin.say(wording.receipt_line(name, number, receipt, @notes.notices.get(name)))
}

fn Keeper.extend(edit self, name: Str, digits: Str, now: Moment) {
  if not @known.is_barge(name) { return @bulletin.say(wording.no_such_barge(name)) }

  facts = Situation(@known, now)
  notice = extension.grant(edit @notes, name, digits, facts) catch refusal {
    return @bulletin.say(wording.extension_refused(name, refusal))
  }

  @bulletin.tell([(copy name, notice)], now)
}

fn Keeper.declare_clear(edit self, name: Str, now: Moment) {
  if not @known.is_barge(name) { return @bulletin.say(wording.no_such_barge(name)) }
  declaration.accept(edit @known, edit @notes, name, now) catch refusal {
    return @bulletin.say(wording.declaration_refused(name, refusal))
  }

  @bulletin.say(wording.declared_clear(name))
}
