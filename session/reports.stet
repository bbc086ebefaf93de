// What the latest round agreed, and the reports that tell the application what to run of it.
part of offers

// Returns the agreed terms of one channel, or none if it isn't agreed.
pub fn Session.terms(self, name: Str) -> Terms? {
  claim never panics

  // They follow from the two lists of the latest round, whatever has been edited or offered since.
  claim match (@agreement.offer.channels.get(name), @agreement.answer.channels.get(name)) {
    (some(offered), some(answered)) => if @agreement.offerer == @role {
      result == channels.agree(offered, answered)
    } else {
      result == channels.agree(answered, offered)
    }
    else => result is none
  }

  @agreement.terms_for(@role, name)
}

// Returns every agreed channel, including those that are paused.
pub fn Session.agreed(self) -> Map<Text, Terms> {
  claim never panics
  claim every name: Text { result.get(name) == @terms(name) }

  var agreed = Map<Text, Terms>()
  for name, _ in @agreement.offer.channels {
    if @terms(name) is some(terms) { agreed[name] = terms }
  }

  agreed
}

// Returns the names that both ends listed in the latest round, but with no format in common.
pub fn Session.mismatches(self) -> List<Text> {
  claim never panics
  claim every name: Text {
    result.has(name)
      == (@agreement.offer.channels.get(name) is some(offered)
        and @agreement.answer.channels.get(name) is some(answered)
        and every format in offered.formats { not answered.formats.has(format) })
  }

  claim result.all_distinct(name => name)

  @agreement.offer.channels.keys()
    .filter(name => @agreement.answer.channels.has(name) and @terms(name) is none)
}

// Returns the channels to stop, change and start since the last call, in that order. One that
// either end has ended meanwhile is stopped, and is started too if it may run again by now.
pub fn Session.take_changes(edit self) -> List<Change> {
  claim never panics
  claim identical(self, Session { ..old self, running: @running, to_stop: Set() })
  claim changes.are_the_differences(result, old @running, @running, old @to_stop)
  claim changes.are_in_order(result) and changes.repeat_only_to_start_anew(result)

  // Nothing runs that isn't agreed, or that the user has paused or removed.
  claim every name, terms in @running { @may_run(name, terms) }

  // Nor does anything whose ending is pending or awaits our answer, even if it's wanted again.
  claim every name, _ in @running { not @endings.has(name) and not @ended_in_offer.has(name) }

  // Nothing begins to send or receive in a format that the user doesn't accept now.
  claim every name, terms in @running { (old self).begins_only_what_it_accepts(name, terms) }

  // And all the rest runs, whatever is being negotiated.
  claim every name: Text { @running.get(name) == (old self).spec_terms_to_run(name) }

  var next = Map<Text, Terms>()
  for name, _ in @agreement.offer.channels {
    if @terms_to_run(name) is some(terms) { next[name] = terms }
  }

  ended = replace(edit @to_stop, Set())
  changes.between(replace(edit @running, next), @running, ended)
}

// Starting takes the peer's consent, but stopping doesn't. So a pause or a removal takes effect at
// once, and a microphone doesn't stay open while an answer is slow. What our offer gives up stays
// off even if it's wanted again, since the peer may have answered and shut it down already.
fn Session.terms_to_run(self, name: Str) -> Terms? {
  claim result == @spec_terms_to_run(name)

  // Until an ending is answered, the agreement may rest on a consent that the ending takes away.
  if @endings.has(name) or @ended_in_offer.has(name) { return none }

  wanted = try @desired.get(name)
  agreed = (try @terms(name)).limited_to(wanted.direction)
  running = if @to_stop.has(name) { none } else { @running.get(name) }
  terms = Terms {
    sends: format_to_run(agreed.sends, running?.sends, wanted),
    receives: format_to_run(agreed.receives, running?.receives, wanted),
  }

  offer = @our_offer else return terms
  terms.limited_to((try offer.channels.get(name)).direction)
}

// The agreement may hold a format that the user has since dropped. What already runs in it carries
// on, so that a change of format leaves no gap, but nothing begins in it.
fn format_to_run(agreed: Text?, running: Text?, wanted: Channel) -> Text? {
  format = try agreed
  if running == format or wanted.formats.has(format) { format } else { none }
}

// The agreed terms, less whatever either end is ending or our desired list or unanswered offer does
// without, and less any way that would have to begin in a format that we've dropped.
internal spec fn Session.spec_terms_to_run(self, name: Text) -> Terms? {
  if @endings.get(name) is not none or @ended_in_offer.has(name) { return none }
  agreed = try @terms(name)
  wanted = try @desired.get(name)
  offered = if @our_offer is some(offer) { try offer.channels.get(name) } else { wanted }
  may_send = wants_to_send(wanted) and wants_to_send(offered)
  may_receive = wants_to_receive(wanted) and wants_to_receive(offered)
  has_format_to_send = agreed.sends == @still_running(name)?.sends
    or any format in wanted.formats { agreed.sends == format }
  has_format_to_receive = agreed.receives == @still_running(name)?.receives
    or any format in wanted.formats { agreed.receives == format }
  Terms {
    sends: if may_send and has_format_to_send { agreed.sends } else { none },
    receives: if may_receive and has_format_to_receive { agreed.receives } else { none },
  }
}

// What the application runs under this name, unless that has been ended. What follows an ending
// begins anew.
spec fn Session.still_running(self, name: Text) -> Terms? {
  if @to_stop.has(name) { none } else { @running.get(name) }
}

spec fn Session.may_run(self, name: Text, terms: Terms) -> Bool {
  @terms(name) is some(agreed)
    and @desired.get(name) is some(wanted)
    and (terms.sends is none
      or (terms.sends == agreed.sends and wanted.direction is :both_ways | :send_only))
    and (terms.receives is none
      or (terms.receives == agreed.receives and wanted.direction is :both_ways | :receive_only))
}

spec fn Session.begins_only_what_it_accepts(self, name: Text, terms: Terms) -> Bool {
  wanted = @desired.get(name) else return false
  before = @still_running(name)
  (if terms.sends is some(format) and before?.sends != format { wanted.formats.has(format) })
    and if terms.receives is some(format) and before?.receives != format {
      wanted.formats.has(format)
    }
}
