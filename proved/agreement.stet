// What two ends agree on, and that a channel which neither edits keeps running.
part of proved

pub data Call { polite: Session, impolite: Session, sent: List<Message> }

// Plays any history from two new sessions. What it claims of the end holds after each step too,
// since a history can stop anywhere.
pub fn play(starts: Starts, history: [(Role, Action)]) -> Call {
  // Neither end ever refuses a message from the other.
  claim succeeds

  claim if succeeds and result.polite.is_idle() and result.impolite.is_idle() {
    every name: Text { mirror_each_other(result.polite, result.impolite, name) }
  }

  claim if succeeds and result.polite.is_idle() and result.impolite.is_idle() {
    every name: Text {
      reflects_both_lists(result.polite, result.impolite, name)
        and reflects_both_lists(result.impolite, result.polite, name)
    }
  }

  claim succeeds and every name: Text {
    sends_by_consent(result.polite, name, result.sent)
      and sends_by_consent(result.impolite, name, result.sent)
  }

  // Once an end is idle, its reports hold nothing back from what's agreed.
  claim succeeds and every name: Text {
    runs_in_full(result.polite, name) and runs_in_full(result.impolite, name)
  }

  claim if succeeds and result.polite.is_idle() and result.impolite.is_idle() {
    knows_peers_list(result.polite, result.impolite)
      and knows_peers_list(result.impolite, result.polite)
  }

  // Once an end is idle, neither a new message nor a resent one has an ending to hold.
  claim succeeds and is_done_with_endings(result.polite) and is_done_with_endings(result.impolite)

  claim succeeds and are_a_pair(result.polite, result.impolite)
  claim succeeds
    and result.polite.role == :polite
    and in_step(result.polite, result.impolite, result.sent)

  var polite = starts.session(:polite), impolite = starts.session(:impolite), sent = List<Message>()
  for (role, action) in history {
    invariant polite.role == :polite and in_step(polite, impolite, sent)

    match role {
      :polite => act(edit polite, impolite, edit sent, action)
      :impolite => act(edit impolite, polite, edit sent, action)
    }
  }

  Call { polite, impolite, sent }
}

spec fn mirror_each_other(us: Session, them: Session, name: Text) -> Bool {
  match (us.terms(name), them.terms(name)) {
    (some(ours), some(theirs)) => ours.sends == theirs.receives and ours.receives == theirs.sends
    (none, none) => true
    else => false
  }
}

// Whether our terms follow from the two desired lists as they are now, so that no edit was lost.
spec fn reflects_both_lists(us: Session, them: Session, name: Text) -> Bool {
  match (us.desired.get(name), them.desired.get(name)) {
    (some(ours), some(theirs)) => us.terms(name) == agree(ours, theirs)
    else => us.terms(name) is none
  }
}

// If we send, the peer said that it would receive that format, in its half of the latest round that
// we completed. An offer that was rolled back is no such half.
spec fn sends_by_consent(us: Session, name: Text, sent: [Message]) -> Bool {
  format = us.terms(name)?.sends else return true
  any message in sent {
    is_peers_half(message, us)
      and message.channels.get(name) is some(channel)
      and channel.direction is :both_ways | :receive_only
      and channel.formats.has(format)
  }
}

spec fn runs_in_full(us: Session, name: Text) -> Bool {
  not us.is_idle() or us.spec_terms_to_run(name) == us.terms(name)
}

// Whether invitations come from the peer's list as it is now.
spec fn knows_peers_list(us: Session, them: Session) -> Bool {
  identical(us.spec_last_heard().channels, them.desired)
}

spec fn is_done_with_endings(us: Session) -> Bool {
  not us.is_idle()
    or (us.endings.is_empty()
      and (us.agreement.offerer == us.role or us.agreement.answer.endings.is_empty()))
}

// Once both ends are idle, a channel that neither edits runs on just as it was agreed, whatever
// else is offered, crossed or rolled back. That holds after any `later` steps, and so after each.
pub fn is_undisturbed(
  name: Text,
  starts: Starts,
  earlier: [(Role, Action)],
  later: [(Role, Action)],
) -> Bool {
  claim succeeds and result

  outset = play(starts, earlier)
  if not (outset.polite.is_idle() and outset.impolite.is_idle()) { return true }

  var polite = copy outset.polite, impolite = copy outset.impolite, sent = copy outset.sent
  _ = polite.take_changes()
  _ = impolite.take_changes()
  for (role, action) in later {
    invariant polite.role == :polite and in_step(polite, impolite, sent)
    invariant is_at_rest(name, polite, outset) and is_at_rest(name, impolite, outset)

    match role {
      :polite => act_around(name, edit polite, impolite, edit sent, action, outset)
      :impolite => act_around(name, edit impolite, polite, edit sent, action, outset)
    }
  }

  polite.running.get(name) == outset.polite.terms(name)
    and impolite.running.get(name) == outset.impolite.terms(name)
    and not polite.to_stop.has(name)
    and not impolite.to_stop.has(name)
}

// Takes the action, unless it edits the named channel.
fn act_around(
  name: Text,
  edit us: Session,
  them: Session,
  edit sent: List<Message>,
  action: Action,
  outset: Call,
) {
  proved require in_step(us, them, sent)
  proved require is_at_rest(name, us, outset) and is_at_rest(name, them, outset)
  claim succeeds and us.role == old us.role
  claim in_step(us, them, sent)
  claim is_at_rest(name, us, outset)

  if not is_edit(action, name, us) { act(edit us, them, edit sent, action) }
}

// A hold or a resumption only counts as editing the channels that it changes.
fn is_edit(action: Action, name: Text, us: Session) -> Bool {
  match action {
    :want(edited, _) | :set_direction(edited, _) | :remove(edited) | :end(edited, _) =>
      edited == name
    :hold => not us.is_on_hold() and us.desired.get(name) is some(now) and now.direction != :paused
    :resume => us.held?.get(name) is some(held) and us.desired.get(name) != held
    else => false
  }
}

// Whether every list that we hold says of this channel what it did at the outset, and it still
// runs.
spec fn is_at_rest(name: Text, us: Session, outset: Call) -> Bool {
  agreed = outset.polite.agreement
  ours = agreed.said_by(us.role).channels.get(name)
  identical(
    us.agreement.said_by(:polite).channels.get(name),
    agreed.said_by(:polite).channels.get(name),
  )
    and identical(
      us.agreement.said_by(:impolite).channels.get(name),
      agreed.said_by(:impolite).channels.get(name),
    )
    and identical(us.desired.get(name), ours)
    and (if us.our_offer is some(offer) { identical(offer.channels.get(name), ours) } else { true })
    and us.agreement.round >= agreed.round
    and us.running.get(name) == agreed.terms_for(us.role, name)
    and not us.endings.has(name)
    and not us.ended_in_offer.has(name)
    and not us.to_stop.has(name)
    and (if us.our_offer is some(offer) { not offer.endings.has(name) })
    and if us.agreement.round > agreed.round and us.agreement.offerer != us.role {
      not us.agreement.answer.endings.has(name)
    }
}
