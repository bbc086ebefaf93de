// Two ends become idle once the edits stop, and only a lost message needs resending.
part of proved

// After any history, once the edits stop and the messages get through, both ends become idle.
pub fn play_until_idle(starts: Starts, history: [(Role, Action)]) -> Call {
  claim terminates
  claim succeeds and result.polite.is_idle() and result.impolite.is_idle()

  var call = play(starts, history)
  while not (call.polite.is_idle() and call.impolite.is_idle()) {
    decreases work_left(call.polite, call.impolite)

    speak(edit call.polite, edit call.impolite)
    speak(edit call.impolite, edit call.polite)
  }

  call
}

// Delivers what may have been lost, and then what's new, which is at most an answer and an offer.
fn speak(edit us: Session, edit them: Session) {
  proved require are_a_pair(us, them)
  claim succeeds and are_a_pair(us, them)
  claim if has_a_move(old us, old them) {
    work_left(us, them) < work_left(old us, old them)
  } else {
    identical(us, old us) and identical(them, old them)
  }

  again = us.messages_to_resend()
  if again.get(0) is some(message) { them.receive(message) }
  if again.get(1) is some(message) { them.receive(message) }
  if us.next_message() is some(message) { them.receive(message) }
  if us.next_message() is some(message) { them.receive(message) }
}

spec fn are_a_pair(us: Session, them: Session) -> Bool {
  us.role != them.role
    and rounds_fit(us, them)
    and rounds_fit(them, us)
    and has_no_other_peer(us, them)
    and has_no_other_peer(them, us)
}

// Whether we have something to say that the peer will act on.
spec fn has_a_move(us: Session, them: Session) -> Bool {
  if us.agreement.round > them.agreement.round { return true }
  if us.our_offer is none { return us.needs_offer or us.their_offer is not none }
  us.agreement.round == them.agreement.round
    and them.their_offer is none
    and (us.role == :impolite or them.our_offer is none)
}

// The impolite end counts double, so that the step that causes a rollback outweighs it.
spec fn work_left(us: Session, them: Session) -> Int {
  impolite_steps = if us.role == :impolite { steps_left(us, them) } else { steps_left(them, us) }
  steps_left(us, them) + steps_left(them, us) + impolite_steps
}

// An offer takes four steps: it's made, received and answered, and the answer is received. Each
// desired channel may call for one more offer, if an ending takes it away.
spec fn steps_left(us: Session, them: Session) -> Int {
  for_next = 4 * us.desired.size + if us.needs_offer { 4 } else { 0 }
  if us.our_offer is none { return for_next }
  if them.agreement.round > us.agreement.round { return for_next + 1 }
  for_next + if them.their_offer is none { 3 } else { 2 }
}

// Only a lost message needs resending. Once each has arrived, in whatever order, and neither end
// has more to say, both are idle.
pub fn is_never_stuck(starts: Starts, history: [(Role, Action)]) -> Bool {
  claim succeeds and result

  var polite = starts.session(:polite), impolite = starts.session(:impolite), sent = List<Message>()
  var arrived = List<Message>()
  for (role, action) in history {
    match role {
      :polite => act_and_note_arrival(edit polite, impolite, edit sent, edit arrived, action)
      :impolite => act_and_note_arrival(edit impolite, polite, edit sent, edit arrived, action)
    }
  }

  if sent.any(message => not arrived.has(message)) { return true }
  are_idle = polite.is_idle() and impolite.is_idle()
  are_idle or polite.next_message() is not none or impolite.next_message() is not none
}

fn act_and_note_arrival(
  edit us: Session,
  them: Session,
  edit sent: List<Message>,
  edit arrived: List<Message>,
  action: Action,
) {
  proved require in_step(us, them, sent)
  proved require has_spoken(us, sent) and has_spoken(them, sent)
  proved require has_taken_in(us, arrived) and has_taken_in(them, arrived)
  claim succeeds and us.role == old us.role
  claim in_step(us, them, sent)
  claim has_spoken(us, sent) and has_spoken(them, sent)
  claim has_taken_in(us, arrived) and has_taken_in(them, arrived)

  if action is :receive(at) and sent.get(at) is some(message) and message.from == them.role {
    arrived.push(message)
  }

  act(edit us, them, edit sent, action)
}

// Whether we've sent our half of the latest round, if that was an answer, and any offer that's out.
spec fn has_spoken(us: Session, sent: [Message]) -> Bool {
  round = us.agreement.round
  (round == 0 or us.agreement.offerer == us.role or has_sent(us.role, :answer, round, sent))
    and (us.our_offer is none or has_sent(us.role, :offer, round + 1, sent))
}

spec fn has_sent(role: Role, kind: Kind, round: Int, sent: [Message]) -> Bool {
  any message in sent {
    message.from == role and message.kind == kind and message.round == round
  }
}

// Whether nothing that has reached us is forgotten: its round is over, or it's an offer that we
// hold, or one that ours overruled.
spec fn has_taken_in(us: Session, arrived: [Message]) -> Bool {
  every message in arrived {
    message.from == us.role
      or message.round <= us.agreement.round
      or (message.kind == :offer and us.their_offer?.round == message.round)
      or (message.kind == :offer
        and us.role == :impolite
        and us.our_offer is not none
        and message.round == us.agreement.round + 1)
  }
}
