// What we have to say to the peer: an answer to its offer, and then an offer of our own changes.
part of offers

// Returns the next message to send to the peer. Call it until it returns none.
//
// An answer is worked out here and not in `receive`, so it takes in any edits made between the two.
pub fn Session.next_message(edit self) -> Message? {
  claim never panics except [Session.next_round]

  // The peer is only told what the user wants now.
  claim identical(@desired, old @desired)
  claim if result is some(message) {
    identical(message.channels, @desired)
      and identical(message.requests, old @requests)
      and identical(message.endings, @endings)
  }

  claim if result is some(message) { @is_addressed(message) }

  // We keep just what we told it, to resend and to read our terms from.
  claim if result is some(message) {
    match message.kind {
      :offer =>
        identical(@our_offer, some(message.listing())) and identical(@agreement, old @agreement)
      :answer => identical(@agreement.answer, message.listing())
        and identical(@agreement.offer.channels, (old self).spec_last_heard().channels)
    }
  }

  claim if result?.kind != :answer { identical(@ended_in_offer, old @ended_in_offer) }

  // We only keep quiet while we're idle, or waiting for an answer.
  claim (result is none) == ((old self).is_idle() or old @our_offer is not none)

  if @our_offer is not none { return none }
  if @their_offer is not none { return @make_answer() }
  if @needs_offer { @make_offer() } else { none }
}

fn Session.make_offer(edit self) -> Message {
  @our_offer = @listing()
  @needs_offer = false
  @message(:offer, @next_round(), @listing())
}

fn Session.make_answer(edit self) -> Message? {
  round = @next_round()
  answer = @listing()
  Offer { listing: offer, .. } = try @their_offer.take()
  @ended_in_offer = Set()

  // This leaves `needs_offer`, `requests` and `endings` alone. Nothing confirms an answer, so an
  // edit is pending until the peer has answered an offer that holds it.
  @agreement = Agreement { round, offerer: @role.other(), offer, answer }
  @message(:answer, round, @listing())
}

// Returns the messages that the peer may still be waiting for. Send them again if any may have been
// lost, as after a reconnection. It does no harm if they weren't.
pub fn Session.messages_to_resend(self) -> List<Message> {
  claim never panics except [Session.next_round]

  // Each is our half of a round that's already under way, so later edits don't get into it.
  claim every message in result {
    @is_addressed(message) and match message.kind {
      :offer =>
        message.round == @agreement.round + 1 and identical(some(message.listing()), @our_offer)
      :answer => message.round == @agreement.round
        and @agreement.offerer != @role
        and identical(message.listing(), @agreement.answer)
    }
  }

  // And neither is left out.
  claim result.any(message => message.kind == :offer) == (@our_offer is not none)
  claim result.any(message => message.kind == :answer)
    == (@agreement.round > 0 and @agreement.offerer != @role)

  var again = List<Message>()
  if @agreement.round > 0 and @agreement.offerer != @role {
    again.push(@message(:answer, @agreement.round, @agreement.answer))
  }

  if @our_offer is some(offer) { again.push(@message(:offer, @next_round(), offer)) }

  again
}

// Asks to make an offer though nothing has changed. It's pending like any edit.
//
// The peer only notices a restart when a message from the new start arrives, so call this on a new
// session, in case its list is empty.
pub fn Session.ask_to_offer(edit self) {
  claim never panics
  claim identical(self, Session { ..old self, needs_offer: true })

  @needs_offer = true
}

// Whether some edit, request, ending or call of `ask_to_offer` has yet to be offered and answered.
pub fn Session.has_pending_changes(self) -> Bool {
  claim never panics

  @needs_offer or @our_offer is not none
}

// Whether this end has nothing to send, and isn't waiting for an answer.
pub fn Session.is_idle(self) -> Bool {
  claim never panics

  not @has_pending_changes() and @their_offer is none
}

fn Session.listing(self) -> Listing {
  Listing { channels: @desired, requests: @requests, endings: @endings }
}

fn Session.message(self, kind: Kind, round: Round, take listing: Listing) -> Message {
  Listing { channels, requests, endings } = take listing
  Message {
    kind,
    from: @role,
    start: @start,
    meant_for: @paired_with,
    round,
    channels,
    requests,
    endings,
  }
}

// The peer can't skip rounds, so it can't run this up either.
fn Session.next_round(self) -> Round {
  @agreement.round.checked_add(1) else panic("a session has fewer than 2^63 rounds")
}

// Whether a message says that it's from this start, and is for the one that we're paired with.
spec fn Session.is_addressed(self, message: Message) -> Bool {
  message.from == @role and message.start == @start and message.meant_for == @paired_with
}
