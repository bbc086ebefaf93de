// What becomes of a message from the peer: whether it's refused, ignored or taken in.
part of offers

// What became of a message from the peer.
pub type Outcome =
  | accepted
  | rolled_back  // It's an offer that crossed ours, and we gave way. We'll answer, and offer again.
  | overruled    // It's an offer that crossed ours, and the peer will give way.
  | stale        // It's a repeat, or its round is over.

// Why a message can't have come from the other end of this session.
pub type Refusal =
  | same_role
  | peer_restarted  // Stop the channels, make a new Session, list them again and `recover` with it.
  | old_session     // It's from an earlier start of the peer, or for another of ours. Drop it.
  | out_of_step

Refusal is Shown {
  fn text(self) -> Text {
    match self {
      :same_role =>
        "the message is from this end's own role, but one end must be polite and one not"
      :peer_restarted => "the peer has restarted, so this end needs a new session"
      :old_session => "the message belongs to an old session"
      :out_of_step => "the message is from a round that this session hasn't reached"
    }
  }
}

// Takes in a message from the peer. They may come in any order, and more than once. One that's
// refused changes nothing.
pub fn Session.receive(edit self, message: Message) -> ignorable Outcome fails Refusal {
  claim never panics except [Session.next_round]
  claim if fails or result == :stale or result == :overruled { identical(self, old self) }

  // Only an ending changes our list.
  claim every name: Text {
    @desired.get(name)
      == if (old self).is_ended_by(name, @spec_last_heard().endings) {
        none
      } else {
        (old @desired).get(name)
      }
  }

  // Each one stops the channel in our next report, even if it spares the name.
  claim (old self).stops_what_is_ended_by(@spec_last_heard().endings, self)

  // One that arrives in an offer keeps the name off until we answer, even if it spares the name.
  claim every name: Text {
    @ended_in_offer.has(name)
      == ((old @ended_in_offer).has(name)
        or (message.kind == :offer
          and (old self).spec_is_new_ending(name, @spec_last_heard().endings)))
  }

  // Each one that takes something away leaves one notice, and no other does.
  claim (old self).gains_notices_for(@spec_last_heard().endings, @notices)

  // No message from or for another start changes the session, or passes without a word.
  claim if (old self).is_between_other_starts(message) { fails and identical(self, old self) }

  // The first message that we take in pairs us with its sender.
  claim @paired_with
    == if old @paired_with is none and succeeds and result is :accepted | :rolled_back {
      message.start
    } else {
      old @paired_with
    }

  claim if message.from == @role {
    fails :same_role
  } else if old @paired_with is some(peer) and message.start > peer {
    fails :peer_restarted
  } else if (old self).is_between_other_starts(message) {
    fails :old_session
  } else if (old self).spec_outcome_for(message) is some(outcome) {
    succeeds and result == outcome
  } else {
    fails :out_of_step
  }

  // An offer is only held for our answer. An answer makes an agreement with just what we offered.
  claim if succeeds and result == :accepted {
    match message.kind {
      :offer => identical(@their_offer, some(Offer {
        round: message.round,
        listing: message.listing(),
      }))
        and identical(@our_offer, old @our_offer)
        and identical(@agreement, old @agreement)
        and identical(@endings, old @endings)
      :answer => identical(some(@agreement.offer), old @our_offer)
        and identical(@agreement.answer, message.listing())
    }
  }

  // Neither calls for an offer of ours, unless an ending took a channel off our list.
  claim if succeeds and result == :accepted { (old self).offers_just_if_the_list_shrinks(self) }

  // Only the polite end rolls back. It keeps the agreement, and its changes are still to be
  // offered.
  claim if succeeds and result == :rolled_back {
    @role == :polite
      and identical(@agreement, old @agreement)
      and @needs_offer
      and @our_offer is none
  }

  // Nothing but the answer to an offer ends the wait for its changes.
  claim if message.kind == :offer and (old self).has_pending_changes() { @has_pending_changes() }

  // A new request invites us, and nothing else does. An invitation lasts while the peer lists it,
  // and doesn't end it.
  claim every name: Text {
    @invited.has(name)
      == (@spec_last_heard().channels.has(name)
        and not @desired.has(name)
        and ((old self).spec_is_new_request(name, @spec_last_heard().requests)
          or ((old @invited).has(name)
            and not (old self).is_ended_by(name, @spec_last_heard().endings))))
  }

  claim every name: Text {
    @dropped.has(name)
      == (@desired.has(name)
        and not @spec_last_heard().channels.has(name)
        and ((old @dropped).has(name) or (old self).spec_counts_as_listed(name)))
  }

  // Our requests and endings are kept until an offer that holds them is answered, though a request
  // goes with its channel.
  claim every name: Text {
    is_answered = @agreement.round > old @agreement.round
      and @agreement.offer.requests.get(name) == (old @requests).get(name)
    @requests.get(name)
      == if is_answered or not @desired.has(name) { none } else { (old @requests).get(name) }
  }

  claim every name: Text {
    is_answered = @agreement.round > old @agreement.round
      and @agreement.offer.endings.get(name)?.number == (old @endings).get(name)?.number
    @endings.get(name) == if is_answered { none } else { (old @endings).get(name) }
  }

  claim every name: Text {
    @discounted.has(name)
      == ((old @discounted).has(name)
        and @endings.has(name)
        and not (old self).spec_is_new_request(name, @spec_last_heard().requests))
  }

  if @refusal_for(message) is some(refusal) { fail refusal }
  outcome = @outcome_for(message) else fail :out_of_step
  if outcome is :accepted | :rolled_back { @take_in(message) }
  if outcome == :rolled_back { @roll_back() }
  outcome
}

// Why a message can't be from our peer and meant for us, or none if it can.
fn Session.refusal_for(self, message: Message) -> Refusal? {
  if message.from == @role { return :same_role }
  if @paired_with is some(peer) and message.start != peer {
    return if message.start > peer { :peer_restarted } else { :old_session }
  }

  if message.meant_for is some(start) and start != @start { :old_session } else { none }
}

// What becomes of a message from our peer, or none if its round can't have begun.
fn Session.outcome_for(self, message: Message) -> Outcome? {
  if message.round <= @agreement.round { return :stale }
  has_offered = @our_offer is not none
  is_next = message.round == @next_round()
  if message.kind == :answer {
    return if is_next and has_offered { :accepted } else { none }
  }

  if @their_offer?.round == message.round { return :stale }

  // The peer's next offer can overtake its answer to ours, and then waits here for that answer.
  if has_offered and message.round - 1 == @next_round() { return :accepted }
  if not is_next { return none }
  if not has_offered { return :accepted }
  if @role == :polite { :rolled_back } else { :overruled }
}

// Acts on a message that we accept or roll back for. Its list replaces the one that we last heard.
fn Session.take_in(edit self, message: Message) {
  proved require message.kind == :offer or @our_offer is not none

  // An offer that overtook an answer has later news than that answer does.
  var ended = Set<Text>()
  if message.kind == :offer or @their_offer is none {
    ended = @apply_endings(message.endings)
    (@invited, @dropped, @discounted) =
      (@invited_after(message), @dropped_after(message), @discounted_after(message))
  }

  @paired_with = message.start
  match message.kind {
    :offer => {
      @their_offer = Offer { round: message.round, listing: message.listing() }
      @ended_in_offer.add_all(ended)
    }
    :answer => {
      offer = @our_offer.take() else never
      answer = message.listing()
      @agreement = Agreement { round: message.round, offerer: @role, offer, answer }
      @forget_what_was_answered()
    }
  }
}

// The requests and endings that we offered have arrived, so they needn't be sent again.
fn Session.forget_what_was_answered(edit self) {
  @requests.retain((name, number) => @agreement.offer.requests.get(name) != number)
  @endings.retain((name, ending) => @agreement.offer.endings.get(name)?.number != ending.number)
  @discounted.retain(name => @endings.has(name))
}

// An offer doesn't touch the agreement until it's answered, so there's nothing else to undo.
fn Session.roll_back(edit self) {
  @our_offer = none
  @needs_offer = true
}

// What becomes of a message between these two starts, or none if its round can't have begun.
spec fn Session.spec_outcome_for(self, message: Message) -> Outcome? {
  ahead = message.round - @agreement.round
  is_repeat = message.kind == :offer and @their_offer?.round == message.round
  if ahead <= 0 or is_repeat { return :stale }
  match (message.kind, ahead, @our_offer) {
    (:answer, 1, some(_)) | (:offer, 1, none) | (:offer, 2, some(_)) => :accepted
    (:offer, 1, some(_)) => if @role == :polite { :rolled_back } else { :overruled }
    else => none
  }
}

spec fn Session.is_between_other_starts(self, message: Message) -> Bool {
  (@paired_with is some(peer) and message.start != peer)
    or (message.meant_for is some(start) and start != @start)
}
