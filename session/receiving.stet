// What becomes of a message from the peer: whether it's refused, ignored or taken in.
part of offers

// What became of a message from the peer.
pub type Outcome =
  | accepted
  | rolled_back  // It's an offer that crossed ours, and we gave way. We'll answer, and offer again.
  | overruled    // It's an offer that crossed ours, and the peer will give way.
  | stale        // It's a repeat, or its round is over.

// Why a message can't have come from the other end of this session.
pub type Refusal =
  | same_role
  | peer_restarted  // Stop the channels, make a new Session, list them again and `recover` with it.
  | old_session     // It's from an earlier start of the peer, or for another of ours. Drop it.
  | out_of_step

Refusal is Shown {
  fn text(self) -> Text {
    match self {
      :same_role =>
        "the message is from this end's own role, but one end must be polite and one not"
      :peer_restarted => "the peer has restarted, so this end needs a new session"
      :old_session => "the message belongs to an old session"
      :out_of_step => "the message is from a round that this session hasn't reached"
    }
  }
}

// Takes in a message from the peer. They may come in any order, and more than once. One that's
// refused changes nothing.
pub fn Session.receive(edit self, message: Message) -> ignorable Outcome fails Refusal {
  spec before = old self

  claim never panics except [Session.next_round]
  claim match (before.spec_refusal_for(message), before.spec_outcome_for(message)) {
    (some(refusal), _) => fails failure and failure == refusal
    (none, some(outcome)) => succeeds and result == outcome
    (none, none) => fails :out_of_step
  }

  claim if fails or result == :stale or result == :overruled { identical(self, before) }
  claim if before.is_between_other_starts(message) { fails and identical(self, before) }
  claim before.pairs_just_once(message, succeeds and result is :accepted | :rolled_back, self)
  claim if succeeds and result == :accepted { before.accepts(message, self) }
  claim if succeeds and result == :accepted { before.offers_just_if_the_list_shrinks(self) }
  claim if succeeds and result == :rolled_back { before.gives_way(self) }

  // Nothing but the answer to an offer ends the wait for its changes.
  claim if message.kind == :offer and before.has_pending_changes() { @has_pending_changes() }

  // These rules are spelled out in requests.stet.
  claim before.keeps_requests_until_answered(self)
  claim before.is_invited_just_by_requests(self)
  claim before.notes_what_the_peer_drops(self)

  // And these in endings.stet.
  claim before.keeps_endings_until_answered(self)
  claim before.discounts_until_requested(self)
  claim before.loses_just_what_is_ended(self)
  claim before.keeps_off_what_an_offer_ends(message, self)
  claim before.stops_what_is_ended_by(@spec_last_heard().endings, self)
  claim before.gains_notices_for(@spec_last_heard().endings, @notices)

  if @refusal_for(message) is some(refusal) { fail refusal }
  outcome = @outcome_for(message) else fail :out_of_step
  if outcome is :accepted | :rolled_back { @take_in(message) }
  if outcome == :rolled_back { @roll_back() }
  outcome
}

// Why a message can't be from our peer and meant for us, or none if it can.
fn Session.refusal_for(self, message: Message) -> Refusal? {
  if message.from == @role { return :same_role }
  if @paired_with is some(peer) and message.start != peer {
    return if message.start > peer { :peer_restarted } else { :old_session }
  }

  if message.meant_for is some(start) and start != @start { :old_session } else { none }
}

// What becomes of a message from our peer, or none if its round can't have begun.
fn Session.outcome_for(self, message: Message) -> Outcome? {
  if message.round <= @agreement.round { return :stale }
  has_offered = @our_offer is not none
  is_next = message.round == @next_round()
  if message.kind == :answer {
    return if is_next and has_offered { :accepted } else { none }
  }

  if @their_offer?.round == message.round { return :stale }

  // The peer's next offer can overtake its answer to ours, and then waits here for that answer.
  if has_offered and message.round - 1 == @next_round() { return :accepted }
  if not is_next { return none }
  if not has_offered { return :accepted }
  if @role == :polite { :rolled_back } else { :overruled }
}

// Acts on a message that we accept or roll back for. Its list replaces the one that we last heard.
fn Session.take_in(edit self, message: Message) {
  proved require message.kind == :offer or @our_offer is not none

  // An offer that overtook an answer has later news than that answer does.
  var ended = Set<Text>()
  if message.kind == :offer or @their_offer is none {
    ended = @apply_endings(message.endings)
    (@invited, @dropped, @discounted) =
      (@invited_after(message), @dropped_after(message), @discounted_after(message))
  }

  @paired_with = message.start
  match message.kind {
    :offer => {
      @their_offer = Offer { round: message.round, listing: message.listing() }
      @ended_in_offer.add_all(ended)
    }
    :answer => {
      offer = @our_offer.take() else never
      answer = message.listing()
      @agreement = Agreement { round: message.round, offerer: @role, offer, answer }
      @forget_what_was_answered()
    }
  }
}

// The requests and endings that we offered have arrived, so they needn't be sent again.
fn Session.forget_what_was_answered(edit self) {
  @requests.retain((name, number) => @agreement.offer.requests.get(name) != number)
  @endings.retain((name, ending) => @agreement.offer.endings.get(name)?.number != ending.number)
  @discounted.retain(name => @endings.has(name))
}

// An offer doesn't touch the agreement until it's answered, so there's nothing else to undo.
fn Session.roll_back(edit self) {
  @our_offer = none
  @needs_offer = true
}

// The first of these reasons that applies.
spec fn Session.spec_refusal_for(self, message: Message) -> Refusal? {
  if message.from == @role { return :same_role }
  if @paired_with is some(peer) and message.start > peer { return :peer_restarted }
  if @is_between_other_starts(message) { :old_session } else { none }
}

// What becomes of a message between these two starts, or none if its round can't have begun.
spec fn Session.spec_outcome_for(self, message: Message) -> Outcome? {
  ahead = message.round - @agreement.round
  is_repeat = message.kind == :offer and @their_offer?.round == message.round
  if ahead <= 0 or is_repeat { return :stale }
  match (message.kind, ahead, @our_offer) {
    (:answer, 1, some(_)) | (:offer, 1, none) | (:offer, 2, some(_)) => :accepted
    (:offer, 1, some(_)) => if @role == :polite { :rolled_back } else { :overruled }
    else => none
  }
}

spec fn Session.is_between_other_starts(self, message: Message) -> Bool {
  (@paired_with is some(peer) and message.start != peer)
    or (message.meant_for is some(start) and start != @start)
}

// Whether the first message that we take in pairs us with its sender, and no other changes that.
spec fn Session.pairs_just_once(self, message: Message, is_taken_in: Bool, after: Session) -> Bool {
  after.paired_with
    == if @paired_with is none and is_taken_in { message.start } else { @paired_with }
}

// Whether an offer is only kept for our answer, and an answer makes an agreement with just what we
// offered.
spec fn Session.accepts(self, message: Message, after: Session) -> Bool {
  match message.kind {
    :offer => after.their_offer is some(offer)
      and offer.round == message.round
      and identical(offer.listing, message.listing())
      and identical(after.our_offer, @our_offer)
      and identical(after.agreement, @agreement)
      and identical(after.endings, @endings)
    :answer => identical(some(after.agreement.offer), @our_offer)
      and identical(after.agreement.answer, message.listing())
  }
}

// Whether we're the polite end, and give up our offer but neither the agreement nor our changes.
spec fn Session.gives_way(self, after: Session) -> Bool {
  after.role == :polite
    and identical(after.agreement, @agreement)
    and after.needs_offer
    and after.our_offer is none
}
