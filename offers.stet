// Renegotiates the channels of a live session by offer and answer.
//
// Each end keeps a Session, which does no input or output of its own. Edit its desired list, pass
// the peer's messages to `receive`, and after either one, send whatever `next_message` returns and
// then do what `take_changes` says. `take_notices` only says what the peer has ended, and why.
//
// A function named `spec_x` is what the claims check `x` against. The two are written separately,
// however alike they look, so that one slip can't change both.

pub module

must only panic explicitly

import ./changes
import ./channels { wants_to_receive, wants_to_send }
import ./messages { Agreement, Endings, Listing, Requests }

part session/edits     // Wanting, turning and removing our own channels.
part session/reports   // What's agreed, and what the application should run.
part session/peer      // What we last heard of the peer's list.
part session/requests  // Our requests, and the invitations that the peer's make.
part session/endings   // Ending a name at both ends, and notices.
part session/holds     // Holding and resuming.
part session/recovery  // Beginning again after the peer's restart.

pub type Direction = channels.Direction
pub type Channel = channels.Channel
pub type Channels = channels.Channels
pub type Terms = channels.Terms
pub type Change = changes.Change
pub type Role = messages.Role
pub type Kind = messages.Kind
pub type Round = messages.Round
pub type RequestNumber = messages.RequestNumber
pub type EndingNumber = messages.EndingNumber
pub type Ending = messages.Ending
pub type Message = messages.Message

// What became of a message from the peer.
pub type Outcome =
  | accepted
  | rolled_back  // It's an offer that crossed ours, and we gave way. We'll answer, and offer again.
  | overruled    // It's an offer that crossed ours, and the peer will give way.
  | stale        // It's a repeat, or its round is over.

// Why a message can't have come from the other end of this session.
pub type Refusal =
  | same_role
  | peer_restarted  // Stop the channels, make a new Session, list them again and `recover` with it.
  | old_session     // It's from an earlier start of the peer, or for another of ours. Drop it.
  | out_of_step

Refusal is Shown {
  fn text(self) -> Text {
    match self {
      :same_role =>
        "the message is from this end's own role, but one end must be polite and one not"
      :peer_restarted => "the peer has restarted, so this end needs a new session"
      :old_session => "the message belongs to an old session"
      :out_of_step => "the message is from a round that this session hasn't reached"
    }
  }
}

// An offer from the peer that we've taken in.
internal data Offer { round: Round, listing: Listing }

// One end of a session.
pub type Session {
  pub readonly role: Role,
  pub readonly start: Int,
  // The start of the peer whose message we first accepted or rolled back for.
  internal readonly paired_with: Int? = none,
  pub readonly desired: Channels = Map(),
  // Our requests, until an offer that holds them is answered.
  internal readonly requests: Requests = Map(),
  internal readonly request_count: Int = 0,
  // Our endings, until an offer that holds them is answered.
  internal readonly endings: Endings = Map(),
  internal readonly ending_count: Int = 0,
  // The names that the peer counts as not listing, whatever we last heard: our ending is pending,
  // and no request has arrived since.
  internal readonly discounted: Set<Text> = Set(),
  // Whether the desired list has been edited since it was last offered, or an offer was asked for.
  internal readonly needs_offer: Bool = false,
  // Our offer for the next round, until it's answered.
  internal readonly our_offer: Listing? = none,
  // The peer's offer, until we answer it.
  internal readonly their_offer: Offer? = none,
  // The names whose ending arrived in that offer. They stay off until we've answered it.
  internal readonly ended_in_offer: Set<Text> = Set(),
  internal readonly agreement: Agreement = Agreement {},
  // The names that the peer has requested, and that the user has yet to accept or decline.
  internal readonly invited: Set<Text> = Set(),
  // The desired names that we've heard the peer drop since the user last wanted them.
  internal readonly dropped: Set<Text> = Set(),
  // While we're on hold, what `resume` will put back: the channels that we've listed ever since the
  // hold began, as they were then.
  pub readonly held: Channels? = none,
  // The channels that the application has been told to run.
  pub readonly running: Map<Text, Terms> = Map(),
  // Those of them that either end has ended since, which the next report has to stop.
  internal readonly to_stop: Set<Text> = Set(),
  // The notices that the application has yet to take.
  internal readonly notices: List<Notice> = [],
}
  // Nothing starts or stops without being reported.
  claim every pub method except [take_changes] { identical(@running, old @running) }
  // Only an ending forces a stop, and no edit calls it off.
  claim every pub method except [receive, recover, end, take_changes] {
    identical(@to_stop, old @to_stop)
  }
  // Only a message leaves a notice, and none is lost before it's taken.
  claim every pub method except [receive, recover, take_notices] {
    identical(@notices, old @notices)
  }
  // Only a message moves the negotiation on, so an edit can't alter what was offered or agreed.
  claim every pub method except [receive, recover, next_message] {
    identical(@agreement, old @agreement)
      and identical(@our_offer, old @our_offer)
      and identical(@their_offer, old @their_offer)
      and identical(@ended_in_offer, old @ended_in_offer)
  }
  claim @their_offer is not none or @ended_in_offer.is_empty()
  // A session is one start of this end, and only a message pairs it with one of the peer.
  claim every pub method { @role == old @role and @start == old @start }
  claim every pub method except [receive, recover] { @paired_with == old @paired_with }
  // Only a message from the peer ends the wait for a change. So answering after a rollback doesn't,
  // and an offer has to follow.
  claim every pub method except [receive, recover] {
    if (old self).has_pending_changes() { @has_pending_changes() }
  }
  // Nothing gets onto our list unless the user wants it by name.
  claim every pub method except [want] {
    every name, _ in @desired { (old @desired).has(name) }
  }
  // An invitation is to a name that only the peer lists, and a dropped name is one that only we do.
  claim every name in @invited {
    @spec_last_heard().channels.has(name) and not @desired.has(name)
  }
  claim every name in @dropped {
    @desired.has(name) and not @spec_last_heard().channels.has(name)
  }
  // Only a message from the peer invites us, so no edit brings back a hidden name.
  claim every pub method except [receive, recover] { (old @invited).has_all(@invited) }
  // Short of a message, only the user ends an invitation, or uses up the chance to ask again.
  claim every pub method except [receive, recover, want, remove, end] {
    identical(@invited, old @invited) and identical(@dropped, old @dropped)
  }
  // Only `want` makes a request, and no number is used twice.
  claim every pub method except [want] {
    @request_count == old @request_count
      and every name, number in @requests { (old @requests).get(name) == number }
  }
  claim @request_count >= 0
  claim every name, number in @requests { @desired.has(name) and number <= @request_count }
  // Only `end` makes an ending, no edit withdraws one, and no number is used twice.
  claim every pub method except [end] { @ending_count == old @ending_count }
  claim every pub method except [receive, recover, end] {
    identical(@endings, old @endings) and identical(@discounted, old @discounted)
  }
  claim @ending_count >= 0
  claim every _, ending in @endings { ending.number <= @ending_count }
  claim every name in @discounted { @endings.has(name) and not @invited.has(name) }
  // No edit or message begins or ends a hold. A name is held for just as long as it stays listed,
  // and nothing alters how the hold found it.
  claim every pub method except [hold, resume] { (old self).holds_what_stays_listed(self) }
  claim if @held is some(held) {
    every name, _ in held { @desired.has(name) }
  }

// The start number must be larger each time that this end starts again, as a clock reading is. It
// has nothing to do with the peer's.
pub fn Session.new(role: Role, start: Int) -> Session {
  claim never panics
  claim not result.is_on_hold()

  Session { role, start }
}

// Asks to make an offer though nothing has changed. It's pending like any edit.
//
// The peer only notices a restart when a message from the new start arrives, so call this on a new
// session, in case its list is empty.
pub fn Session.ask_to_offer(edit self) {
  claim never panics
  claim identical(self, Session { ..old self, needs_offer: true })

  @needs_offer = true
}

// Takes in a message from the peer. They may come in any order, and more than once. One that's
// refused changes nothing.
pub fn Session.receive(edit self, message: Message) -> ignorable Outcome fails Refusal {
  claim never panics except [Session.next_round]
  claim if fails or result == :stale or result == :overruled { identical(self, old self) }

  // Only an ending changes our list.
  claim every name: Text {
    @desired.get(name)
      == if (old self).is_ended_by(name, @spec_last_heard().endings) {
        none
      } else {
        (old @desired).get(name)
      }
  }

  // Each one stops the channel in our next report, even if it spares the name.
  claim (old self).stops_what_is_ended_by(@spec_last_heard().endings, self)

  // One that arrives in an offer keeps the name off until we answer, even if it spares the name.
  claim every name: Text {
    @ended_in_offer.has(name)
      == ((old @ended_in_offer).has(name)
        or (message.kind == :offer
          and (old self).spec_is_new_ending(name, @spec_last_heard().endings)))
  }

  // Each one that takes something away leaves one notice, and no other does.
  claim (old self).gains_notices_for(@spec_last_heard().endings, @notices)

  // No message from or for another start changes the session, or passes without a word.
  claim if (old self).is_between_other_starts(message) { fails and identical(self, old self) }

  // The first message that we take in pairs us with its sender.
  claim @paired_with
    == if old @paired_with is none and succeeds and result is :accepted | :rolled_back {
      message.start
    } else {
      old @paired_with
    }

  claim if message.from == @role {
    fails :same_role
  } else if old @paired_with is some(peer) and message.start > peer {
    fails :peer_restarted
  } else if (old self).is_between_other_starts(message) {
    fails :old_session
  } else if (old self).spec_outcome_for(message) is some(outcome) {
    succeeds and result == outcome
  } else {
    fails :out_of_step
  }

  // An offer is only held for our answer. An answer makes an agreement with just what we offered.
  claim if succeeds and result == :accepted {
    match message.kind {
      :offer => identical(@their_offer, some(Offer {
        round: message.round,
        listing: message.listing(),
      }))
        and identical(@our_offer, old @our_offer)
        and identical(@agreement, old @agreement)
        and identical(@endings, old @endings)
      :answer => identical(some(@agreement.offer), old @our_offer)
        and identical(@agreement.answer, message.listing())
    }
  }

  // Neither calls for an offer of ours, unless an ending took a channel off our list.
  claim if succeeds and result == :accepted { (old self).offers_just_if_the_list_shrinks(self) }

  // Only the polite end rolls back. It keeps the agreement, and its changes are still to be
  // offered.
  claim if succeeds and result == :rolled_back {
    @role == :polite
      and identical(@agreement, old @agreement)
      and @needs_offer
      and @our_offer is none
  }

  // Nothing but the answer to an offer ends the wait for its changes.
  claim if message.kind == :offer and (old self).has_pending_changes() { @has_pending_changes() }

  // A new request invites us, and nothing else does. An invitation lasts while the peer lists it,
  // and doesn't end it.
  claim every name: Text {
    @invited.has(name)
      == (@spec_last_heard().channels.has(name)
        and not @desired.has(name)
        and ((old self).spec_is_new_request(name, @spec_last_heard().requests)
          or ((old @invited).has(name)
            and not (old self).is_ended_by(name, @spec_last_heard().endings))))
  }

  claim every name: Text {
    @dropped.has(name)
      == (@desired.has(name)
        and not @spec_last_heard().channels.has(name)
        and ((old @dropped).has(name) or (old self).spec_counts_as_listed(name)))
  }

  // Our requests and endings are kept until an offer that holds them is answered, though a request
  // goes with its channel.
  claim every name: Text {
    is_answered = @agreement.round > old @agreement.round
      and @agreement.offer.requests.get(name) == (old @requests).get(name)
    @requests.get(name)
      == if is_answered or not @desired.has(name) { none } else { (old @requests).get(name) }
  }

  claim every name: Text {
    is_answered = @agreement.round > old @agreement.round
      and @agreement.offer.endings.get(name)?.number == (old @endings).get(name)?.number
    @endings.get(name) == if is_answered { none } else { (old @endings).get(name) }
  }

  claim every name: Text {
    @discounted.has(name)
      == ((old @discounted).has(name)
        and @endings.has(name)
        and not (old self).spec_is_new_request(name, @spec_last_heard().requests))
  }

  if @refusal_for(message) is some(refusal) { fail refusal }
  outcome = @outcome_for(message) else fail :out_of_step
  if outcome is :accepted | :rolled_back { @take_in(message) }
  if outcome == :rolled_back { @roll_back() }
  outcome
}

// Why a message can't be from our peer and meant for us, or none if it can.
fn Session.refusal_for(self, message: Message) -> Refusal? {
  if message.from == @role { return :same_role }
  if @paired_with is some(peer) and message.start != peer {
    return if message.start > peer { :peer_restarted } else { :old_session }
  }

  if message.meant_for is some(start) and start != @start { :old_session } else { none }
}

// What becomes of a message from our peer, or none if its round can't have begun.
fn Session.outcome_for(self, message: Message) -> Outcome? {
  if message.round <= @agreement.round { return :stale }
  has_offered = @our_offer is not none
  is_next = message.round == @next_round()
  if message.kind == :answer {
    return if is_next and has_offered { :accepted } else { none }
  }

  if @their_offer?.round == message.round { return :stale }

  // The peer's next offer can overtake its answer to ours, and then waits here for that answer.
  if has_offered and message.round - 1 == @next_round() { return :accepted }
  if not is_next { return none }
  if not has_offered { return :accepted }
  if @role == :polite { :rolled_back } else { :overruled }
}

// Acts on a message that we accept or roll back for. Its list replaces the one that we last heard.
fn Session.take_in(edit self, message: Message) {
  proved require message.kind == :offer or @our_offer is not none

  // An offer that overtook an answer has later news than that answer does.
  var ended = Set<Text>()
  if message.kind == :offer or @their_offer is none {
    ended = @apply_endings(message.endings)
    (@invited, @dropped, @discounted) =
      (@invited_after(message), @dropped_after(message), @discounted_after(message))
  }

  @paired_with = message.start
  match message.kind {
    :offer => {
      @their_offer = Offer { round: message.round, listing: message.listing() }
      @ended_in_offer.add_all(ended)
    }
    :answer => {
      offer = @our_offer.take() else never
      answer = message.listing()
      @agreement = Agreement { round: message.round, offerer: @role, offer, answer }
      @forget_what_was_answered()
    }
  }
}

// The requests and endings that we offered have arrived, so they needn't be sent again.
fn Session.forget_what_was_answered(edit self) {
  @requests.retain((name, number) => @agreement.offer.requests.get(name) != number)
  @endings.retain((name, ending) => @agreement.offer.endings.get(name)?.number != ending.number)
  @discounted.retain(name => @endings.has(name))
}

// An offer doesn't touch the agreement until it's answered, so there's nothing else to undo.
fn Session.roll_back(edit self) {
  @our_offer = none
  @needs_offer = true
}

// Returns the next message to send to the peer. Call it until it returns none.
//
// An answer is worked out here and not in `receive`, so it takes in any edits made between the two.
pub fn Session.next_message(edit self) -> Message? {
  claim never panics except [Session.next_round]

  // The peer is only told what the user wants now.
  claim identical(@desired, old @desired)
  claim if result is some(message) {
    identical(message.channels, @desired)
      and identical(message.requests, old @requests)
      and identical(message.endings, @endings)
  }

  claim if result is some(message) { @is_addressed(message) }

  // We keep just what we told it, to resend and to read our terms from.
  claim if result is some(message) {
    match message.kind {
      :offer =>
        identical(@our_offer, some(message.listing())) and identical(@agreement, old @agreement)
      :answer => identical(@agreement.answer, message.listing())
        and identical(@agreement.offer.channels, (old self).spec_last_heard().channels)
    }
  }

  claim if result?.kind != :answer { identical(@ended_in_offer, old @ended_in_offer) }

  // We only keep quiet while we're idle, or waiting for an answer.
  claim (result is none) == ((old self).is_idle() or old @our_offer is not none)

  if @our_offer is not none { return none }
  if @their_offer is not none { return @make_answer() }
  if @needs_offer { @make_offer() } else { none }
}

fn Session.make_offer(edit self) -> Message {
  @our_offer = @listing()
  @needs_offer = false
  @message(:offer, @next_round(), @listing())
}

fn Session.make_answer(edit self) -> Message? {
  round = @next_round()
  answer = @listing()
  Offer { listing: offer, .. } = try @their_offer.take()
  @ended_in_offer = Set()

  // This leaves `needs_offer`, `requests` and `endings` alone. Nothing confirms an answer, so an
  // edit is pending until the peer has answered an offer that holds it.
  @agreement = Agreement { round, offerer: @role.other(), offer, answer }
  @message(:answer, round, @listing())
}

fn Session.listing(self) -> Listing {
  Listing { channels: @desired, requests: @requests, endings: @endings }
}

// Returns the messages that the peer may still be waiting for. Send them again if any may have been
// lost, as after a reconnection. It does no harm if they weren't.
pub fn Session.messages_to_resend(self) -> List<Message> {
  claim never panics except [Session.next_round]

  // Each is our half of a round that's already under way, so later edits don't get into it.
  claim every message in result {
    @is_addressed(message) and match message.kind {
      :offer =>
        message.round == @agreement.round + 1 and identical(some(message.listing()), @our_offer)
      :answer => message.round == @agreement.round
        and @agreement.offerer != @role
        and identical(message.listing(), @agreement.answer)
    }
  }

  // And neither is left out.
  claim result.any(message => message.kind == :offer) == (@our_offer is not none)
  claim result.any(message => message.kind == :answer)
    == (@agreement.round > 0 and @agreement.offerer != @role)

  var again = List<Message>()
  if @agreement.round > 0 and @agreement.offerer != @role {
    again.push(@message(:answer, @agreement.round, @agreement.answer))
  }

  if @our_offer is some(offer) { again.push(@message(:offer, @next_round(), offer)) }

  again
}

fn Session.message(self, kind: Kind, round: Round, take listing: Listing) -> Message {
  Listing { channels, requests, endings } = take listing
  Message {
    kind,
    from: @role,
    start: @start,
    meant_for: @paired_with,
    round,
    channels,
    requests,
    endings,
  }
}

// The peer can't skip rounds, so it can't run this up either.
fn Session.next_round(self) -> Round {
  @agreement.round.checked_add(1) else panic("a session has fewer than 2^63 rounds")
}

// Whether some edit, request, ending or call of `ask_to_offer` has yet to be offered and answered.
pub fn Session.has_pending_changes(self) -> Bool {
  claim never panics

  @needs_offer or @our_offer is not none
}

// Whether this end has nothing to send, and isn't waiting for an answer.
pub fn Session.is_idle(self) -> Bool {
  claim never panics

  not @has_pending_changes() and @their_offer is none
}

// What becomes of a message between these two starts, or none if its round can't have begun.
spec fn Session.spec_outcome_for(self, message: Message) -> Outcome? {
  ahead = message.round - @agreement.round
  is_repeat = message.kind == :offer and @their_offer?.round == message.round
  if ahead <= 0 or is_repeat { return :stale }
  match (message.kind, ahead, @our_offer) {
    (:answer, 1, some(_)) | (:offer, 1, none) | (:offer, 2, some(_)) => :accepted
    (:offer, 1, some(_)) => if @role == :polite { :rolled_back } else { :overruled }
    else => none
  }
}

spec fn Session.is_between_other_starts(self, message: Message) -> Bool {
  (@paired_with is some(peer) and message.start != peer)
    or (message.meant_for is some(start) and start != @start)
}

// Whether a message says that it's from this start, and is for the one that we're paired with.
spec fn Session.is_addressed(self, message: Message) -> Bool {
  message.from == @role and message.start == @start and message.meant_for == @paired_with
}
