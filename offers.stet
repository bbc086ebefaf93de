// Renegotiates the channels of a live session by offer and answer.
//
// Each end keeps a Session, which does no input or output of its own. Edit its desired list, pass
// the peer's messages to `receive`, and after either one, send whatever `next_message` returns and
// then do what `take_changes` says. `take_notices` only says what the peer has ended, and why.
//
// A function named `spec_x` is what the claims check `x` against. The two are written separately,
// however alike they look, so that one slip can't change both.

pub module

must only panic explicitly

import ./changes
import ./channels { wants_to_receive, wants_to_send }
import ./messages { Agreement, Endings, Listing, Requests }

part session/edits      // Wanting, turning and removing our own channels.
part session/sending    // Making offers and answers, and resending them.
part session/receiving  // Deciding what becomes of a message, and taking it in.
part session/reports    // What's agreed, and what the application should run.
part session/peer       // What we last heard of the peer's list.
part session/requests   // Our requests, and the invitations that the peer's make.
part session/endings    // Ending a name at both ends, and notices.
part session/holds      // Holding and resuming.
part session/recovery   // Beginning again after the peer's restart.

pub type Direction = channels.Direction
pub type Channel = channels.Channel
pub type Channels = channels.Channels
pub type Terms = channels.Terms
pub type Change = changes.Change
pub type Role = messages.Role
pub type Kind = messages.Kind
pub type Round = messages.Round
pub type RequestNumber = messages.RequestNumber
pub type EndingNumber = messages.EndingNumber
pub type Ending = messages.Ending
pub type Message = messages.Message

// One end of a session. Its fields are grouped by job, and its claims follow in the same order.
pub type Session {
  // --- The two ends ---
  pub readonly role: Role,
  pub readonly start: Int,
  // The start of the peer whose message we first accepted or rolled back for.
  internal readonly paired_with: Int? = none,

  // --- Our list ---
  pub readonly desired: Channels = Map(),
  // Whether the desired list has been edited since it was last offered, or an offer was asked for.
  internal readonly needs_offer: Bool = false,

  // --- Rounds ---
  internal readonly agreement: Agreement = Agreement {},
  // Our offer for the next round, until it's answered.
  internal readonly our_offer: Listing? = none,
  // The peer's offer, until we answer it.
  internal readonly their_offer: Offer? = none,

  // --- Reports ---
  // The channels that the application has been told to run.
  pub readonly running: Map<Text, Terms> = Map(),
  // Those of them that either end has ended since, which the next report has to stop.
  internal readonly to_stop: Set<Text> = Set(),

  // --- Requests ---
  // Our requests, until an offer that holds them is answered.
  internal readonly requests: Requests = Map(),
  internal readonly request_count: Int = 0,
  // The names that the peer has requested, and that the user has yet to accept or decline.
  internal readonly invited: Set<Text> = Set(),
  // The desired names that we've heard the peer drop since the user last wanted them.
  internal readonly dropped: Set<Text> = Set(),

  // --- Endings ---
  // Our endings, until an offer that holds them is answered.
  internal readonly endings: Endings = Map(),
  internal readonly ending_count: Int = 0,
  // The names that the peer counts as not listing, whatever we last heard: our ending is pending,
  // and no request has arrived since.
  internal readonly discounted: Set<Text> = Set(),
  // The names whose ending arrived in `their_offer`. They stay off until we've answered it.
  internal readonly ended_in_offer: Set<Text> = Set(),
  // The notices that the application has yet to take.
  internal readonly notices: List<Notice> = [],

  // --- Holds ---
  // While we're on hold, what `resume` will put back: the channels that we've listed ever since the
  // hold began, as they were then.
  pub readonly held: Channels? = none,
}
  // --- The two ends ---
  // A session is one start of this end, and only a message pairs it with one of the peer.
  claim every pub method { @role == old @role and @start == old @start }
  claim every pub method except [receive, recover] { @paired_with == old @paired_with }

  // --- Our list ---
  // Nothing gets onto our list unless the user wants it by name.
  claim every pub method except [want] {
    every name, _ in @desired { (old @desired).has(name) }
  }
  // Only a message from the peer ends the wait for a change. So answering after a rollback doesn't,
  // and an offer has to follow.
  claim every pub method except [receive, recover] {
    if (old self).has_pending_changes() { @has_pending_changes() }
  }

  // --- Rounds ---
  // Only a message moves the negotiation on, so an edit can't alter what was offered or agreed.
  claim every pub method except [receive, recover, next_message] {
    identical(@agreement, old @agreement)
      and identical(@our_offer, old @our_offer)
      and identical(@their_offer, old @their_offer)
      and identical(@ended_in_offer, old @ended_in_offer)
  }

  // --- Reports ---
  // Nothing starts or stops without being reported.
  claim every pub method except [take_changes] { identical(@running, old @running) }
  // Only an ending forces a stop, and no edit calls it off.
  claim every pub method except [receive, recover, end, take_changes] {
    identical(@to_stop, old @to_stop)
  }

  // --- Requests ---
  // Only `want` makes a request, and no number is used twice.
  claim every pub method except [want] {
    @request_count == old @request_count
      and every name, number in @requests { (old @requests).get(name) == number }
  }
  claim @request_count >= 0
  claim every name, number in @requests { @desired.has(name) and number <= @request_count }
  // An invitation is to a name that only the peer lists, and a dropped name is one that only we do.
  claim every name in @invited { @is_in_last_heard(name) and not @desired.has(name) }
  claim every name in @dropped { @desired.has(name) and not @is_in_last_heard(name) }
  // Only a message from the peer invites us, so no edit brings back a hidden name.
  claim every pub method except [receive, recover] { (old @invited).has_all(@invited) }
  // Short of a message, only the user ends an invitation, or uses up the chance to ask again.
  claim every pub method except [receive, recover, want, remove, end] {
    identical(@invited, old @invited) and identical(@dropped, old @dropped)
  }

  // --- Endings ---
  // Only `end` makes an ending, no edit withdraws one, and no number is used twice.
  claim every pub method except [end] { @ending_count == old @ending_count }
  claim every pub method except [receive, recover, end] {
    identical(@endings, old @endings) and identical(@discounted, old @discounted)
  }
  claim @ending_count >= 0
  claim every _, ending in @endings { ending.number <= @ending_count }
  claim every name in @discounted { @endings.has(name) and not @invited.has(name) }
  claim @their_offer is not none or @ended_in_offer.is_empty()
  // Only a message leaves a notice, and none is lost before it's taken.
  claim every pub method except [receive, recover, take_notices] {
    identical(@notices, old @notices)
  }

  // --- Holds ---
  // No edit or message begins or ends a hold. A name is held for just as long as it stays listed,
  // and nothing alters how the hold found it.
  claim every pub method except [hold, resume] {
    (@held is none) == (old @held is none) and every name: Text {
      @held?.get(name) == if @desired.has(name) { (old @held)?.get(name) } else { none }
    }
  }
  claim if @held is some(held) {
    every name, _ in held { @desired.has(name) }
  }

// What we keep of an offer from the peer.
internal data Offer { round: Round, listing: Listing }

// The start number must be larger each time that this end starts again, as a clock reading is. It
// has nothing to do with the peer's.
pub fn Session.new(role: Role, start: Int) -> Session {
  claim never panics
  claim not result.is_on_hold()

  Session { role, start }
}
