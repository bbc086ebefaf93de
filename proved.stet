// The rules about both ends of a session, proved for every history. This module is only here for
// its proofs, and the package's users can't import it.
//
// This file has what every proof rests on: `act` takes one step of a history, and `in_step` is what
// each step preserves. The two ends are `us` and `them`. Either can be the polite one, so each rule
// holds of both. The rules are the claims of these functions:
//
//   proved/agreement.stet
//     play                       Idle ends mirror each other, and no change is lost. An end sends
//                                only by consent, and never refuses a message from the other.
//     is_undisturbed             A channel that neither end edits keeps running.
//   proved/settling.stet
//     play_until_idle            Once the edits stop, both ends become idle.
//     is_never_stuck             Only a loss needs a resend.
//   proved/invitations.stet
//     follow_requests            No request goes unseen, and only a later one undoes a removal.
//     is_never_invited_back      Accepting, holding and resuming invite nobody.
//   proved/endings.stet
//     follow_endings             What we end stays off, and leaves their list, until they want it
//                                anew. An ending acts once, and spares a request that it crossed.
//     never_runs_on_old_consent  Once our ending arrives, they only run the name on a later list.
//     stops_what_was_ended       An ended channel is reported stopped before it runs again.
//   proved/holds.stet
//     is_silent_on_hold          Nothing is sent or received from when a hold begins.
//     comes_back_as_it_was       Resuming puts back just what stayed listed.
import ./channels { Channels, agree, terms_mirror }
import ./messages { EndingNumber, Endings, Listing, Requests }
import ./offers { Channel, Direction, Kind, Message, Refusal, Role, Session }

part proved/agreement, proved/settling, proved/invitations, proved/endings, proved/holds
part proved/entries

// All that one end can do. The network may deliver any message that was ever sent, at any time and
// any number of times, or never, which covers delay, reordering, repeats and loss.
pub type Action =
  | want(Text, Channel)
  | set_direction(Text, Direction)
  | remove(Text)
  | end(Text, Text)
  | hold
  | resume
  | ask_to_offer
  | send
  | resend
  | receive(Int)            // The message's position among all that were sent.
  | receive_stray(Message)  // Anything at all that's from or for another start.
  // With `receive` after it, this is `recover`.
  | begin_to_recover(Int)
  | take_changes

// The two ends' start numbers, which can be anything.
pub data Starts { polite: Int, impolite: Int }

fn Starts.session(self, role: Role) -> Session {
  Session.new(role, if role == :polite { @polite } else { @impolite })
}

// Has our end take one action. The other's turn is the same call with the two swapped.
fn act(edit us: Session, them: Session, edit sent: List<Message>, action: Action) {
  proved require in_step(us, them, sent)
  claim succeeds and us.role == old us.role
  claim in_step(us, them, sent)

  match action {
    :want(name, channel) => us.want(name, channel)
    :set_direction(name, direction) => us.set_direction(name, direction) catch _ {}
    :remove(name) => us.remove(name)
    :end(name, reason) => us.end(name, reason)
    :hold => us.hold()
    :resume => us.resume()
    :ask_to_offer => us.ask_to_offer()
    :send => if us.next_message() is some(message) { sent.push(message) }
    :resend => sent.append(us.messages_to_resend())
    :receive(at) => if sent.get(at) is some(message) and message.from == them.role {
      us.receive(message)
    }
    :begin_to_recover(at) => if sent.get(at) is some(message) and message.from == them.role {
      us.withdraw_requests_for(message)
    }
    :receive_stray(message) => receive_stray(edit us, them, message)
    :take_changes => _ = us.take_changes()
  }

  prove rounds_fit(us, them) and rounds_fit(them, us)
  prove edits_are_tracked(us)
  prove has_heard(us, sent) and has_heard(them, sent)
  prove every message in sent { message.from != us.role or is_harmless(message, us, them) }
  prove every message in sent { message.from != them.role or is_harmless(message, them, us) }
}

// A stray that would pair us with another start is left out. Pairing is for good, so these two
// could then never be paired with each other.
fn receive_stray(edit us: Session, them: Session, message: Message) {
  claim identical(us, old us)

  is_for_us = message.meant_for is none or message.meant_for == us.start
  if message.start == them.start and is_for_us { return }

  var after = copy us
  _ = after.receive(message) catch _ {}
  if after.paired_with is none or after.paired_with == them.start { us = after }
}

// A call of `recover` changes nothing, or does just what two actions do. So every rule here holds
// for a session that began by recovering.
pub fn recovers_in_two_steps(session: Session, message: Message) -> Session {
  claim if succeeds { identical(result, stepwise(session, message)) }

  var recovered = copy session
  recovered.recover(message)
  recovered
}

fn stepwise(take session: Session, message: Message) -> Session {
  session.withdraw_requests_for(message)
  _ = session.receive(message) catch _ {}
  session
}

// What every action preserves, and so what each proof may assume of the two ends.
spec fn in_step(us: Session, them: Session, sent: [Message]) -> Bool {
  us.role != them.role and keeps_our_side(us, them, sent) and keeps_our_side(them, us, sent)
}

spec fn keeps_our_side(us: Session, them: Session, sent: [Message]) -> Bool {
  rounds_fit(us, them)
    and has_no_other_peer(us, them)
    and edits_are_tracked(us)
    and (every message in sent { message.from != us.role or is_harmless(message, us, them) })
    and has_heard(us, sent)
}

spec fn rounds_fit(us: Session, them: Session) -> Bool {
  lead = us.agreement.round - them.agreement.round

  // We can only be ahead by answering their offer, which they then still hold.
  lead <= 1
    and (lead != 0 or identical(us.agreement, them.agreement))
    and (lead != 1
      or (us.agreement.offerer == them.role
        and identical(them.our_offer, some(us.agreement.offer))))
    // An offer that we hold is their current one, and it doesn't cross ours.
    and if us.their_offer is some(offer) {
      is_current_offer(offer.round, offer.listing, them)
        and lead <= 0
        and (lead < 0 or us.our_offer is none)
    } else {
      true
    }
}

spec fn has_no_other_peer(us: Session, them: Session) -> Bool {
  us.paired_with is none or us.paired_with == them.start
}

spec fn is_current_offer(round: Int, listing: Listing, us: Session) -> Bool {
  round == us.agreement.round + 1 and identical(us.our_offer, some(listing))
}

// Unless an offer is due, the last list that we sent is the desired one, and no request or ending
// is unsent.
spec fn edits_are_tracked(us: Session) -> Bool {
  us.needs_offer or match us.our_offer {
    some(offer) => identical(offer.channels, us.desired)
      and identical(offer.requests, us.requests)
      and identical(offer.endings, us.endings)
    none => identical(us.agreement.said_by(us.role).channels, us.desired)
      and us.requests.is_empty()
      and us.endings.is_empty()
      and (us.agreement.offerer == us.role or us.agreement.answer.endings.is_empty())
  }
}

// A message of ours is either still true of us, or one that they'll ignore.
spec fn is_harmless(message: Message, us: Session, them: Session) -> Bool {
  if message.start != us.start { return false }
  if message.meant_for is not none and message.meant_for != them.start { return false }
  if message.round <= them.agreement.round { return true }
  match message.kind {
    :answer =>
      message.round == us.agreement.round and identical(message.listing(), us.agreement.answer)
    :offer => is_current_offer(message.round, message.listing(), us)
      or (them.role == :impolite
        and them.our_offer is not none
        and message.round == them.agreement.round + 1)
  }
}

// All that we know of the peer came in a message that it sent.
spec fn has_heard(us: Session, sent: [Message]) -> Bool {
  theirs = us.agreement.said_by(us.role.other()).channels
  (theirs.is_empty() or any message in sent {
    is_peers_half(message, us) and identical(message.channels, theirs)
  })
    and if us.their_offer is some(offer) {
      any message in sent {
        message.kind == :offer
          and message.from != us.role
          and message.round == offer.round
          and identical(message.listing(), offer.listing)
      }
    } else {
      true
    }
}

spec fn is_peers_half(message: Message, us: Session) -> Bool {
  message.from != us.role
    and message.round == us.agreement.round
    and (message.kind == :answer) == (us.agreement.offerer == us.role)
}
