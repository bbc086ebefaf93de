// The rules about both ends of a session, proved for every history. This file is only here for its
// proofs, and the package's users can't import it.
//
// The two ends are always `us` and `them`. Either can be the polite one, so each rule holds of
// both.
import ./channels { Channels, agree, terms_mirror }
import ./messages { EndingNumber, Endings, Listing, Requests }
import ./offers { Channel, Direction, Kind, Message, Refusal, Role, Session }

part proved/agreement
part proved/settling
part proved/holds

// All that one end can do. The network may deliver any message that was ever sent, at any time and
// any number of times, or never, which covers delay, reordering, repeats and loss.
pub type Action =
  | want(Text, Channel)
  | set_direction(Text, Direction)
  | remove(Text)
  | end(Text, Text)
  | hold
  | resume
  | ask_to_offer
  | send
  | resend
  | receive(Int)            // The message's position among all that were sent.
  | receive_stray(Message)  // Anything at all that's from or for another start.
  // With `receive` after it, this is `recover`.
  | begin_to_recover(Int)
  | take_changes

// The two ends' start numbers, which can be anything.
pub data Starts { polite: Int, impolite: Int }

fn Starts.session(self, role: Role) -> Session {
  Session.new(role, if role == :polite { @polite } else { @impolite })
}

// Has our end take one action. The other's turn is the same call with the two swapped.
fn act(edit us: Session, them: Session, edit sent: List<Message>, action: Action) {
  proved require in_step(us, them, sent)
  claim succeeds and us.role == old us.role
  claim in_step(us, them, sent)

  match action {
    :want(name, channel) => us.want(name, channel)
    :set_direction(name, direction) => us.set_direction(name, direction) catch _ {}
    :remove(name) => us.remove(name)
    :end(name, reason) => us.end(name, reason)
    :hold => us.hold()
    :resume => us.resume()
    :ask_to_offer => us.ask_to_offer()
    :send => if us.next_message() is some(message) { sent.push(message) }
    :resend => sent.append(us.messages_to_resend())
    :receive(at) => if sent.get(at) is some(message) and message.from == them.role {
      us.receive(message)
    }
    :begin_to_recover(at) => if sent.get(at) is some(message) and message.from == them.role {
      us.withdraw_requests_for(message)
    }
    :receive_stray(message) => receive_stray(edit us, them, message)
    :take_changes => _ = us.take_changes()
  }
}

// A stray that would pair us with another start is left out. Pairing is for good, so these two
// could then never be paired with each other.
fn receive_stray(edit us: Session, them: Session, message: Message) {
  claim identical(us, old us)

  is_for_us = message.meant_for is none or message.meant_for == us.start
  if message.start == them.start and is_for_us { return }

  var after = copy us
  _ = after.receive(message) catch _ {}
  if after.paired_with is none or after.paired_with == them.start { us = after }
}

// A call of `recover` changes nothing, or does just what two actions do. So every rule here holds
// for a session that began by recovering.
pub fn recovers_in_two_steps(session: Session, message: Message) -> Session {
  claim if succeeds { identical(result, stepwise(session, message)) }

  var recovered = copy session
  recovered.recover(message)
  recovered
}

fn stepwise(take session: Session, message: Message) -> Session {
  session.withdraw_requests_for(message)
  _ = session.receive(message) catch _ {}
  session
}

// What every action preserves, and so what each proof may assume of the two ends.
spec fn in_step(us: Session, them: Session, sent: [Message]) -> Bool {
  us.role != them.role and keeps_our_side(us, them, sent) and keeps_our_side(them, us, sent)
}

spec fn keeps_our_side(us: Session, them: Session, sent: [Message]) -> Bool {
  rounds_fit(us, them)
    and has_no_other_peer(us, them)
    and edits_are_tracked(us)
    and (every message in sent { message.from != us.role or is_harmless(message, us, them) })
    and has_heard(us, sent)
}

spec fn rounds_fit(us: Session, them: Session) -> Bool {
  lead = us.agreement.round - them.agreement.round

  // We can only be ahead by answering their offer, which they then still hold.
  lead <= 1
    and (lead != 0 or identical(us.agreement, them.agreement))
    and (lead != 1
      or (us.agreement.offerer == them.role
        and identical(them.our_offer, some(us.agreement.offer))))
    // An offer that we hold is their current one, and it doesn't cross ours.
    and if us.their_offer is some(offer) {
      is_current_offer(offer.round, offer.listing, them)
        and lead <= 0
        and (lead < 0 or us.our_offer is none)
    } else {
      true
    }
}

spec fn has_no_other_peer(us: Session, them: Session) -> Bool {
  us.paired_with is none or us.paired_with == them.start
}

spec fn is_current_offer(round: Int, listing: Listing, us: Session) -> Bool {
  round == us.agreement.round + 1 and identical(us.our_offer, some(listing))
}

// Unless an offer is due, the last list that we sent is the desired one, and no request or ending
// is unsent.
spec fn edits_are_tracked(us: Session) -> Bool {
  us.needs_offer or match us.our_offer {
    some(offer) => identical(offer.channels, us.desired)
      and identical(offer.requests, us.requests)
      and identical(offer.endings, us.endings)
    none => identical(us.agreement.said_by(us.role).channels, us.desired)
      and us.requests.is_empty()
      and us.endings.is_empty()
      and (us.agreement.offerer == us.role or us.agreement.answer.endings.is_empty())
  }
}

// A message of ours is either still true of us, or one that they'll ignore.
spec fn is_harmless(message: Message, us: Session, them: Session) -> Bool {
  if message.start != us.start { return false }
  if message.meant_for is not none and message.meant_for != them.start { return false }
  if message.round <= them.agreement.round { return true }
  match message.kind {
    :answer =>
      message.round == us.agreement.round and identical(message.listing(), us.agreement.answer)
    :offer => is_current_offer(message.round, message.listing(), us)
      or (them.role == :impolite
        and them.our_offer is not none
        and message.round == them.agreement.round + 1)
  }
}

// All that we know of the peer came in a message that it sent.
spec fn has_heard(us: Session, sent: [Message]) -> Bool {
  theirs = us.agreement.said_by(us.role.other()).channels
  (theirs.is_empty() or any message in sent {
    is_peers_half(message, us) and identical(message.channels, theirs)
  })
    and if us.their_offer is some(offer) {
      any message in sent {
        message.kind == :offer
          and message.from != us.role
          and message.round == offer.round
          and identical(message.listing(), offer.listing)
      }
    } else {
      true
    }
}

spec fn is_peers_half(message: Message, us: Session) -> Bool {
  message.from != us.role
    and message.round == us.agreement.round
    and (message.kind == :answer) == (us.agreement.offerer == us.role)
}

// Say both ends are idle, and we aren't invited to a channel, whoever first proposed it. If they
// then make no request for it, we're never invited to it. Accepting an invitation is no request, so
// two ends that accept every one can't undo a removal, however messages cross. Nor is a hold or a
// resumption.
pub fn is_never_invited_back(
  name: Text,
  our_role: Role,
  starts: Starts,
  earlier: [(Role, Action)],
  later: [(Role, Action)],
) -> Bool {
  claim succeeds and result

  outset = play(starts, earlier)
  if not (outset.polite.is_idle() and outset.impolite.is_idle()) { return true }
  match our_role {
    :polite => stays_uninvited(name, outset.polite, outset.impolite, outset.sent, later)
    :impolite => stays_uninvited(name, outset.impolite, outset.polite, outset.sent, later)
  }
}

fn stays_uninvited(
  name: Text,
  take us: Session,
  take them: Session,
  take sent: List<Message>,
  history: [(Role, Action)],
) -> Bool {
  proved require in_step(us, them, sent)
  proved require us.is_idle() and them.is_idle()
  claim succeeds and result

  if us.invitations().has(name) { return true }
  for (role, action) in history {
    invariant in_step(us, them, sent)
    invariant not us.invited.has(name) and is_not_asking(name, them, us)

    if role == us.role {
      act(edit us, them, edit sent, action)
    } else if not is_request(action, name, them) {
      act(edit them, us, edit sent, action)
    }
  }

  not us.invitations().has(name)
}

fn is_request(action: Action, name: Text, them: Session) -> Bool {
  claim result == (action is :want(wanted, _) and wanted == name and them.spec_would_request(name))

  :want(wanted, _) = action else return false
  wanted == name
    and (them.discounted.has(name) or not entry_heard(name, them).is_listed)
    and (them.dropped.has(name) or not them.desired.has(name))
}

// Whether they're recovering with a message that lists or ends the name, which is then no request.
fn is_carried_over(action: Action, name: Text, them: Session, sent: [Message]) -> Bool {
  :begin_to_recover(at) = action else return false
  message = sent.get(at) else return false
  them.is_unused()
    and message.from != them.role
    and (message.channels.has(name) or message.endings.has(name))
}

// Whether nothing that we have yet to hear from them holds a request for the name.
spec fn is_not_asking(name: Text, them: Session, us: Session) -> Bool {
  not them.requests.has(name)
    and (if them.our_offer is some(offer) { not offer.requests.has(name) })
    and if them.agreement.round > us.agreement.round {
      not them.agreement.answer.requests.has(name)
    }
}

// What has become of their requests for one name. Requests go by their numbers, and 0 is none.
pub data RequestLog {
  latest: Int = 0,   // Their latest request.
  arrived: Int = 0,  // The latest that has ever reached us.
  // The latest that had reached us when we last removed or declined the name.
  hidden: Int = 0,
  // Whether they've listed the name ever since their latest request, and didn't withdraw that by
  // recovering.
  stands: Bool = false,
  // Whether we've removed or declined it, or lost it to an ending, since both were last idle with
  // their list lacking it.
  was_removed: Bool = false,
}

pub data CallWithRequestLog { us: Session, them: Session, request_log: RequestLog }

// Follows one name through any history, to say just when we're invited to it.
pub fn follow_requests(
  name: Text,
  our_role: Role,
  starts: Starts,
  history: [(Role, Action)],
) -> CallWithRequestLog {
  claim succeeds

  // At no time is a removal undone by an invitation, unless a request has arrived after it.
  claim if succeeds and result.us.invitations().has(name) {
    result.request_log.arrived > result.request_log.hidden
  }

  // No request goes unseen. One that stands is an invitation, unless we list the name, or
  // removed or declined it after that request arrived.
  claim if succeeds and is_left_out(name, result.us, result.them) and result.request_log.stands {
    result.request_log.hidden == result.request_log.latest
  }

  // And only a removal or an ending ever leaves us out of a channel that they list.
  claim if succeeds and is_left_out(name, result.us, result.them) {
    result.request_log.was_removed or not result.them.desired.has(name)
  }

  var us = starts.session(our_role), them = starts.session(our_role.other())
  var sent = List<Message>(), request_log = RequestLog {}
  for (role, action) in history {
    invariant in_step(us, them, sent)
    invariant requests_are_logged(request_log, name, us, them)

    if role == us.role {
      we_act_and_log_requests(name, edit us, them, edit sent, action, edit request_log)
    } else {
      they_act_and_log_requests(name, edit them, us, edit sent, action, edit request_log)
    }

    if us.is_idle() and them.is_idle() and not them.desired.has(name) {
      request_log.was_removed = false
    }
  }

  CallWithRequestLog { us, them, request_log }
}

// Whether both ends are idle, and we neither list the name nor are invited to it.
spec fn is_left_out(name: Text, us: Session, them: Session) -> Bool {
  us.is_idle() and them.is_idle() and not us.desired.has(name) and not us.invited.has(name)
}

fn we_act_and_log_requests(
  name: Text,
  edit us: Session,
  them: Session,
  edit sent: List<Message>,
  action: Action,
  edit request_log: RequestLog,
) {
  proved require in_step(us, them, sent)
  proved require requests_are_logged(request_log, name, us, them)
  claim succeeds and us.role == old us.role
  claim in_step(us, them, sent)
  claim requests_are_logged(request_log, name, us, them)

  if action is :remove(removed) | :end(removed, _) and removed == name {
    request_log.hidden = request_log.arrived
    if us.desired.has(name) or us.invited.has(name) { request_log.was_removed = true }
  }

  was_listed = us.desired.has(name)
  act(edit us, them, edit sent, action)
  if was_listed and not us.desired.has(name) { request_log.was_removed = true }
  request_log.arrived = max(request_log.arrived, entry_heard(name, us).request)
}

fn they_act_and_log_requests(
  name: Text,
  edit them: Session,
  us: Session,
  edit sent: List<Message>,
  action: Action,
  edit request_log: RequestLog,
) {
  proved require in_step(us, them, sent)
  proved require requests_are_logged(request_log, name, us, them)
  claim succeeds and them.role == old them.role
  claim in_step(us, them, sent)
  claim requests_are_logged(request_log, name, us, them)

  if is_carried_over(action, name, them, sent) {
    request_log.stands = false

    // To end a name is to remove it, even if our new session had never listed it.
    if us.our_offer is some(offer) and offer.endings.has(name) { request_log.was_removed = true }
  }

  has_asked = is_request(action, name, them)
  spec before = them
  act(edit them, us, edit sent, action)
  prove if action is :receive(_) {
    identical(entry_answered(name, them, us), entry_answered(name, before, us))
  }

  prove if action is :receive(_) {
    identical(entry_offered(name, them, us), entry_offered(name, before, us))
      or identical(entry_offered(name, them, us), entry_answered(name, before, us))
  }

  prove if action is :receive(_) {
    them.endings.get(name) is none or them.endings.get(name) == before.endings.get(name)
  }

  prove if action is :receive(_) {
    them.requests.get(name) is none or them.requests.get(name) == before.requests.get(name)
  }

  prove if them.agreement.round > before.agreement.round and action is :receive(_) {
    entry_heard(name, us).request == (them.agreement.offer.requests.get(name) else 0)
  }

  prove if action is :receive(_) and them.desired.has(name) {
    before.desired.has(name)
      and (them.requests.get(name) == before.requests.get(name)
        or before.requests.get(name) == entry_heard(name, us).request)
  }

  if has_asked {
    request_log = RequestLog { ..request_log, latest: them.request_count, stands: true }
  }

  if not them.desired.has(name) { request_log.stands = false }
}

// What one list says of the name.
data Entry { is_listed: Bool, request: Int, ending: Int, request_heard: Int }

fn entry(name: Text, channels: Channels, requests: Requests, endings: Endings) -> Entry {
  Entry {
    is_listed: channels.has(name),
    request: requests.get(name) else 0,
    ending: endings.get(name)?.number else 0,
    request_heard: endings.get(name)?.request_heard else 0,
  }
}

fn entry_heard(name: Text, us: Session) -> Entry {
  if us.their_offer is some(offer) {
    return entry(name, offer.listing.channels, offer.listing.requests, offer.listing.endings)
  }

  said = us.agreement.said_by(us.role.other())
  entry(name, said.channels, said.requests, said.endings)
}

// They hear our lists in this order, though it may skip some: an answer that's on its
// way, an offer that's out, and the desired list. One that isn't there counts as the one before it.
spec fn entry_answered(name: Text, us: Session, them: Session) -> Entry {
  if us.agreement.round <= them.agreement.round or them.their_offer is not none {
    return entry_heard(name, them)
  }

  answer = us.agreement.answer
  entry(name, answer.channels, answer.requests, answer.endings)
}

spec fn entry_offered(name: Text, us: Session, them: Session) -> Entry {
  offer = us.our_offer else return entry_answered(name, us, them)
  entry(name, offer.channels, offer.requests, offer.endings)
}

// What every action preserves of their requests.
spec fn requests_are_logged(
  request_log: RequestLog,
  name: Text,
  us: Session,
  them: Session,
) -> Bool {
  heard = entry_heard(name, us)
  answered = entry_answered(name, them, us)
  offered = entry_offered(name, them, us)
  desired = entry(name, them.desired, them.requests, them.endings)
  0 <= request_log.hidden <= request_log.arrived <= request_log.latest <= them.request_count
    and heard.request <= request_log.arrived
    and can_follow(answered, heard, request_log.arrived, request_log)
    and can_follow(offered, answered, max(request_log.arrived, answered.request), request_log)
    and can_follow(
      desired,
      offered,
      max(request_log.arrived, max(answered.request, offered.request)),
      request_log,
    )
    and (if us.invited.has(name) { request_log.arrived > request_log.hidden })
    and (if request_log.stands {
      desired.is_listed
        and request_log.latest > 0
        and if request_log.arrived < request_log.latest {
          desired.request == request_log.latest
            and (if offered.request == request_log.latest { adds_no_ending(desired, offered) })
            and if answered.request == request_log.latest {
              offered.request == request_log.latest and adds_no_ending(offered, answered)
            }
        } else {
          heard.is_listed
            and answered.is_listed
            and offered.is_listed
            and adds_no_ending(answered, heard)
            and adds_no_ending(offered, answered)
            and adds_no_ending(desired, offered)
            and (us.desired.has(name)
              or us.invited.has(name)
              or request_log.hidden == request_log.latest)
        }
    })
    and if not request_log.was_removed and not us.desired.has(name) {
      not entry_heard(name, them).is_listed
        and not entry_answered(name, us, them).is_listed
        and not entry_offered(name, us, them).is_listed
        and if desired.is_listed {
          request_log.stands and request_log.hidden < request_log.latest
        }
    }
}

// Whether any request in a list is the one in the list before it, or is newer than all before.
spec fn can_follow(later: Entry, earlier: Entry, newest: Int, request_log: RequestLog) -> Bool {
  later.request == 0
    or (later.is_listed
      and later.request <= request_log.latest
      and (later.request == earlier.request or later.request > newest))
}

spec fn adds_no_ending(later: Entry, earlier: Entry) -> Bool {
  later.ending == 0 or later.ending == earlier.ending
}

// What has become of our endings of one name. Endings go by their numbers, and 0 is none.
pub data EndingLog {
  latest: Int = 0,   // Our latest ending.
  arrived: Int = 0,  // The latest that has ever reached them.
  // Whether we've ended the name, and they haven't wanted it anew: after that ending arrived, or by
  // a request that hadn't arrived when we made it.
  is_barred: Bool = false,
  // Their latest request that had reached us when we made our latest ending.
  request_heard: Int = 0,
  // Whether a message has ever taken the name off their list, though it brought no ending that was
  // arriving for the first time, or though their request should have spared it.
  is_wronged: Bool = false,
}

pub data CallWithEndingLog { us: Session, them: Session, ending_log: EndingLog }

// Follows one name that we may end through any history, and then takes our reports.
pub fn follow_endings(
  name: Text,
  our_role: Role,
  starts: Starts,
  history: [(Role, Action)],
) -> CallWithEndingLog {
  claim succeeds

  // At no time does an ended channel run on a consent from before its ending.
  claim if succeeds and result.ending_log.is_barred { not result.us.running.has(name) }

  // And it doesn't stay on their list.
  claim if succeeds and result.ending_log.is_barred and result.us.is_idle() {
    not result.them.desired.has(name)
  }

  // Each ending acts once, and never undoes a request that we hadn't heard.
  claim if succeeds { not result.ending_log.is_wronged }

  var us = starts.session(our_role), them = starts.session(our_role.other())
  var sent = List<Message>(), request_log = RequestLog {}, ending_log = EndingLog {}
  for (role, action) in history {
    invariant in_step(us, them, sent)
    invariant requests_are_logged(request_log, name, us, them)
    invariant endings_are_in_order(ending_log, name, us, them)
    invariant bar_holds(ending_log, request_log, name, us, them)
    invariant sparing_holds(ending_log, request_log, name, us, them)

    if role == us.role {
      we_act_and_log_endings(
        name,
        edit us,
        them,
        edit sent,
        action,
        edit request_log,
        edit ending_log,
      )
    } else {
      they_act_and_log_endings(
        name,
        edit them,
        us,
        edit sent,
        action,
        edit request_log,
        edit ending_log,
      )
    }
  }

  _ = us.take_changes()
  CallWithEndingLog { us, them, ending_log }
}

fn we_act_and_log_endings(
  name: Text,
  edit us: Session,
  them: Session,
  edit sent: List<Message>,
  action: Action,
  edit request_log: RequestLog,
  edit ending_log: EndingLog,
) {
  proved require in_step(us, them, sent)
  proved require requests_are_logged(request_log, name, us, them)
  proved require endings_are_in_order(ending_log, name, us, them)
  proved require bar_holds(ending_log, request_log, name, us, them)
  proved require sparing_holds(ending_log, request_log, name, us, them)
  claim succeeds and us.role == old us.role
  claim in_step(us, them, sent)
  claim requests_are_logged(request_log, name, us, them)
  claim endings_are_in_order(ending_log, name, us, them)
  claim bar_holds(ending_log, request_log, name, us, them)
  claim sparing_holds(ending_log, request_log, name, us, them)

  spec before = us
  we_act_and_log_requests(name, edit us, them, edit sent, action, edit request_log)
  prove if action is :receive(_) {
    identical(entry_answered(name, us, them), entry_answered(name, before, them))
  }

  prove if action is :receive(_) and us.agreement.round > before.agreement.round {
    identical(entry_heard(name, them), entry_offered(name, before, them))
  }

  prove if action is :receive(_) {
    identical(entry_offered(name, us, them), entry_offered(name, before, them))
      or identical(entry_offered(name, us, them), entry_answered(name, before, them))
  }

  prove if action is :receive(_) {
    us.endings.get(name) == before.endings.get(name)
      or (us.endings.get(name) is none
        and before.endings.get(name)?.number == entry_heard(name, them).ending)
  }

  if action is :end(ended, _) and ended == name {
    ending_log.latest = us.ending_count
    ending_log.request_heard = request_log.arrived
    ending_log.is_barred = not (request_log.stands and request_log.arrived < request_log.latest)
  }
}

fn they_act_and_log_endings(
  name: Text,
  edit them: Session,
  us: Session,
  edit sent: List<Message>,
  action: Action,
  edit request_log: RequestLog,
  edit ending_log: EndingLog,
) {
  proved require in_step(us, them, sent)
  proved require requests_are_logged(request_log, name, us, them)
  proved require endings_are_in_order(ending_log, name, us, them)
  proved require bar_holds(ending_log, request_log, name, us, them)
  proved require sparing_holds(ending_log, request_log, name, us, them)
  claim succeeds and them.role == old them.role
  claim in_step(us, them, sent)
  claim requests_are_logged(request_log, name, us, them)
  claim endings_are_in_order(ending_log, name, us, them)
  claim bar_holds(ending_log, request_log, name, us, them)
  claim sparing_holds(ending_log, request_log, name, us, them)

  is_wanted = action is :want(wanted, _) and wanted == name
  if is_request(action, name, them) or (is_wanted and ending_log.arrived == ending_log.latest) {
    ending_log.is_barred = false
  }

  // Carrying a channel over isn't wanting it anew, so a hang-up that's on its way still counts.
  if is_carried_over(action, name, them, sent) and ending_log.latest > ending_log.arrived {
    ending_log.is_barred = true
  }

  was_listed = them.desired.has(name)
  is_spared = request_log.stands and request_log.latest > ending_log.request_heard
  they_act_and_log_requests(name, edit them, us, edit sent, action, edit request_log)

  ending = entry_heard(name, them).ending
  is_lost = action is :receive(_) and was_listed and not them.desired.has(name)
  if is_lost and (is_spared or ending <= ending_log.arrived) { ending_log.is_wronged = true }
  ending_log.arrived = max(ending_log.arrived, ending)
}

// Whether they will hear our endings in order, and can't miss the latest.
spec fn endings_are_in_order(
  ending_log: EndingLog,
  name: Text,
  us: Session,
  them: Session,
) -> Bool {
  EndingLog { latest, arrived, .. } = ending_log
  heard = entry_heard(name, them)
  answered = entry_answered(name, us, them)
  offered = entry_offered(name, us, them)
  pending = entry(name, us.desired, us.requests, us.endings)
  0 <= heard.ending <= arrived <= latest <= us.ending_count
    and answered.ending <= latest
    and offered.ending <= latest
    and (adds_no_ending(answered, heard) or answered.ending > arrived)
    and (adds_no_ending(offered, answered) or offered.ending > max(arrived, answered.ending))
    and (adds_no_ending(pending, offered)
      or pending.ending > max(arrived, max(answered.ending, offered.ending)))
    and (pending.ending == latest or (pending.ending == 0 and arrived == latest))
    and (if answered.ending == pending.ending { answered.request_heard == pending.request_heard })
    and if offered.ending == pending.ending { offered.request_heard == pending.request_heard }
}

// Whether a barred name is bound to leave their list, and is in nothing that they've said since
// they answered the ending.
spec fn bar_holds(
  ending_log: EndingLog,
  request_log: RequestLog,
  name: Text,
  us: Session,
  them: Session,
) -> Bool {
  is_answered = them.agreement.round > us.agreement.round
    and entry_offered(name, us, them).ending == ending_log.latest
  (if them.requests.has(name) { request_log.stands })
    and if ending_log.is_barred {
      ending_log.latest > 0
        and (if ending_log.arrived == ending_log.latest {
          not them.desired.has(name)
        } else {
          not them.requests.has(name)
            or them.requests.get(name) == us.endings.get(name)?.request_heard
        })
        and (if is_answered or not us.endings.has(name) {
          not them.agreement.said_by(them.role).channels.has(name)
            and if them.our_offer is some(offer) { not offer.channels.has(name) }
        })
        and if not us.endings.has(name) { not us.agreement.said_by(them.role).channels.has(name) }
    }
}

// Whether a request that we hadn't heard stays in their `requests` for as long as an ending
// from before it is on its way.
spec fn sparing_holds(
  ending_log: EndingLog,
  request_log: RequestLog,
  name: Text,
  us: Session,
  them: Session,
) -> Bool {
  heard = entry_heard(name, them)
  answered = entry_answered(name, us, them)
  offered = entry_offered(name, us, them)
  pending = entry(name, us.desired, us.requests, us.endings)
  is_kept = them.requests.get(name) == request_log.latest
  is_answered = us.agreement.round > them.agreement.round
    and entry_offered(name, them, us).request == request_log.latest
  not ending_log.is_wronged
    and 0 <= ending_log.request_heard <= request_log.arrived
    and answered.request_heard <= ending_log.request_heard
    and offered.request_heard <= ending_log.request_heard
    and pending.request_heard <= ending_log.request_heard
    and heard.request_heard <= ending_log.request_heard
    and if request_log.stands and request_log.latest > ending_log.request_heard {
      (is_kept or adds_no_ending(answered, heard))
        and if is_answered or not is_kept {
          adds_no_ending(offered, answered) and adds_no_ending(pending, offered)
        }
    }
}

// Once our ending of a name has arrived, their reports only run that name on a list that we sent
// after making it. `number` picks any one of our endings.
pub fn never_runs_on_old_consent(
  name: Text,
  number: EndingNumber,
  our_role: Role,
  starts: Starts,
  history: [(Role, Action)],
) -> Bool {
  claim succeeds and result

  var us = starts.session(our_role), them = starts.session(our_role.other())
  var sent = List<Message>(), progress = EndingProgress {}
  for (role, action) in history {
    invariant in_step(us, them, sent)
    invariant is_sent_in_time(progress, name, number, us)
    invariant is_heard_in_time(progress, name, number, them)

    if role == us.role {
      we_act_and_note_progress(name, number, edit us, them, edit sent, action, edit progress)
    } else {
      they_act_and_note_progress(name, number, edit them, us, edit sent, action, edit progress)
    }
  }

  _ = them.take_changes()
  if not (progress.has_arrived and them.running.has(name)) { return true }
  progress.first_round is some(round) and them.agreement.round >= round
}

// How far one of our endings has got.
data EndingProgress {
  first_round: Int? = none,  // The round of our first new message since we made the ending.
  has_arrived: Bool = false,
}

fn we_act_and_note_progress(
  name: Text,
  number: EndingNumber,
  edit us: Session,
  them: Session,
  edit sent: List<Message>,
  action: Action,
  edit progress: EndingProgress,
) {
  proved require in_step(us, them, sent)
  proved require is_sent_in_time(progress, name, number, us)
  proved require is_heard_in_time(progress, name, number, them)
  claim succeeds and us.role == old us.role
  claim in_step(us, them, sent)
  claim is_sent_in_time(progress, name, number, us)
  claim is_heard_in_time(progress, name, number, them)

  before = sent.size
  act(edit us, them, edit sent, action)
  is_first = action is :send and us.ending_count >= number and progress.first_round is none
  if is_first { progress.first_round = sent.get(before)?.round }
}

fn they_act_and_note_progress(
  name: Text,
  number: EndingNumber,
  edit them: Session,
  us: Session,
  edit sent: List<Message>,
  action: Action,
  edit progress: EndingProgress,
) {
  proved require in_step(us, them, sent)
  proved require is_sent_in_time(progress, name, number, us)
  proved require is_heard_in_time(progress, name, number, them)
  claim succeeds and them.role == old them.role
  claim in_step(us, them, sent)
  claim is_sent_in_time(progress, name, number, us)
  claim is_heard_in_time(progress, name, number, them)

  act(edit them, us, edit sent, action)
  if entry_heard(name, them).ending >= number { progress.has_arrived = true }
}

// Whether nothing that we've said holds the ending, unless it's from the first round on.
spec fn is_sent_in_time(progress: EndingProgress, name: Text, number: Int, us: Session) -> Bool {
  said = us.agreement.said_by(us.role).endings.get(name)?.number else 0
  offered = us.our_offer?.endings.get(name)?.number else 0
  round = progress.first_round else return said < number and offered < number
  round <= us.agreement.round + 1 and (said < number or round <= us.agreement.round)
}

// Whether, once the ending has arrived, they keep the name off until that round is complete.
spec fn is_heard_in_time(progress: EndingProgress, name: Text, number: Int, them: Session) -> Bool {
  if not progress.has_arrived { return entry_heard(name, them).ending < number }
  round = progress.first_round else return false
  round <= them.agreement.round
    or (them.ended_in_offer.has(name) and round <= (them.their_offer?.round else 0))
}

// A report stops a running channel just if it no longer runs, or if since the last report we've
// ended it or the peer's ending of it has arrived. It does so however soon it's wanted again.
pub fn stops_what_was_ended(
  name: Text,
  our_role: Role,
  starts: Starts,
  history: [(Role, Action)],
) -> Bool {
  claim succeeds and result

  var us = starts.session(our_role), them = starts.session(our_role.other())
  var sent = List<Message>(), was_ended = false
  for (role, action) in history {
    invariant in_step(us, them, sent)
    invariant us.to_stop.has(name) == (was_ended and us.running.has(name))

    if role == us.role {
      was_ended = act_and_note_ending(name, edit us, them, edit sent, action, was_ended)
    } else {
      act(edit them, us, edit sent, action)
    }
  }

  was_running = us.running.has(name)
  report = us.take_changes()
  report.has(:stop(name)) == (was_running and (was_ended or not us.running.has(name)))
}

// Returns whether either end's ending of the name has reached us since our last report.
fn act_and_note_ending(
  name: Text,
  edit us: Session,
  them: Session,
  edit sent: List<Message>,
  action: Action,
  was_ended: Bool,
) -> Bool {
  proved require in_step(us, them, sent)
  proved require us.to_stop.has(name) == (was_ended and us.running.has(name))
  claim succeeds and us.role == old us.role
  claim in_step(us, them, sent)
  claim succeeds and us.to_stop.has(name) == (result and us.running.has(name))

  heard = entry_heard(name, us).ending
  act(edit us, them, edit sent, action)
  if action is :take_changes { return false }
  ending = entry_heard(name, us).ending
  was_ended or (action is :end(ended, _) and ended == name) or (ending != 0 and ending != heard)
}
