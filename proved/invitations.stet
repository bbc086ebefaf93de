// Just when we're invited to a name that they list.
part of proved

// Follows one name through any history, to say just when we're invited to it.
pub fn follow_requests(
  name: Text,
  our_role: Role,
  starts: Starts,
  history: [(Role, Action)],
) -> CallWithRequestLog {
  claim succeeds

  // At no time is a removal undone by an invitation, unless a request has arrived after it.
  claim if succeeds and result.us.invitations().has(name) {
    result.request_log.arrived > result.request_log.hidden
  }

  // No request goes unseen. One that stands is an invitation, unless we list the name, or
  // removed or declined it after that request arrived.
  claim if succeeds and is_left_out(name, result.us, result.them) and result.request_log.stands {
    result.request_log.hidden == result.request_log.latest
  }

  // And only a removal or an ending ever leaves us out of a channel that they list.
  claim if succeeds and is_left_out(name, result.us, result.them) {
    result.request_log.was_removed or not result.them.desired.has(name)
  }

  var us = starts.session(our_role), them = starts.session(our_role.other())
  var sent = List<Message>(), request_log = RequestLog {}
  for (role, action) in history {
    invariant in_step(us, them, sent)
    invariant requests_are_logged(request_log, name, us, them)

    if role == us.role {
      we_act_and_log_requests(name, edit us, them, edit sent, action, edit request_log)
    } else {
      they_act_and_log_requests(name, edit them, us, edit sent, action, edit request_log)
    }

    if us.is_idle() and them.is_idle() and not them.desired.has(name) {
      request_log.was_removed = false
    }
  }

  CallWithRequestLog { us, them, request_log }
}

// What has become of their requests for one name. Requests go by their numbers, and 0 is none.
pub data RequestLog {
  latest: Int = 0,   // Their latest request.
  arrived: Int = 0,  // The latest that has ever reached us.
  // The latest that had reached us when we last removed or declined the name.
  hidden: Int = 0,
  // Whether they've listed the name ever since their latest request, and didn't withdraw that by
  // recovering.
  stands: Bool = false,
  // Whether we've removed or declined it, or lost it to an ending, since both were last idle with
  // their list lacking it.
  was_removed: Bool = false,
}

pub data CallWithRequestLog { us: Session, them: Session, request_log: RequestLog }

// Whether both ends are idle, and we neither list the name nor are invited to it.
spec fn is_left_out(name: Text, us: Session, them: Session) -> Bool {
  us.is_idle() and them.is_idle() and not us.desired.has(name) and not us.invited.has(name)
}

fn we_act_and_log_requests(
  name: Text,
  edit us: Session,
  them: Session,
  edit sent: List<Message>,
  action: Action,
  edit request_log: RequestLog,
) {
  proved require in_step(us, them, sent)
  proved require requests_are_logged(request_log, name, us, them)
  claim succeeds and us.role == old us.role
  claim in_step(us, them, sent)
  claim requests_are_logged(request_log, name, us, them)

  if action is :remove(removed) | :end(removed, _) and removed == name {
    request_log.hidden = request_log.arrived
    if us.desired.has(name) or us.invited.has(name) { request_log.was_removed = true }
  }

  was_listed = us.desired.has(name)
  act(edit us, them, edit sent, action)
  if was_listed and not us.desired.has(name) { request_log.was_removed = true }
  request_log.arrived = max(request_log.arrived, entry_heard(name, us).request)
}

fn they_act_and_log_requests(
  name: Text,
  edit them: Session,
  us: Session,
  edit sent: List<Message>,
  action: Action,
  edit request_log: RequestLog,
) {
  proved require in_step(us, them, sent)
  proved require requests_are_logged(request_log, name, us, them)
  claim succeeds and them.role == old them.role
  claim in_step(us, them, sent)
  claim requests_are_logged(request_log, name, us, them)

  if is_carried_over(action, name, them, sent) {
    request_log.stands = false

    // To end a name is to remove it, even if our new session had never listed it.
    if us.our_offer is some(offer) and offer.endings.has(name) { request_log.was_removed = true }
  }

  has_asked = is_request(action, name, them)
  spec before = them
  act(edit them, us, edit sent, action)
  prove if action is :receive(_) {
    identical(entry_answered(name, them, us), entry_answered(name, before, us))
  }

  prove if action is :receive(_) {
    identical(entry_offered(name, them, us), entry_offered(name, before, us))
      or identical(entry_offered(name, them, us), entry_answered(name, before, us))
  }

  prove if action is :receive(_) {
    them.endings.get(name) is none or them.endings.get(name) == before.endings.get(name)
  }

  prove if action is :receive(_) {
    them.requests.get(name) is none or them.requests.get(name) == before.requests.get(name)
  }

  prove if action is :receive(_) and them.desired.has(name) {
    before.desired.has(name)
      and (them.requests.get(name) == before.requests.get(name)
        or before.requests.get(name) == entry_heard(name, us).request)
  }

  if has_asked {
    request_log = RequestLog { ..request_log, latest: them.request_count, stands: true }
  }

  if not them.desired.has(name) { request_log.stands = false }
}

fn is_request(action: Action, name: Text, them: Session) -> Bool {
  claim result == (action is :want(wanted, _) and wanted == name and them.spec_would_request(name))

  :want(wanted, _) = action else return false
  wanted == name
    and (them.discounted.has(name) or not entry_heard(name, them).is_listed)
    and (them.dropped.has(name) or not them.desired.has(name))
}

// Whether they're recovering with a message that lists or ends the name, which is then no request.
fn is_carried_over(action: Action, name: Text, them: Session, sent: [Message]) -> Bool {
  :begin_to_recover(at) = action else return false
  message = sent.get(at) else return false
  them.is_unused()
    and message.from != them.role
    and (message.channels.has(name) or message.endings.has(name))
}

// What every action preserves of their requests.
spec fn requests_are_logged(
  request_log: RequestLog,
  name: Text,
  us: Session,
  them: Session,
) -> Bool {
  heard = entry_heard(name, us)
  answered = entry_answered(name, them, us)
  offered = entry_offered(name, them, us)
  desired = entry(name, them.desired, them.requests, them.endings)
  0 <= request_log.hidden <= request_log.arrived <= request_log.latest <= them.request_count
    and heard.request <= request_log.arrived
    and can_follow(answered, heard, request_log.arrived, request_log)
    and can_follow(offered, answered, max(request_log.arrived, answered.request), request_log)
    and can_follow(
      desired,
      offered,
      max(request_log.arrived, max(answered.request, offered.request)),
      request_log,
    )
    and (if us.invited.has(name) { request_log.arrived > request_log.hidden })
    and (if request_log.stands {
      desired.is_listed
        and request_log.latest > 0
        and if request_log.arrived < request_log.latest {
          desired.request == request_log.latest
            and (if offered.request == request_log.latest { adds_no_ending(desired, offered) })
            and if answered.request == request_log.latest {
              offered.request == request_log.latest and adds_no_ending(offered, answered)
            }
        } else {
          heard.is_listed
            and answered.is_listed
            and offered.is_listed
            and adds_no_ending(answered, heard)
            and adds_no_ending(offered, answered)
            and adds_no_ending(desired, offered)
            and (us.desired.has(name)
              or us.invited.has(name)
              or request_log.hidden == request_log.latest)
        }
    })
    and if not request_log.was_removed and not us.desired.has(name) {
      not entry_heard(name, them).is_listed
        and not entry_answered(name, us, them).is_listed
        and not entry_offered(name, us, them).is_listed
        and if desired.is_listed {
          request_log.stands and request_log.hidden < request_log.latest
        }
    }
}

// Whether any request in a list is the one in the list before it, or is newer than all before.
spec fn can_follow(later: Entry, earlier: Entry, newest: Int, request_log: RequestLog) -> Bool {
  later.request == 0
    or (later.is_listed
      and later.request <= request_log.latest
      and (later.request == earlier.request or later.request > newest))
}

// Say both ends are idle, and we aren't invited to a channel, whoever first proposed it. If they
// then make no request for it, we're never invited to it. Accepting an invitation is no request, so
// two ends that accept every one can't undo a removal, however messages cross. Nor is a hold or a
// resumption.
pub fn is_never_invited_back(
  name: Text,
  our_role: Role,
  starts: Starts,
  earlier: [(Role, Action)],
  later: [(Role, Action)],
) -> Bool {
  claim succeeds and result

  outset = play(starts, earlier)
  if not (outset.polite.is_idle() and outset.impolite.is_idle()) { return true }
  match our_role {
    :polite => stays_uninvited(name, outset.polite, outset.impolite, outset.sent, later)
    :impolite => stays_uninvited(name, outset.impolite, outset.polite, outset.sent, later)
  }
}

fn stays_uninvited(
  name: Text,
  take us: Session,
  take them: Session,
  take sent: List<Message>,
  history: [(Role, Action)],
) -> Bool {
  proved require in_step(us, them, sent)
  proved require us.is_idle() and them.is_idle()
  claim succeeds and result

  if us.invitations().has(name) { return true }
  for (role, action) in history {
    invariant in_step(us, them, sent)
    invariant not us.invited.has(name) and is_not_asking(name, them, us)

    if role == us.role {
      act(edit us, them, edit sent, action)
    } else if not is_request(action, name, them) {
      act(edit them, us, edit sent, action)
    }
  }

  not us.invitations().has(name)
}

// Whether nothing that we have yet to hear from them holds a request for the name.
spec fn is_not_asking(name: Text, them: Session, us: Session) -> Bool {
  not them.requests.has(name)
    and (if them.our_offer is some(offer) { not offer.requests.has(name) })
    and if them.agreement.round > us.agreement.round {
      not them.agreement.answer.requests.has(name)
    }
}
