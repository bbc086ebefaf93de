// What an ending does to the two lists, and to each end's reports.
part of proved

// Follows one name that we may end through any history, and then takes our reports.
pub fn follow_endings(
  name: Text,
  our_role: Role,
  starts: Starts,
  history: [(Role, Action)],
) -> CallWithEndingLog {
  claim succeeds

  // At no time does an ended channel run on a consent from before its ending.
  claim if succeeds and result.ending_log.is_barred { not result.us.running.has(name) }

  // And it doesn't stay on their list.
  claim if succeeds and result.ending_log.is_barred and result.us.is_idle() {
    not result.them.desired.has(name)
  }

  // Each ending acts once, and never undoes a request that we hadn't heard.
  claim if succeeds { not result.ending_log.is_wronged }

  var us = starts.session(our_role), them = starts.session(our_role.other())
  var sent = List<Message>(), request_log = RequestLog {}, ending_log = EndingLog {}
  for (role, action) in history {
    invariant in_step(us, them, sent)
    invariant requests_are_logged(request_log, name, us, them)
    invariant endings_are_in_order(ending_log, name, us, them)
    invariant bar_holds(ending_log, request_log, name, us, them)
    invariant sparing_holds(ending_log, request_log, name, us, them)

    if role == us.role {
      we_act_and_log_endings(
        name,
        edit us,
        them,
        edit sent,
        action,
        edit request_log,
        edit ending_log,
      )
    } else {
      they_act_and_log_endings(
        name,
        edit them,
        us,
        edit sent,
        action,
        edit request_log,
        edit ending_log,
      )
    }
  }

  _ = us.take_changes()
  CallWithEndingLog { us, them, ending_log }
}

// What has become of our endings of one name. Endings go by their numbers, and 0 is none.
pub data EndingLog {
  latest: Int = 0,   // Our latest ending.
  arrived: Int = 0,  // The latest that has ever reached them.
  // Whether we've ended the name, and they haven't wanted it anew: after that ending arrived, or by
  // a request that hadn't arrived when we made it.
  is_barred: Bool = false,
  // Their latest request that had reached us when we made our latest ending.
  request_heard: Int = 0,
  // Whether a message has ever taken the name off their list, though it brought no ending that was
  // arriving for the first time, or though their request should have spared it.
  is_wronged: Bool = false,
}

pub data CallWithEndingLog { us: Session, them: Session, ending_log: EndingLog }

fn we_act_and_log_endings(
  name: Text,
  edit us: Session,
  them: Session,
  edit sent: List<Message>,
  action: Action,
  edit request_log: RequestLog,
  edit ending_log: EndingLog,
) {
  proved require in_step(us, them, sent)
  proved require requests_are_logged(request_log, name, us, them)
  proved require endings_are_in_order(ending_log, name, us, them)
  proved require bar_holds(ending_log, request_log, name, us, them)
  proved require sparing_holds(ending_log, request_log, name, us, them)
  claim succeeds and us.role == old us.role
  claim in_step(us, them, sent)
  claim requests_are_logged(request_log, name, us, them)
  claim endings_are_in_order(ending_log, name, us, them)
  claim bar_holds(ending_log, request_log, name, us, them)
  claim sparing_holds(ending_log, request_log, name, us, them)

  spec before = us
  we_act_and_log_requests(name, edit us, them, edit sent, action, edit request_log)
  prove if action is :receive(_) {
    identical(entry_answered(name, us, them), entry_answered(name, before, them))
  }

  prove if action is :receive(_) and us.agreement.round > before.agreement.round {
    identical(entry_heard(name, them), entry_offered(name, before, them))
  }

  prove if action is :receive(_) {
    us.our_offer is none or identical(us.our_offer, before.our_offer)
  }

  prove if action is :receive(_) {
    identical(entry_offered(name, us, them), entry_offered(name, before, them))
      or identical(entry_offered(name, us, them), entry_answered(name, before, them))
  }

  prove if action is :receive(_) {
    us.endings.get(name) == before.endings.get(name)
      or (us.endings.get(name) is none
        and before.endings.get(name)?.number == entry_heard(name, them).ending)
  }

  prove if action is :receive(_) and us.agreement.round > them.agreement.round {
    before.agreement.round > them.agreement.round
      and identical(entry_offered(name, them, us), entry_offered(name, them, before))
      and identical(entry_offered(name, us, them), entry_offered(name, before, them))
  }

  prove if action is :receive(_) { sparing_holds(ending_log, request_log, name, us, them) }
  if action is :end(ended, _) and ended == name {
    ending_log.latest = us.ending_count
    ending_log.request_heard = request_log.arrived
    ending_log.is_barred = not (request_log.stands and request_log.arrived < request_log.latest)
  }
}

fn they_act_and_log_endings(
  name: Text,
  edit them: Session,
  us: Session,
  edit sent: List<Message>,
  action: Action,
  edit request_log: RequestLog,
  edit ending_log: EndingLog,
) {
  proved require in_step(us, them, sent)
  proved require requests_are_logged(request_log, name, us, them)
  proved require endings_are_in_order(ending_log, name, us, them)
  proved require bar_holds(ending_log, request_log, name, us, them)
  proved require sparing_holds(ending_log, request_log, name, us, them)
  claim succeeds and them.role == old them.role
  claim in_step(us, them, sent)
  claim requests_are_logged(request_log, name, us, them)
  claim endings_are_in_order(ending_log, name, us, them)
  claim bar_holds(ending_log, request_log, name, us, them)
  claim sparing_holds(ending_log, request_log, name, us, them)

  is_wanted = action is :want(wanted, _) and wanted == name
  if is_request(action, name, them) or (is_wanted and ending_log.arrived == ending_log.latest) {
    ending_log.is_barred = false
  }

  // Carrying a channel over isn't wanting it anew, so a hang-up that's on its way still counts.
  if is_carried_over(action, name, them, sent) and ending_log.latest > ending_log.arrived {
    ending_log.is_barred = true
  }

  was_listed = them.desired.has(name)
  is_spared = request_log.stands and request_log.latest > ending_log.request_heard
  spec before = them
  they_act_and_log_requests(name, edit them, us, edit sent, action, edit request_log)
  prove if action is :receive(_) {
    them.our_offer is none or identical(them.our_offer, before.our_offer)
  }

  prove if action is :receive(_) and them.desired.has(name) { before.desired.has(name) }
  prove if action is :receive(_) {
    them.requests.get(name) is none or them.requests.get(name) == before.requests.get(name)
  }

  prove if action is :receive(_) {
    identical(them.agreement, before.agreement)
      or (identical(them.agreement, us.agreement)
        and identical(some(them.agreement.offer), before.our_offer))
  }

  ending = entry_heard(name, them).ending
  is_lost = action is :receive(_) and was_listed and not them.desired.has(name)
  if is_lost and (is_spared or ending <= ending_log.arrived) { ending_log.is_wronged = true }
  ending_log.arrived = max(ending_log.arrived, ending)
  prove if action is :receive(_) { bar_holds(ending_log, request_log, name, us, them) }
}

// Whether they will hear our endings in order, and can't miss the latest.
spec fn endings_are_in_order(
  ending_log: EndingLog,
  name: Text,
  us: Session,
  them: Session,
) -> Bool {
  EndingLog { latest, arrived, .. } = ending_log
  heard = entry_heard(name, them)
  answered = entry_answered(name, us, them)
  offered = entry_offered(name, us, them)
  pending = entry(name, us.desired, us.requests, us.endings)
  0 <= heard.ending <= arrived <= latest <= us.ending_count
    and answered.ending <= latest
    and offered.ending <= latest
    and (adds_no_ending(answered, heard) or answered.ending > arrived)
    and (adds_no_ending(offered, answered) or offered.ending > max(arrived, answered.ending))
    and (adds_no_ending(pending, offered)
      or pending.ending > max(arrived, max(answered.ending, offered.ending)))
    and (pending.ending == latest or (pending.ending == 0 and arrived == latest))
    and (if answered.ending == pending.ending { answered.request_heard == pending.request_heard })
    and if offered.ending == pending.ending { offered.request_heard == pending.request_heard }
}

// Whether a barred name is bound to leave their list, and is in nothing that they've said since
// they answered the ending.
spec fn bar_holds(
  ending_log: EndingLog,
  request_log: RequestLog,
  name: Text,
  us: Session,
  them: Session,
) -> Bool {
  is_answered = them.agreement.round > us.agreement.round
    and entry_offered(name, us, them).ending == ending_log.latest
  (if them.requests.has(name) { request_log.stands })
    and if ending_log.is_barred {
      ending_log.latest > 0
        and (if ending_log.arrived == ending_log.latest {
          not them.desired.has(name)
        } else {
          not them.requests.has(name)
            or them.requests.get(name) == us.endings.get(name)?.request_heard
        })
        and (if is_answered or not us.endings.has(name) {
          not them.agreement.said_by(them.role).channels.has(name)
            and if them.our_offer is some(offer) { not offer.channels.has(name) }
        })
        and if not us.endings.has(name) { not us.agreement.said_by(them.role).channels.has(name) }
    }
}

// Whether a request that we hadn't heard stays in their `requests` for as long as an ending
// from before it is on its way.
spec fn sparing_holds(
  ending_log: EndingLog,
  request_log: RequestLog,
  name: Text,
  us: Session,
  them: Session,
) -> Bool {
  heard = entry_heard(name, them)
  answered = entry_answered(name, us, them)
  offered = entry_offered(name, us, them)
  pending = entry(name, us.desired, us.requests, us.endings)
  is_kept = them.requests.get(name) == request_log.latest
  is_answered = us.agreement.round > them.agreement.round
    and entry_offered(name, them, us).request == request_log.latest
  not ending_log.is_wronged
    and 0 <= ending_log.request_heard <= request_log.arrived
    and answered.request_heard <= ending_log.request_heard
    and offered.request_heard <= ending_log.request_heard
    and pending.request_heard <= ending_log.request_heard
    and heard.request_heard <= ending_log.request_heard
    and if request_log.stands and request_log.latest > ending_log.request_heard {
      (is_kept or adds_no_ending(answered, heard))
        and if is_answered or not is_kept {
          adds_no_ending(offered, answered) and adds_no_ending(pending, offered)
        }
    }
}

// Once our ending of a name has arrived, their reports only run that name on a list that we sent
// after making it. `number` picks any one of our endings.
pub fn never_runs_on_old_consent(
  name: Text,
  number: EndingNumber,
  our_role: Role,
  starts: Starts,
  history: [(Role, Action)],
) -> Bool {
  claim succeeds and result

  var us = starts.session(our_role), them = starts.session(our_role.other())
  var sent = List<Message>(), progress = EndingProgress {}
  for (role, action) in history {
    invariant in_step(us, them, sent)
    invariant is_sent_in_time(progress, name, number, us)
    invariant is_heard_in_time(progress, name, number, them)

    if role == us.role {
      we_act_and_note_progress(name, number, edit us, them, edit sent, action, edit progress)
    } else {
      they_act_and_note_progress(name, number, edit them, us, edit sent, action, edit progress)
    }
  }

  _ = them.take_changes()
  if not (progress.has_arrived and them.running.has(name)) { return true }
  progress.first_round is some(round) and them.agreement.round >= round
}

// How far one of our endings has got.
data EndingProgress {
  first_round: Int? = none,  // The round of our first new message since we made the ending.
  has_arrived: Bool = false,
}

fn we_act_and_note_progress(
  name: Text,
  number: EndingNumber,
  edit us: Session,
  them: Session,
  edit sent: List<Message>,
  action: Action,
  edit progress: EndingProgress,
) {
  proved require in_step(us, them, sent)
  proved require is_sent_in_time(progress, name, number, us)
  proved require is_heard_in_time(progress, name, number, them)
  claim succeeds and us.role == old us.role
  claim in_step(us, them, sent)
  claim is_sent_in_time(progress, name, number, us)
  claim is_heard_in_time(progress, name, number, them)

  before = sent.size
  act(edit us, them, edit sent, action)
  is_first = action is :send and us.ending_count >= number and progress.first_round is none
  if is_first { progress.first_round = sent.get(before)?.round }
}

fn they_act_and_note_progress(
  name: Text,
  number: EndingNumber,
  edit them: Session,
  us: Session,
  edit sent: List<Message>,
  action: Action,
  edit progress: EndingProgress,
) {
  proved require in_step(us, them, sent)
  proved require is_sent_in_time(progress, name, number, us)
  proved require is_heard_in_time(progress, name, number, them)
  claim succeeds and them.role == old them.role
  claim in_step(us, them, sent)
  claim is_sent_in_time(progress, name, number, us)
  claim is_heard_in_time(progress, name, number, them)

  act(edit them, us, edit sent, action)
  prove if them.their_offer is some(offer) { is_current_offer(offer.round, offer.listing, us) }
  prove if entry_heard(name, them).ending >= number {
    progress.has_arrived or progress.first_round is not none
  }

  if entry_heard(name, them).ending >= number { progress.has_arrived = true }
}

// Whether nothing that we've said holds the ending, unless it's from the first round on.
spec fn is_sent_in_time(progress: EndingProgress, name: Text, number: Int, us: Session) -> Bool {
  said = us.agreement.said_by(us.role).endings.get(name)?.number else 0
  offered = us.our_offer?.endings.get(name)?.number else 0
  round = progress.first_round else return said < number and offered < number
  round <= us.agreement.round + 1 and (said < number or round <= us.agreement.round)
}

// Whether, once the ending has arrived, they keep the name off until that round is complete.
spec fn is_heard_in_time(progress: EndingProgress, name: Text, number: Int, them: Session) -> Bool {
  if not progress.has_arrived { return entry_heard(name, them).ending < number }
  round = progress.first_round else return false
  round <= them.agreement.round
    or (them.ended_in_offer.has(name) and round <= (them.their_offer?.round else 0))
}

// A report stops a running channel just if it no longer runs, or if since the last report we've
// ended it or the peer's ending of it has arrived. It does so however soon it's wanted again.
pub fn stops_what_was_ended(
  name: Text,
  our_role: Role,
  starts: Starts,
  history: [(Role, Action)],
) -> Bool {
  claim succeeds and result

  var us = starts.session(our_role), them = starts.session(our_role.other())
  var sent = List<Message>(), was_ended = false
  for (role, action) in history {
    invariant in_step(us, them, sent)
    invariant us.to_stop.has(name) == (was_ended and us.running.has(name))

    if role == us.role {
      was_ended = act_and_note_ending(name, edit us, them, edit sent, action, was_ended)
    } else {
      act(edit them, us, edit sent, action)
    }
  }

  was_running = us.running.has(name)
  report = us.take_changes()
  report.has(:stop(name)) == (was_running and (was_ended or not us.running.has(name)))
}

// Returns whether either end's ending of the name has reached us since our last report.
fn act_and_note_ending(
  name: Text,
  edit us: Session,
  them: Session,
  edit sent: List<Message>,
  action: Action,
  was_ended: Bool,
) -> Bool {
  proved require in_step(us, them, sent)
  proved require us.to_stop.has(name) == (was_ended and us.running.has(name))
  claim succeeds and us.role == old us.role
  claim in_step(us, them, sent)
  claim succeeds and us.to_stop.has(name) == (result and us.running.has(name))

  heard = entry_heard(name, us).ending
  act(edit us, them, edit sent, action)
  if action is :take_changes { return false }
  ending = entry_heard(name, us).ending
  was_ended or (action is :end(ended, _) and ended == name) or (ending != 0 and ending != heard)
}
