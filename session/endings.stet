// An ending takes a name off both lists. It goes in every message until an offer that holds it is
// answered, and leaves the peer a notice.
part of offers

// Says that the peer ended a channel that we listed or were invited to.
pub data Notice { name: Text, reason: Text }

// Does all that `remove` does, and tells the peer to take the name off its list too, and why. Use
// it to hang up, to cancel a request or to decline one. Any name can be ended, listed or not.
pub fn Session.end(edit self, name: Str, reason: Str) {
  claim never panics except [Session.add_ending]
  claim not @desired.has(name) and not @requests.has(name)
  claim not @invited.has(name) and not @dropped.has(name)
  claim every other: Text {
    other == name
      or (@desired.get(other) == (old @desired).get(other)
        and @requests.get(other) == (old @requests).get(other)
        and @invited.has(other) == (old @invited).has(other)
        and @dropped.has(other) == (old @dropped).has(other)
        and @endings.get(other) == (old @endings).get(other))
  }

  claim every other: Text {
    @discounted.has(other) == (other == name or (old @discounted).has(other))
      and @to_stop.has(other)
        == ((other == name and @running.has(name)) or (old @to_stop).has(other))
  }

  claim @needs_offer and @ending_count > old @ending_count
  claim @endings.get(name) is some(ending)
    and ending.number == @ending_count
    and ending.reason == reason
    and ending.request_heard == @spec_last_heard().requests.get(name)

  @remove(name)
  @add_ending(name, reason)
  if @running.has(name) { @to_stop.add(name) }
}

// It replaces any earlier ending of the name, since of two that arrive together the later counts.
fn Session.add_ending(edit self, name: Str, reason: Str) {
  proved require not @invited.has(name)

  @ending_count = @ending_count.checked_add(1) else panic("a session makes fewer than 2^63 endings")
  request_heard = @last_heard().requests.get(name)
  @endings[name] = Ending { number: @ending_count, reason, request_heard }
  @discounted.add(name)
  @needs_offer = true
}

// Returns a notice for each channel or invitation that the peer has ended since the last call, in
// the order in which it ended them.
pub fn Session.take_notices(edit self) -> List<Notice> {
  claim never panics
  claim identical(result, old @notices) and identical(self, Session { ..old self, notices: [] })

  replace(edit @notices, [])
}

// Acts on the endings of a message that's about to replace the peer's list. Returns the names
// whose ending is new, whether or not it spares them.
fn Session.apply_endings(edit self, endings: Endings) -> Set<Text> {
  claim never panics
  claim every name: Text {
    result.has(name) == (old self).spec_is_new_ending(name, endings)
  }

  claim (old self).gains_notices_for(endings, @notices)
  claim every name: Text {
    (old self).keeps_or_loses(name, (old self).is_ended_by(name, endings), self)
  }

  claim (old self).stops_what_is_ended_by(endings, self)
  claim @is_on_hold() == (old self).is_on_hold()
  claim (old self).offers_just_if_the_list_shrinks(self)
  claim @needs_offer or identical(@requests, old @requests)
  claim identical(self, Session {
    ..old self,
    desired: @desired,
    requests: @requests,
    needs_offer: @needs_offer,
    invited: @invited,
    dropped: @dropped,
    held: @held,
    to_stop: @to_stop,
    notices: @notices,
  })

  ended = @newly_ended(endings)
  to_stop = ended.filter(name => @running.has(name))
  notices = @notices_for(endings)
  for at, notice in notices {
    invariant every name: Text {
      (old self).keeps_or_loses(name, notices[..at].any(done => done.name == name), self)
    }

    invariant @needs_offer or identical(@requests, old @requests)

    @remove(notice.name)
  }

  @notices.append(notices)
  @to_stop.add_all(to_stop)
  ended
}

fn Session.newly_ended(self, endings: Endings) -> Set<Text> {
  claim every name: Text { result.has(name) == @spec_is_new_ending(name, endings) }

  var ended = Set<Text>()
  for name, ending in endings {
    if @is_new_ending(name, ending) { ended.add(name) }
  }

  ended
}

fn Session.notices_for(self, endings: Endings) -> List<Notice> {
  claim never panics
  claim @are_notices_for(endings, result)

  var acting = endings.entry_list().filter(entry => @takes_away(entry.key, entry.value))
  prove acting.all_distinct(entry => entry.key)

  acting.sort_by_int(entry => entry.value.number)
  prove every entry in acting {
    endings.get(entry.key) == entry.value and @takes_away(entry.key, entry.value)
  }

  notices = acting.map(entry => Notice { name: entry.key, reason: entry.value.reason })
  prove every name, ending in endings {
    if @takes_away(name, ending) { notices.any(notice => notice.name == name) }
  }

  notices
}

// Whether an ending from the peer takes away a listed channel or an invitation.
fn Session.takes_away(self, name: Str, ending: Ending) -> Bool {
  // If our request hadn't arrived, any answer to it holds this ending. So it's still in `requests`.
  is_spared = @requests.get(name) is some(request) and ending.request_heard != request
  @is_new_ending(name, ending) and (@invited.has(name) or (@desired.has(name) and not is_spared))
}

// Every message holds an ending until it's answered, so one that has arrived was in the last.
fn Session.is_new_ending(self, name: Str, ending: Ending) -> Bool {
  @last_heard().endings.get(name)?.number != ending.number
}

// The names that the peer still counts as not listing once this message has replaced its list.
fn Session.discounted_after(self, message: Message) -> Set<Text> {
  claim every name: Text {
    result.has(name) == (@discounted.has(name) and not @spec_is_new_request(name, message.requests))
  }

  @discounted.filter(name => {
    number = message.requests.get(name) else return true
    not @is_new_request(name, number)
  })
}

// Whether these hold an ending of the name, and not the one that we last heard.
spec fn Session.spec_is_new_ending(self, name: Text, endings: Endings) -> Bool {
  endings.has(name) and endings.get(name)?.number != @spec_last_heard().endings.get(name)?.number
}

// Whether they do, and it doesn't spare the name for a request that the peer hadn't heard.
spec fn Session.is_ended_by(self, name: Text, endings: Endings) -> Bool {
  @spec_is_new_ending(name, endings)
    and (not @requests.has(name) or @requests.get(name) == endings[name].request_heard)
}

// Whether each of our endings is kept until an offer that holds it is answered.
spec fn Session.keeps_endings_until_answered(self, after: Session) -> Bool {
  every name: Text {
    is_answered = after.agreement.round > @agreement.round
      and after.agreement.offer.endings.get(name)?.number == @endings.get(name)?.number
    after.endings.get(name) == if is_answered { none } else { @endings.get(name) }
  }
}

// Whether a name stays discounted until our ending is answered, or a request for it arrives.
spec fn Session.discounts_until_requested(self, after: Session) -> Bool {
  every name: Text {
    after.discounted.has(name)
      == (@discounted.has(name)
        and after.endings.has(name)
        and not @spec_is_new_request(name, after.spec_last_heard().requests))
  }
}

// Whether our list loses the names that the peer has just ended, and is otherwise as it was.
spec fn Session.loses_just_what_is_ended(self, after: Session) -> Bool {
  every name: Text {
    after.desired.get(name)
      == if @is_ended_by(name, after.spec_last_heard().endings) { none } else { @desired.get(name) }
  }
}

// Whether an ending that arrives in an offer keeps the name off, even if it spares the name.
spec fn Session.keeps_off_what_an_offer_ends(self, message: Message, after: Session) -> Bool {
  every name: Text {
    after.ended_in_offer.has(name)
      == (@ended_in_offer.has(name)
        or (message.kind == :offer and @spec_is_new_ending(name, after.spec_last_heard().endings)))
  }
}

// Whether the running names whose ending is new, and no others, are added to those to stop.
spec fn Session.stops_what_is_ended_by(self, endings: Endings, after: Session) -> Bool {
  every name: Text {
    after.to_stop.has(name)
      == (@to_stop.has(name) or (@running.has(name) and @spec_is_new_ending(name, endings)))
  }
}

// Whether the notices for these endings follow those that we had.
spec fn Session.gains_notices_for(self, endings: Endings, after: [Notice]) -> Bool {
  after.size >= @notices.size
    and identical(after[..@notices.size], @notices)
    and @are_notices_for(endings, after[@notices.size..])
}

// Whether there's one for each channel or invitation that's ended, with its reason, in the order in
// which those endings were made, and no others.
spec fn Session.are_notices_for(self, endings: Endings, notices: [Notice]) -> Bool {
  (every name: Text {
    notices.any(notice => notice.name == name)
      == (@is_ended_by(name, endings) and (@desired.has(name) or @invited.has(name)))
  })
    and notices.all_distinct(notice => notice.name)
    and (every notice in notices { endings.get(notice.name)?.reason == notice.reason })
    and every later in 1..notices.size {
      endings[notices[later - 1].name].number <= endings[notices[later].name].number
    }
}

// Whether the name is afterward as if the user had removed it, or else just as it was.
spec fn Session.keeps_or_loses(self, name: Text, is_lost: Bool, after: Session) -> Bool {
  after.desired.get(name) == (if is_lost { none } else { @desired.get(name) })
    and after.requests.get(name) == (if is_lost { none } else { @requests.get(name) })
    and after.invited.has(name) == (@invited.has(name) and not is_lost)
    and after.dropped.has(name) == (@dropped.has(name) and not is_lost)
    and after.held?.get(name) == (if is_lost { none } else { @held?.get(name) })
}

// Whether an offer is due afterward just if it was already, or names have left the desired list.
spec fn Session.offers_just_if_the_list_shrinks(self, after: Session) -> Bool {
  if after.desired.size == @desired.size {
    after.needs_offer == @needs_offer and identical(after.desired, @desired)
  } else {
    after.needs_offer and after.desired.size < @desired.size
  }
}
