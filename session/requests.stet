// A request asks the peer to list a name. It goes in every message until an offer that holds it is
// answered, and the peer sees it as an invitation.
part of offers

fn Session.would_request(self, name: Str) -> Bool {
  @dropped.has(name) or not (@desired.has(name) or @counts_as_listed(name))
}

fn Session.add_request(edit self, name: Str) {
  proved require @desired.has(name)

  @request_count =
    @request_count.checked_add(1) else panic("a session makes fewer than 2^63 requests")
  @requests[name] = @request_count
  @dropped.swap_remove(name)
  @needs_offer = true
}

// Returns the channels that the peer has requested and we don't list, with their directions turned
// to our point of view. To accept one, `want` it, and to decline it, `remove` it.
//
// A channel that we removed or declined is left out until a new request for it arrives, so
// accepting every invitation doesn't undo a removal.
pub fn Session.invitations(self) -> Channels {
  claim never panics
  claim every name: Text { result.has(name) == @invited.has(name) }

  // Accepting one as it stands turns on all that the peer asked for, and nothing else.
  claim every name, invitation in result {
    @spec_last_heard().channels.get(name) is some(theirs) and fits(invitation, theirs)
  }

  var invitations: Channels = Map()
  for name, channel in @last_heard().channels {
    if @invited.has(name) { invitations[name] = turned_round(channel) }
  }

  invitations
}

// Every message holds a request until it's answered, so one that has arrived was in the last.
fn Session.is_new_request(self, name: Str, number: RequestNumber) -> Bool {
  @last_heard().requests.get(name) != number
}

// The names that we're invited to once this message has replaced the peer's list.
fn Session.invited_after(self, message: Message) -> Set<Text> {
  claim every name: Text {
    result.has(name)
      == (message.channels.has(name)
        and not @desired.has(name)
        and (@invited.has(name) or @spec_is_new_request(name, message.requests)))
  }

  var invited = @invited.filter(name => message.channels.has(name))
  for name, number in message.requests {
    is_new = @is_new_request(name, number)
    if is_new and message.channels.has(name) and not @desired.has(name) { invited.add(name) }
  }

  invited
}

// The desired names that the peer has dropped once this message has replaced its list.
fn Session.dropped_after(self, message: Message) -> Set<Text> {
  claim every name: Text {
    result.has(name)
      == (@desired.has(name)
        and not message.channels.has(name)
        and (@dropped.has(name) or @spec_counts_as_listed(name)))
  }

  var dropped = @dropped.filter(name => not message.channels.has(name))
  for name, _ in @last_heard().channels {
    if message.channels.has(name) or @discounted.has(name) { continue }
    if @desired.has(name) { dropped.add(name) }
  }

  dropped
}

// Whether a `want` of this name would be a request.
internal spec fn Session.spec_would_request(self, name: Text) -> Bool {
  not @spec_counts_as_listed(name) and (not @desired.has(name) or @dropped.has(name))
}

// Whether these hold a request for the name, and not the one that we last heard.
spec fn Session.spec_is_new_request(self, name: Text, requests: Requests) -> Bool {
  requests.has(name) and requests.get(name) != @spec_last_heard().requests.get(name)
}

// Whether each request is kept until an offer that holds it is answered, or its channel goes.
spec fn Session.keeps_requests_until_answered(self, after: Session) -> Bool {
  every name: Text {
    is_answered = after.agreement.round > @agreement.round
      and after.agreement.offer.requests.get(name) == @requests.get(name)
    after.requests.get(name)
      == if is_answered or not after.desired.has(name) { none } else { @requests.get(name) }
  }
}

// Whether a new request invites us, and nothing else does. An invitation lasts while the peer lists
// the name, and doesn't end it.
spec fn Session.is_invited_just_by_requests(self, after: Session) -> Bool {
  heard = after.spec_last_heard()
  every name: Text {
    after.invited.has(name)
      == (heard.channels.has(name)
        and not after.desired.has(name)
        and (@spec_is_new_request(name, heard.requests)
          or (@invited.has(name) and not @is_ended_by(name, heard.endings))))
  }
}

// Whether a name is dropped from when the peer stops listing it, for as long as only we do.
spec fn Session.notes_what_the_peer_drops(self, after: Session) -> Bool {
  every name: Text {
    after.dropped.has(name)
      == (after.desired.has(name)
        and not after.spec_last_heard().channels.has(name)
        and (@dropped.has(name) or @spec_counts_as_listed(name)))
  }
}
