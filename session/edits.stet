// The user's edits to one channel of the desired list.
part of offers

pub data NoSuchChannel { name: Text }

NoSuchChannel is Shown {
  fn text(self) -> Text { "there's no channel named {@name} in the desired list" }
}

// Adds a channel to the desired list, or replaces the one with that name.
//
// If the peer doesn't list the name, and it's new to our list or this is the first `want` of it
// since the peer dropped it, that's a request. It invites the peer, whatever it declined before.
// The peer counts as not listing a name whose ending is pending, until a request for it arrives.
pub fn Session.want(edit self, name: Str, channel: Channel) {
  claim never panics except [Session.add_request]
  claim @desired.get(name) == channel
  claim every other: Text {
    other == name
      or (@desired.get(other) == (old @desired).get(other)
        and @requests.get(other) == (old @requests).get(other)
        and @invited.has(other) == (old @invited).has(other))
  }

  claim every other: Text {
    @dropped.has(other) == (other != name and (old @dropped).has(other))
  }

  claim if (old self).spec_would_request(name) {
    @needs_offer and @request_count > old @request_count and @requests.get(name) == @request_count
  } else if (old @desired).get(name) == channel {
    identical(self, old self)
  } else {
    @needs_offer and @request_count == old @request_count and identical(@requests, old @requests)
  }

  is_request = @would_request(name)
  @put(name, channel)
  if is_request { @add_request(name) }
}

// Changes which ways a desired channel runs. Use it to pause one, and to resume it. It never
// invites the peer.
pub fn Session.set_direction(edit self, name: Str, direction: Direction) fails NoSuchChannel {
  claim never panics
  claim match (old @desired).get(name) {
    some(channel) => succeeds and @desired.get(name) == Channel { ..channel, direction }
    none => fails and identical(self, old self)
  }

  claim every other: Text {
    other == name or @desired.get(other) == (old @desired).get(other)
  }

  channel = @desired.get(name) else fail NoSuchChannel { name }
  @put(name, Channel { ..channel, direction })
}

fn Session.put(edit self, name: Str, channel: Channel) {
  if @desired.get(name) == channel { return }
  @desired[name] = channel
  @invited.swap_remove(name)
  @needs_offer = true
}

// Takes a channel off the desired list, or declines an invitation to it. It's then no longer held.
pub fn Session.remove(edit self, name: Str) {
  claim never panics
  claim not @desired.has(name)
  claim every other: Text {
    other == name or @desired.get(other) == (old @desired).get(other)
  }

  // It hides the requests for this name that have arrived, and withdraws our own.
  claim every other: Text {
    @invited.has(other) == (other != name and (old @invited).has(other))
      and @dropped.has(other) == (other != name and (old @dropped).has(other))
      and @requests.has(other) == (other != name and (old @requests).has(other))
  }

  // Declining changes nothing that the peer needs to hear.
  claim @needs_offer == (old @needs_offer or (old @desired).has(name))

  if @desired.swap_remove(name) is not none { @needs_offer = true }
  @requests.swap_remove(name)
  @invited.swap_remove(name)
  @dropped.swap_remove(name)
  if edit @held is some(held) { held.swap_remove(name) }
}
