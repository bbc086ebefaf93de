// Putting a call on hold, and resuming it. Both are only edits, so the peer never hears of a hold.
part of offers

// Puts this end on hold, which pauses every desired channel. It does nothing if we're on hold
// already. Edits work as usual meanwhile, and the peer sees only an edit.
pub fn Session.hold(edit self) {
  claim never panics
  claim (old self).asks_for_the_same(self)
  claim (old self).offers_just_if_a_channel_differs(self)
  claim if (old self).is_on_hold() {
    identical(self, old self)
  } else {
    identical(@held, some(old @desired)) and every name: Text {
      match (old @desired).get(name) {
        some(channel) => @desired.get(name) == Channel { ..channel, direction: :paused }
        none => not @desired.has(name)
      }
    }
  }

  if @is_on_hold() { return }
  before = copy @desired
  for name, channel in before {
    invariant every other: Text {
      @desired.get(other)
        == if before.get(other) is some(earlier) and not _rest.has(other) {
          Channel { ..earlier, direction: :paused }
        } else {
          before.get(other)
        }
    }

    invariant (old self).offers_just_if_a_channel_differs(self)

    @put(name, Channel { direction: :paused, formats: copy channel.formats })
  }

  @held = before
}

// Ends the hold, if there is one, and puts the channels that we've listed ever since it began back
// as they were then. It leaves any other name alone, and never invites the peer.
pub fn Session.resume(edit self) {
  claim never panics
  claim (old self).asks_for_the_same(self)
  claim (old self).offers_just_if_a_channel_differs(self)
  claim not @is_on_hold()
  claim if not (old self).is_on_hold() { identical(self, old self) }
  claim every name: Text {
    @desired.get(name) == ((old @held)?.get(name) else (old @desired).get(name))
  }

  held = @held.take() else return
  for name, channel in held {
    invariant every other: Text {
      is_done = held.has(other) and not _rest.has(other)
      @desired.get(other) == if is_done { held.get(other) } else { (old @desired).get(other) }
    }

    @put(name, channel)
  }
}

// Whether this end is on hold. The peer's hold looks like any other pause.
pub fn Session.is_on_hold(self) -> Bool {
  claim never panics

  @held is not none
}

// Whether no request is made or canceled, and a `want` of any name is a request just if it was.
spec fn Session.asks_for_the_same(self, after: Session) -> Bool {
  identical(after.requests, @requests)
    and every name: Text { after.spec_would_request(name) == @spec_would_request(name) }
}

// Whether an offer is due afterward just if it was already, or some desired channel differs.
spec fn Session.offers_just_if_a_channel_differs(self, after: Session) -> Bool {
  if every name: Text { after.desired.get(name) == @desired.get(name) } {
    after.needs_offer == @needs_offer and identical(after.desired, @desired)
  } else {
    after.needs_offer
  }
}
