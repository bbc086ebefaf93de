// What we last heard of the peer's list. Requests and endings are both judged against it.
part of offers

// Returns the peer's channel as last heard, turned to our point of view as an invitation is. It's
// none if the peer doesn't list the name, or counts as not listing it since we've ended it.
//
// It doesn't know why our own channel differs, so wanting it blindly would undo a mute.
pub fn Session.peer_channel(self, name: Str) -> Channel? {
  claim never panics
  claim (result is not none) == @spec_counts_as_listed(name)
  claim if result is some(ours) {
    @spec_last_heard().channels.get(name) is some(theirs) and fits(ours, theirs)
  }

  if @discounted.has(name) { return none }
  turned_round(try @last_heard().channels.get(name))
}

fn turned_round(channel: Channel) -> Channel {
  Channel { ..channel, direction: channels.mirrored(channel.direction) }
}

// The latest that we've heard of the peer's list, with the requests and endings that came with it.
fn Session.last_heard(self) -> read Listing {
  if @their_offer is some(offer) { return offer.listing }
  @agreement.said_by(@role.other())
}

fn Session.counts_as_listed(self, name: Str) -> Bool {
  @last_heard().channels.has(name) and not @discounted.has(name)
}

// What the peer said in an offer that we haven't answered, or else in the latest round.
internal spec fn Session.spec_last_heard(self) -> Listing {
  match @their_offer {
    some(offer) => offer.listing
    none => if @agreement.offerer == @role { @agreement.answer } else { @agreement.offer }
  }
}

// This is `@spec_last_heard().channels.has(name)`, for the claims below Session. The prover can't
// follow `has` on a spec function's result there.
spec fn Session.is_in_last_heard(self, name: Text) -> Bool {
  match @their_offer {
    some(offer) => offer.listing.channels.has(name)
    none => @agreement.said_by(@role.other()).channels.has(name)
  }
}

// Whether the peer listed the name when last heard, and no ending of ours makes it count as gone.
spec fn Session.spec_counts_as_listed(self, name: Text) -> Bool {
  @spec_last_heard().channels.has(name) and not @discounted.has(name)
}

// Whether our channel has the peer's formats, and runs just the ways that it asks for.
spec fn fits(ours: Channel, theirs: Channel) -> Bool {
  wants_to_send(ours) == wants_to_receive(theirs)
    and wants_to_receive(ours) == wants_to_send(theirs)
    and ours.formats == theirs.formats
}
