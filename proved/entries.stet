// What each list that's on its way says of one name. The proofs about invitations and endings both
// follow a name through these.
part of proved

// What one list says of the name.
data Entry { is_listed: Bool, request: Int, ending: Int, request_heard: Int }

fn entry(name: Text, channels: Channels, requests: Requests, endings: Endings) -> Entry {
  Entry {
    is_listed: channels.has(name),
    request: requests.get(name) else 0,
    ending: endings.get(name)?.number else 0,
    request_heard: endings.get(name)?.request_heard else 0,
  }
}

fn entry_heard(name: Text, us: Session) -> Entry {
  if us.their_offer is some(offer) {
    return entry(name, offer.listing.channels, offer.listing.requests, offer.listing.endings)
  }

  said = us.agreement.said_by(us.role.other())
  entry(name, said.channels, said.requests, said.endings)
}

// They hear our lists in this order, though it may skip some: an answer that's on its
// way, an offer that's out, and the desired list. One that isn't there counts as the one before it.
spec fn entry_answered(name: Text, us: Session, them: Session) -> Entry {
  if us.agreement.round <= them.agreement.round or them.their_offer is not none {
    return entry_heard(name, them)
  }

  answer = us.agreement.answer
  entry(name, answer.channels, answer.requests, answer.endings)
}

spec fn entry_offered(name: Text, us: Session, them: Session) -> Entry {
  offer = us.our_offer else return entry_answered(name, us, them)
  entry(name, offer.channels, offer.requests, offer.endings)
}

spec fn adds_no_ending(later: Entry, earlier: Entry) -> Bool {
  later.ending == 0 or later.ending == earlier.ending
}
