// What the two ends tell each other, and the agreement that an offer and its answer make.
import json { Json }
import ./channels { Channels, Terms, agree }

// One end of a session must be polite and the other impolite. When offers cross, the polite end
// gives way.
pub type Role = polite | impolite

pub fn Role.other(self) -> Role {
  if self == :polite { :impolite } else { :polite }
}

pub type Kind = offer | answer

pub type Round = Int where it >= 1

pub type RequestNumber = Int where it >= 1

// The channels that an end is asking the other for, each with a number that no other request of its
// session has. So a request that's heard twice can be told from a second one.
pub type Requests = Map<Text, RequestNumber>

pub type EndingNumber = Int where it >= 1

// Asks the peer to take a name off its list.
pub data Ending {
  number: EndingNumber,  // A session numbers its endings in the order that it makes them.
  reason: Text,
  // The peer's request for the name that came with its latest list, when the ending was made. So
  // any other request that the peer still has out hadn't arrived.
  request_heard: RequestNumber?,
}

// An end's latest ending of each name.
pub type Endings = Map<Text, Ending>

// What an end says in one round: its whole desired list, and its unanswered requests and endings.
pub data Listing {
  channels: Channels = Map(),
  requests: Requests = Map(),
  endings: Endings = Map(),
}

// Offers and answers both hold their sender's whole desired list. Rounds count from 1, and an
// answer has its offer's round, as does an offer that crosses it.
pub data Message {
  kind: Kind,
  from: Role,
  start: Int,       // The sender's start number.
  meant_for: Int?,  // The start of the receiver that the sender is paired with, or none for any.
  round: Round,
  channels: Channels,
  requests: Requests,
  endings: Endings = Map(),
}

// A message with no endings reads and writes just as it did before there were any.
pub Message is Json { omits_defaults = true }

internal fn Message.listing(self) -> Listing {
  claim identical(result.channels, @channels) and identical(result.requests, @requests)
  claim identical(result.endings, @endings)

  Listing { channels: @channels, requests: @requests, endings: @endings }
}

// The latest offer that was answered. Both ends keep the same record, and read their terms from it.
// Its round is 0 until the first answer.
pub data Agreement {
  round: Int = 0,
  offerer: Role = :impolite,
  offer: Listing = Listing {},
  answer: Listing = Listing {},
} where round >= 0

pub fn Agreement.said_by(self, role: Role) -> read Listing {
  if role == @offerer { @offer } else { @answer }
}

pub fn Agreement.terms_for(self, role: Role, name: Str) -> Terms? {
  agree(try @said_by(role).channels.get(name), try @said_by(role.other()).channels.get(name))
}
