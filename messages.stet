// What the two ends tell each other, and the agreement that an offer and its answer make.
import json { Json }
import ./channels { Channels, Terms, agree }

// One end of a session must be polite and the other impolite. When offers cross, the polite end
// gives way.
pub type Role = polite | impolite

pub fn Role.other(self) -> Role {
  if self == :polite { :impolite } else { :polite }
}

pub type Kind = offer | answer

pub type Round = Int where it >= 1

// Offers and answers both hold their sender's whole desired list. Rounds count from 1, and an
// answer has its offer's round, as does an offer that crosses it.
pub data Message { kind: Kind, from: Role, round: Round, channels: Channels }

pub Message is Json

// The latest offer that was answered. Both ends keep the same record, and read their terms from it.
// Its round is 0 until the first answer.
pub data Agreement {
  round: Int = 0,
  offerer: Role = :impolite,
  offer: Channels = Map(),
  answer: Channels = Map(),
} where round >= 0

pub fn Agreement.said_by(self, role: Role) -> read Channels {
  if role == @offerer { @offer } else { @answer }
}

pub fn Agreement.terms_for(self, role: Role, name: Str) -> Terms? {
  agree(try @said_by(role).get(name), try @said_by(role.other()).get(name))
}
