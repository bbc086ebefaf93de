// What each end wants of a channel, and the terms that follow from the two wishes.

// Which ways an end wants a channel to run, from its own point of view.
pub table Direction | sends: Bool | receives: Bool {
  both_ways         | true        | true
  send_only         | true        | false
  receive_only      | false       | true
  paused            | false       | false
}

// The direction that fits this one at the other end.
pub table mirrored(direction: Direction) -> Direction {
  :both_ways    => :both_ways
  :send_only    => :receive_only
  :receive_only => :send_only
  :paused       => :paused
}

// What one end wants of a channel. Its favorite format comes first. Formats are compared exactly.
pub data Channel { direction: Direction, formats: List<Text> }

// These are for claims. They don't read Direction's table, so a slip there can't change them too.
pub spec fn wants_to_send(channel: Channel) -> Bool { channel.direction is :both_ways | :send_only }

pub spec fn wants_to_receive(channel: Channel) -> Bool {
  channel.direction is :both_ways | :receive_only
}

// One end's channels, by name. A name means the same channel at both ends.
pub type Channels = Map<Text, Channel>

// The format in which one end sends an agreed channel, and the one in which it receives it. Each is
// none if the channel doesn't run that way.
pub data Terms { sends: Text?, receives: Text? }

// The same terms, as the other end sees them.
pub fn Terms.mirrored(self) -> Terms { Terms { sends: @receives, receives: @sends } }

// The same terms, less any way of running that the direction rules out.
pub fn Terms.limited_to(self, direction: Direction) -> Terms {
  Terms {
    sends: if direction.sends { @sends } else { none },
    receives: if direction.receives { @receives } else { none },
  }
}

// Returns the receiver's favorite among the formats that the sender accepts. It doesn't matter who
// made the offer, so renegotiating one channel never flips the format of another.
fn choose_format(sender: Channel, receiver: Channel) -> Text? {
  claim (result is not none) == receiver.formats.any(format => sender.formats.has(format))
  claim if result is some(format) { sender.formats.has(format) and receiver.formats.has(format) }

  // The peer can make both lists long, so searching one for each of the other would stall us.
  accepted = Set.of(sender.formats)
  receiver.formats.first_where(format => accepted.has(format))
}

// Returns our terms for a channel that both ends list, or none if they share no format.
pub fn agree(ours: Channel, theirs: Channel) -> Terms? {
  claim (result is not none) == ours.formats.any(format => theirs.formats.has(format))

  // A channel runs each way exactly if one end wants to send and the other to receive.
  claim if result is some(terms) {
    (terms.sends is not none) == (wants_to_send(ours) and wants_to_receive(theirs))
      and (terms.receives is not none) == (wants_to_receive(ours) and wants_to_send(theirs))
  }

  claim if result?.sends is some(format) { ours.formats.has(format) and theirs.formats.has(format) }
  claim if result?.receives is some(format) {
    ours.formats.has(format) and theirs.formats.has(format)
  }

  // Each way runs in its receiver's favorite of the shared formats.
  claim if result?.sends is some(format) { is_favorite(format, ours, theirs) }
  claim if result?.receives is some(format) { is_favorite(format, theirs, ours) }

  outgoing = try choose_format(ours, theirs)
  incoming = try choose_format(theirs, ours)
  Terms {
    sends: if ours.direction.sends and theirs.direction.receives { outgoing } else { none },
    receives: if ours.direction.receives and theirs.direction.sends { incoming } else { none },
  }
}

// Whether the receiver lists the format, and the sender accepts none that comes before it.
spec fn is_favorite(format: Text, sender: Channel, receiver: Channel) -> Bool {
  any at in 0..receiver.formats.size {
    receiver.formats[at] == format
      and every earlier in 0..at { not sender.formats.has(receiver.formats[earlier]) }
  }
}

// Each end works out its own terms, and they can't differ.
pub proof fn terms_mirror(ours: Channel, theirs: Channel) {
  claim agree(ours, theirs) == agree(theirs, ours).map(terms => terms.mirrored())
}
