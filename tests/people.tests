// Helpers for the tests that act out a call between two people.
import json
import offers { Change, Channel, Message, Role, Session, Terms }

pub const voice = Channel { direction: :both_ways, formats: ["opus"] }
pub const video = Channel { direction: :both_ways, formats: ["vp8"] }
pub const share = Channel { direction: :send_only, formats: ["vp8"] }
pub const watch = Channel { direction: :receive_only, formats: ["vp8"] }

// Voice that also accepts the format that music is played in, during a hold.
pub const speech = Channel { direction: :both_ways, formats: ["opus", "pcmu"] }
pub const music = Channel { direction: :send_only, formats: ["pcmu"] }
pub const voice_and_screen: [(Str, Channel)] = [("voice", speech), ("screen", share)]

// The terms on which the first four run, and those of a channel that runs neither way.
pub const voice_on = Terms { sends: "opus", receives: "opus" }
pub const video_on = Terms { sends: "vp8", receives: "vp8" }
pub const sharing = Terms { sends: "vp8", receives: none }
pub const watching = Terms { sends: none, receives: "vp8" }
pub const silent = Terms { sends: none, receives: none }

pub data Person {
  session: Session,
  sent: List<Message> = [],
  heard: List<Message> = [],   // The messages that were given to `hear`.
  reports: List<Change> = [],  // What it has been told since the test last looked.
}

// Ann and Bob, who list nothing. Her start number is 100, and his is 7. Unless it gives her role, a
// test that calls this runs twice, once with each of them polite.
pub fn strangers(anns_role: Role? = none) -> (Person, Person) {
  role = anns_role else each(Role.all)
  (Person { session: Session.new(role, 100) }, Person { session: Session.new(role.other(), 7) })
}

// The same two, once they've been told to start these channels. Each runs both ways, except that
// Bob watches one that's given as `share`.
pub fn in_a_call(
  channels: [(Str, Channel)] = [("voice", voice)],
  anns_role: Role? = none,
) -> (Person, Person) {
  var (ann, bob) = strangers(anns_role)
  var anns_starts = List<Change>(), bobs_starts = List<Change>()
  for (name, channel) in channels {
    ann.session.want(name, channel)
    bob.session.want(name, if channel == share { watch } else { channel })
    format = channel.formats[0]
    terms = Terms { sends: format, receives: if channel == share { none } else { format } }
    anns_starts.push(:start(name, terms))
    bobs_starts.push(:start(name, Terms { sends: terms.receives, receives: terms.sends }))
  }

  settle(edit ann, edit bob)
  expect ann.told() == anns_starts and bob.told() == bobs_starts
  (ann, bob)
}

pub fn Person.report(edit self) { @reports.append(@session.take_changes()) }

pub fn Person.told(edit self) -> List<Change> {
  @report()
  replace(edit @reports, [])
}

pub fn Person.notices(edit self) -> List<(Text, Text)> {
  @session.take_notices().map(notice => (notice.name, notice.reason))
}

pub fn Person.invitations(self) -> List<Text> { @session.invitations().keys() }

pub fn Person.list(self) -> List<Text> { @session.desired.keys() }

// The next message, as the peer would read it.
pub fn Person.say(edit self) -> Message {
  message = @session.next_message() else panic("nothing to send")
  @sent.push(message)
  json.decode<Message>(json.encode(message))
}

pub fn Person.say_all(edit self) -> List<Message> {
  var messages = List<Message>()
  while @session.next_message() is some(message) { messages.push(message) }
  @sent.extend(messages)
  messages
}

// Has each end take in what the other has yet to hear, until both are idle. They speak at once, so
// any offers cross, and they take their reports after every message.
pub fn settle(edit ann: Person, edit bob: Person) {
  for _ in 0..8 {
    _ = (ann.say_all(), bob.say_all())
    ann.hear(bob.sent.last_items(2))
    bob.hear(ann.sent.last_items(2))
    if ann.session.is_idle() and bob.session.is_idle() { return }
  }

  panic("they didn't settle")
}

// Passes on only new messages, and takes no reports, so that the next report covers all of them.
pub fn settle_without_reports(edit ann: Person, edit bob: Person) {
  loop {
    (from_ann, from_bob) = (ann.say_all(), bob.say_all())
    if from_ann.is_empty() and from_bob.is_empty() { break }
    for message in from_ann { bob.session.receive(message) }
    for message in from_bob { ann.session.receive(message) }
  }

  expect ann.session.is_idle() and bob.session.is_idle()
}

pub fn Person.hear(edit self, messages: [Message]) {
  @report()
  for message in messages {
    outcome = @session.receive(json.decode<Message>(json.encode(message)))
    @report()

    // `settle` repeats the last two messages, and mustn't pass only because it does.
    if @heard.last_items(2).has(message) {
      expect outcome is :stale | :overruled
    } else {
      @heard.push(message)
    }
  }
}

// Begins again as README.md says to, with the same list and any hold. The start number is the next
// one unless it's given.
pub fn Person.restart(edit self, start: Int? = none) {
  var session = Session.new(@session.role, start else (@session.start + 1))
  expect not session.is_on_hold()
  if @session.held is some(channels) {
    for name, channel in channels { session.want(name, channel) }
    session.hold()
  }

  for name, channel in @session.desired { session.want(name, channel) }
  session.ask_to_offer()
  self = Person { session }
}

// Begins the next start with nothing on its list.
pub fn Person.restart_empty(edit self) {
  self = Person { session: Session.new(@session.role, @session.start + 1) }
  @session.ask_to_offer()
}

// Hears of the peer's restart from this message, and recovers as README.md says to.
pub fn Person.recover(edit self, message: Message) {
  expect @session.receive(message) fails :peer_restarted
  @restart()
  @session.recover(message)
}
