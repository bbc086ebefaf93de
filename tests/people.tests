// Helpers for the tests that act out a call between two people.
import json
import offers { Change, Message, Session }

// One end, with all that it has sent, and what it has been told since the test last looked.
pub data Person { session: Session, sent: List<Message> = [], reports: List<Change> = [] }

pub fn Person.report(edit self) { @reports.append(@session.take_changes()) }

pub fn Person.told(edit self) -> List<Change> {
  @report()
  replace(edit @reports, [])
}

pub fn Person.notices(edit self) -> List<(Text, Text)> {
  @session.take_notices().map(notice => (notice.name, notice.reason))
}

pub fn Person.invitations(self) -> List<Text> { @session.invitations().keys() }

pub fn Person.list(self) -> List<Text> { @session.desired.keys() }

// The next message, as the peer would read it.
pub fn Person.say(edit self) -> Message {
  message = @session.next_message() else panic("nothing to send")
  @sent.push(message)
  json.decode<Message>(json.encode(message))
}

// Has each end take in what the other has yet to hear, until both are idle. They speak at once, so
// any offers cross, and they take their reports after every message.
pub fn settle(edit ann: Person, edit bob: Person) {
  for _ in 0..8 {
    while ann.session.next_message() is some(message) { ann.sent.push(message) }
    while bob.session.next_message() is some(message) { bob.sent.push(message) }
    ann.hear(bob.sent.last_items(2))
    bob.hear(ann.sent.last_items(2))
    if ann.session.is_idle() and bob.session.is_idle() { return }
  }

  panic("they didn't settle")
}

pub fn Person.hear(edit self, messages: [Message]) {
  @report()
  for message in messages {
    @session.receive(json.decode<Message>(json.encode(message)))
    @report()
  }
}

// Begins the next start as README.md says to, with the same list and any hold.
pub fn Person.restart(edit self) {
  var session = Session.new(@session.role, @session.start + 1)
  expect not session.is_on_hold()
  if @session.held is some(channels) {
    for name, channel in channels { session.want(name, channel) }
    session.hold()
  }

  for name, channel in @session.desired { session.want(name, channel) }
  session.ask_to_offer()
  self = Person { session }
}

// Hears of the peer's restart from this message, and recovers as README.md says to.
pub fn Person.recover(edit self, message: Message) {
  expect @session.receive(message) fails :peer_restarted
  @restart()
  @session.recover(message)
}
