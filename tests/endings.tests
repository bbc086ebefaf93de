// Ending a name, to hang up, to cancel a request or to decline one.
import json
import offers { Change, Channel, Message, Session, Terms }

const vp8 = Channel { direction: :both_ways, formats: ["vp8"] }
const on = Terms { sends: "vp8", receives: "vp8" }

// One end, with all that it has sent, and what it has been told since the test last looked.
type Person { session: Session, sent: List<Message> = [], reports: List<Change> = [] }

fn Person.report(edit self) { @reports.append(@session.take_changes()) }

fn Person.told(edit self) -> List<Change> {
  @report()
  replace(edit @reports, [])
}

// The next message, as the peer would read it.
fn Person.say(edit self) -> Message {
  message = @session.next_message() else panic("nothing to send")
  @sent.push(message)
  json.decode<Message>(json.encode(message))
}

// Has each end take in what the other has yet to hear, until both are idle. They speak at once, so
// any offers cross, and they take their reports after every message.
fn settle(edit ann: Person, edit bob: Person) {
  for _ in 0..8 {
    while ann.session.next_message() is some(message) { ann.sent.push(message) }
    while bob.session.next_message() is some(message) { bob.sent.push(message) }
    ann.hear(bob.sent.last_items(2))
    bob.hear(ann.sent.last_items(2))
    if ann.session.is_idle() and bob.session.is_idle() { return }
  }

  panic("they didn't settle")
}

fn Person.hear(edit self, messages: [Message]) {
  @report()
  for message in messages {
    @session.receive(json.decode<Message>(json.encode(message)))
    @report()
  }
}

// Ann and Bob, who run these channels. A test that calls this runs twice, the second time with the
// roles swapped.
fn running(names: [Str]) -> (Person, Person) {
  var ann = Person { session: Session.new(:polite, 100) }
  var bob = Person { session: Session.new(:impolite, 7) }
  if each(false, true) { swap(edit ann, edit bob) }
  for name in names {
    ann.session.want(name, vp8)
    bob.session.want(name, vp8)
  }

  settle(edit ann, edit bob)
  expect ann.told().size == names.size and bob.told().size == names.size
  (ann, bob)
}

test "an ending is pending until an offer that holds it is answered, though nobody lists its name" {
  var (ann, bob) = running([])
  bob.session.ask_to_offer()
  ann.session.receive(bob.say())
  ann.session.end("video", "bye")
  answer = ann.say()
  expect answer.kind == :answer and answer.endings["video"].reason == "bye"

  bob.session.receive(answer)
  ann.session.want("video", vp8)
  ann.session.remove("video")
  offer = ann.say()
  expect offer.endings == answer.endings and ann.session.messages_to_resend() == [answer, offer]

  bob.session.receive(offer)
  expect ann.session.has_pending_changes()
  ann.session.receive(bob.say())
  expect ann.session.is_idle()
  ann.session.ask_to_offer()
  expect ann.say().endings.is_empty()
}

test "an answer doesn't settle an ending that was made after the offer" {
  var (ann, bob) = running(["video"])
  ann.session.end("video", "first")
  bob.session.receive(ann.say())
  ann.session.end("video", "second")
  ann.session.receive(bob.say())
  expect ann.say().endings["video"].reason == "second"
}

test "an ended channel stays off though it's wanted again at once, and the agreement stands" {
  var (ann, bob) = running(["video"])
  ann.session.end("video", "bye")
  ann.session.want("video", vp8)
  expect ann.told() == [:stop("video")] and ann.session.terms("video") == on

  bob.session.ask_to_offer()
  ann.session.receive(bob.say())
  for _ in 0..2 {
    _ = ann.say()
    expect ann.told() == [] and ann.session.terms("video") == on
  }
}
