// A call between Ann and Bob, who keep changing it at the same moment. Their messages travel as
// JSON, as they would over a WebSocket.
import json
import offers { Channel, Message, Session, Terms }

const voice = Channel { direction: :both_ways, formats: ["opus", "pcmu"] }
const watch = Channel { direction: :receive_only, formats: ["vp9", "vp8"] }

type Person { name: Text, session: Session }

// Call this after editing the session, and after each message from the peer.
fn Person.catch_up(edit self) -> List<Text> {
  var outgoing = List<Text>()
  while @session.next_message() is some(message) {
    Console.print("  {@name} sends {message.kind.name} {message.round}")
    outgoing.push(json.encode(message))
  }

  for change in @session.take_changes() {
    match change {
      :start(name, terms) => Console.print("  {@name} starts {name}: {describe(terms)}")
      :change(name, terms) => Console.print("  {@name} changes {name}: {describe(terms)}")
      :stop(name) => Console.print("  {@name} stops {name}")
    }
  }

  outgoing
}

fn Person.hear(edit self, text: Str) -> List<Text> {
  match @session.receive(json.decode<Message>(text)) {
    :rolled_back => Console.print("  {@name} rolls back, as the offers crossed")
    :overruled => Console.print("  {@name} ignores the offer that crossed")
    :accepted | :stale => {}
  }

  // Watch whatever we're invited to, but don't turn on our own camera for it.
  for name, _ in @session.invitations() { @session.want(name, watch) }

  @catch_up()
}

fn describe(terms: Terms) -> Text {
  "sends {terms.sends else "nothing"}, receives {terms.receives else "nothing"}"
}

// Both speak before either listens, so their offers cross.
fn settle(edit ann: Person, edit bob: Person) {
  var to_bob = ann.catch_up(), to_ann = bob.catch_up()
  while not (to_bob.is_empty() and to_ann.is_empty()) {
    from_bob = to_bob.flat_map(text => bob.hear(text))
    to_bob = to_ann.flat_map(text => ann.hear(text))
    to_ann = from_bob
  }
}

fn main() {
  var ann = Person { name: "Ann", session: Session.new(:polite, 100) }
  var bob = Person { name: "Bob", session: Session.new(:impolite, 7) }

  Console.print("Both ask for voice.")
  ann.session.want("voice", voice)
  bob.session.want("voice", voice)
  settle(edit ann, edit bob)

  Console.print("Ann shares her screen just as Bob mutes himself.")
  ann.session.want("screen", Channel { direction: :send_only, formats: ["av1", "vp8"] })
  bob.session.set_direction("voice", :receive_only)
  settle(edit ann, edit bob)

  Console.print("Ann stops sharing.")
  ann.session.remove("screen")
  settle(edit ann, edit bob)
}
