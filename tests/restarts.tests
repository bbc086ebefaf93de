// Noticing that an end has restarted, and recovering from it.
import offers { Channel, Message, Outcome, Session, Terms }
import ./people {
  in_a_call, music, settle, sharing, silent, speech, strangers, video, voice, voice_and_screen,
  voice_on, watch,
}

// Takes in the message that told of the peer's restart. Applications from before there was
// `recover` pass it to `receive`, which has to keep working, so a test that calls this tries both.
fn recover_either_way(edit session: Session, message: Message) -> ignorable Outcome {
  if each(true, false) { session.recover(message) } else { session.receive(message) }
}

test "a message is meant for any start of the peer until its sender is paired with one" {
  var (ann, bob) = strangers(:polite)
  ann.session.want("voice", voice)
  bob.session.want("voice", voice)
  from_ann = ann.say()
  from_bob = bob.say()
  expect from_ann.start == 100 and from_ann.meant_for is none

  expect bob.session.receive(from_ann) == :overruled
  expect bob.session.messages_to_resend() == [from_bob]
  expect ann.session.receive(from_bob) == :rolled_back
  [answer, offer] = ann.say_all() else panic("not two messages")
  expect answer.meant_for == 7 and offer.meant_for == 7

  // Her next offer overtakes her answer, and pairs Bob while his own offer is still out.
  expect bob.session.receive(offer) == :accepted
  expect bob.session.messages_to_resend() == [Message { ..from_bob, meant_for: 100 }]
}

test "a message that's overruled or refused doesn't pair us with its sender" {
  var (ann, bob) = strangers(:polite)
  ann.session.want("voice", voice)
  bob.session.want("voice", voice)
  offer = bob.say()
  from_100 = ann.say()
  expect bob.session.receive(from_100) == :overruled
  expect bob.session.receive(Message { ..from_100, round: 9 }) fails :out_of_step

  // The restart is her own, so she has nothing to recover from.
  ann.restart()
  ann.session.receive(offer)
  expect bob.session.receive(ann.say()) == :accepted
}

test "an offer from a peer that has restarted isn't taken as stale" {
  var (ann, bob) = in_a_call()
  bob.restart()
  expect ann.session.receive(bob.say()) fails :peer_restarted
}

test "an answer to an offer from before our restart isn't taken for an answer to ours" {
  var (ann, bob) = strangers()
  bob.session.want("voice", voice)
  ann.session.receive(bob.say())
  _ = ann.say()

  bob.restart_empty()
  bob.session.want("video", video)
  offer = bob.say()
  [answer] = ann.session.messages_to_resend() else panic("not one message")
  expect bob.session.receive(answer) fails :old_session
  expect bob.session.has_pending_changes()
  expect ann.session.receive(offer) fails :peer_restarted
}

test "a channel starts again after a restart, and the old sessions' messages can't disturb it" {
  var (ann, bob) = in_a_call()
  (from_100, from_7) = (copy ann.sent, copy bob.sent)
  bob.restart()
  offer = bob.say()
  before = copy ann.session
  expect ann.session.receive(offer) fails :peer_restarted
  expect ann.session == before

  ann.restart()
  expect recover_either_way(edit ann.session, offer) == :accepted
  settle(edit ann, edit bob)
  expect ann.told() == [:start("voice", voice_on)] and bob.told() == [:start("voice", voice_on)]

  for message in from_7 { expect ann.session.receive(message) fails :old_session }
  for message in from_100 { expect bob.session.receive(message) fails :old_session }
  expect ann.session.is_idle() and ann.told() == [] and ann.session.running["voice"] == voice_on
  expect bob.session.is_idle() and bob.told() == [] and bob.session.running["voice"] == voice_on
}

test "an end that restarts with an empty list is noticed if it asks to make an offer" {
  var (ann, bob) = in_a_call()
  bob.restart_empty()
  offer = bob.say()
  expect ann.session.receive(offer) fails :peer_restarted

  ann.restart()
  recover_either_way(edit ann.session, offer)
  settle(edit ann, edit bob)
  expect bob.invitations() == ["voice"]
}

test "an offer that only the peer's old start took in is lost, and has to be resent" {
  var (ann, bob) = strangers(:polite)
  bob.session.want("voice", voice)
  ann.session.receive(bob.say())

  ann.restart()
  expect bob.session.receive(ann.say()) == :overruled
  expect ann.say_all() == [] and bob.say_all() == []

  ann.hear(bob.session.messages_to_resend())
  settle(edit ann, edit bob)
  expect ann.invitations() == ["voice"]
}

test "a message that tells of a restart may be for our old start, and our offer then recovers" {
  var (ann, bob) = strangers()
  ann.session.want("voice", voice)
  late = ann.say()
  bob.session.receive(late)
  ann.session.receive(bob.say())

  bob.restart()
  bob.session.receive(late)
  answer = bob.say()
  expect ann.session.receive(answer) fails :peer_restarted
  ann.restart_empty()
  expect recover_either_way(edit ann.session, answer) fails :old_session

  offer = ann.say()
  expect bob.session.receive(offer) fails :peer_restarted
  bob.restart()
  bob.session.want("voice", voice)
  recover_either_way(edit bob.session, offer)
  settle(edit ann, edit bob)
  expect ann.invitations() == ["voice"]
}

test "a restart isn't noticed unless its start number is larger" {
  var (ann, bob) = in_a_call()
  first_start = bob.session.start
  before = copy ann.session
  bob.restart(first_start)
  expect ann.session.receive(bob.say()) == :stale
  bob.restart(first_start - 1)
  expect ann.session.receive(bob.say()) fails :old_session
  expect ann.session == before and ann.told() == []

  bob.restart(first_start + 1)
  ann.recover(bob.say())
  settle(edit ann, edit bob)
  expect ann.told() == [:start("voice", voice_on)] and bob.told() == [:start("voice", voice_on)]
}

test "the peer's restart forgets our lost hang-up, so the channel that we wanted again starts" {
  var (ann, bob) = in_a_call()
  ann.session.end("voice", "again")
  ann.session.want("voice", voice)
  _ = ann.say()
  expect ann.told() == [:stop("voice")]

  bob.restart()
  ann.recover(bob.say())
  for _ in 0..2 {
    bob.hear([ann.say()])
    expect bob.invitations() == []
  }

  settle(edit ann, edit bob)
  expect ann.told() == [:start("voice", voice_on)] and bob.told() == [:start("voice", voice_on)]
  expect bob.notices() == [] and bob.invitations() == []
}

test "a restart loses an ending that hasn't arrived, and the name can be ended again" {
  var (ann, bob) = in_a_call([("video", video)])
  ann.session.end("video", "bye")
  ann.restart()
  offer = ann.say()
  expect bob.session.receive(offer) fails :peer_restarted
  expect bob.list() == ["video"]

  bob.restart()
  recover_either_way(edit bob.session, offer)
  settle(edit ann, edit bob)
  expect ann.invitations() == ["video"] and ann.told() == [] and bob.notices() == []

  ann.session.end("video", "bye")
  settle(edit ann, edit bob)
  expect bob.list() == [] and bob.notices() == [("video", "bye")]
}

test "a hang-up just after a restart reaches the peer, in the first offer or a later one" {
  var (ann, bob) = in_a_call()
  ann.restart()
  is_in_first_offer = each(true, false)
  if is_in_first_offer { ann.session.end("voice", "bye") }
  offer = ann.say()
  if not is_in_first_offer { ann.session.end("voice", "bye") }
  bob.recover(offer)
  ann.hear([bob.say()])
  expect ann.invitations() == []

  settle(edit ann, edit bob)
  expect bob.notices() == [("voice", "bye")] and bob.list() == [] and ann.list() == []
  expect ann.invitations() == [] and ann.told() == []
}

test "a hang-up and a new call just after a restart wait for the peer to accept" {
  var (ann, bob) = in_a_call()
  ann.restart()
  ann.session.end("voice", "again")
  ann.session.want("voice", voice)
  bob.recover(ann.say())
  settle(edit ann, edit bob)
  expect bob.notices() == [("voice", "again")] and bob.list() == []
  expect bob.invitations() == ["voice"] and ann.told() == [] and bob.told() == []

  bob.session.want("voice", voice)
  settle(edit ann, edit bob)
  expect ann.told() == [:start("voice", voice_on)] and bob.told() == [:start("voice", voice_on)]
}

test "a channel that the restarted peer neither lists nor ends is carried over as a request" {
  var (ann, bob) = in_a_call()
  ann.session.remove("voice")
  ann.restart()
  offer = ann.say()

  // So it's spared by a hang-up that comes too late for the first offer, as README.md warns.
  if each(false, true) { ann.session.end("voice", "bye") }
  bob.recover(offer)
  settle(edit ann, edit bob)
  expect bob.list() == ["voice"] and bob.notices() == [] and ann.invitations() == ["voice"]
}

test "a recovery that's refused leaves every request standing" {
  var (ann, bob) = in_a_call()
  ann.restart()
  for_old_start = Message { ..ann.say(), meant_for: bob.session.start }
  bob.restart()
  before = copy bob.session
  expect bob.session.recover(for_old_start) fails :old_session
  expect bob.session == before and bob.say().requests.has("voice")
}

test "once a session has sent or taken in a message, recovering is only receiving" {
  var (ann, bob) = strangers()
  ann.restart()
  bob.restart()
  if each(false, true) {
    _ = bob.say()
  } else {
    bob.hear([ann.say()])
    ann.hear([bob.say()])
  }

  bob.session.want("voice", voice)
  ann.session.end("voice", "bye")
  offer = ann.say()
  var received = copy bob.session
  expect bob.session.recover(offer) == received.receive(offer) and bob.session == received
}

test "only the first call to take in a message can withdraw a new session's requests" {
  var (ann, bob) = in_a_call()
  ann.restart()
  bob.restart()
  offer = ann.say()
  recovers_first = each(false, true)
  first = if recovers_first { bob.session.recover(offer) } else { bob.session.receive(offer) }
  expect first == :accepted and bob.session.recover(offer) == :stale

  answer = bob.say()
  expect answer.kind == :answer and answer.requests.has("voice") == not recovers_first
}

test "a hold is carried over a restart, with the edits that were made during it" {
  var (ann, bob) = in_a_call(voice_and_screen)
  ann.session.hold()
  bob.session.hold()
  ann.session.want("voice", music)
  ann.session.remove("screen")
  ann.session.want("video", video)
  settle(edit ann, edit bob)

  ann.restart()
  bob.restart()
  settle(edit ann, edit bob)
  expect ann.session.is_on_hold() and bob.session.is_on_hold()
  expect ann.told() == [:start("voice", silent)] and bob.invitations() == ["video"]

  bob.session.resume()
  settle(edit ann, edit bob)
  expect ann.told() == [:change("voice", Terms { sends: "pcmu", receives: none })]

  ann.session.set_direction("video", :receive_only)
  ann.session.resume()
  settle(edit ann, edit bob)
  expect ann.told() == [:change("voice", voice_on)] and not ann.session.desired.has("screen")
  expect ann.session.desired["video"] == watch
}

test "a channel that was ended and accepted again during a hold isn't held after a restart" {
  var (ann, bob) = in_a_call(voice_and_screen)
  ann.session.hold()
  settle(edit ann, edit bob)
  bob.session.end("voice", "bye")
  settle(edit ann, edit bob)
  bob.session.want("voice", Channel { ..speech, direction: :send_only })
  settle(edit ann, edit bob)
  listen = Channel { ..speech, direction: :receive_only }
  ann.session.want("voice", listen)
  settle(edit ann, edit bob)

  bob.restart()
  ann.recover(bob.say())
  settle(edit ann, edit bob)
  ann.session.resume()
  settle(edit ann, edit bob)
  expect ann.session.running["screen"] == sharing and ann.session.desired["voice"] == listen

  bob.session.set_direction("voice", :both_ways)
  settle(edit ann, edit bob)
  expect ann.session.running["voice"] == Terms { sends: none, receives: "opus" }
}
