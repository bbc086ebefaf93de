// Ending a name, to hang up, to cancel a request or to decline one.
import json
import offers { Change, Channel, Message, Notice }
import ./people {
  Person, in_a_call, settle, settle_without_reports, silent, strangers, video, video_on, voice,
  voice_on,
}

const stop_then_start: List<Change> = [:stop("voice"), :start("voice", voice_on)]

test "an ending is pending until an offer that holds it is answered, though nobody lists its name" {
  var (ann, bob) = strangers()
  bob.session.ask_to_offer()
  ann.session.receive(bob.say())
  ann.session.end("video", "bye")
  answer = ann.say()
  expect answer.kind == :answer and answer.endings["video"].reason == "bye"

  bob.session.receive(answer)
  ann.session.want("video", video)
  ann.session.remove("video")
  offer = ann.say()
  expect offer.endings == answer.endings and ann.session.messages_to_resend() == [answer, offer]

  bob.session.receive(offer)
  expect ann.session.has_pending_changes()
  ann.session.receive(bob.say())
  expect ann.session.is_idle()
  ann.session.ask_to_offer()
  expect ann.say().endings.is_empty()
}

test "an answer doesn't settle an ending that was made after the offer" {
  var (ann, bob) = in_a_call([("video", video)])
  ann.session.end("video", "first")
  bob.session.receive(ann.say())
  ann.session.end("video", "second")
  ann.session.receive(bob.say())
  expect ann.say().endings["video"].reason == "second"
}

test "an ended channel stays off though it's wanted again at once, and the agreement stands" {
  var (ann, bob) = in_a_call([("video", video)])
  ann.session.end("video", "bye")
  ann.session.want("video", video)
  expect ann.told() == [:stop("video")] and ann.session.terms("video") == video_on

  bob.session.ask_to_offer()
  ann.session.receive(bob.say())
  for _ in 0..2 {
    _ = ann.say()
    expect ann.told() == [] and ann.session.terms("video") == video_on
  }
}

test "a decline takes the name off the caller's list with a notice, and she can ask again" {
  var (ann, bob) = strangers()
  ann.session.want("video", video)
  settle(edit ann, edit bob)
  bob.session.end("video", "busy")
  settle(edit ann, edit bob)
  expect ann.list() == []
    and ann.session.take_notices() == [Notice { name: "video", reason: "busy" }]
  expect ann.notices() == [] and bob.notices() == [] and bob.invitations() == []
  expect ann.told() == [] and bob.told() == []

  ann.session.want("video", video)
  settle(edit ann, edit bob)
  expect bob.invitations() == ["video"]
}

test "a decline can go in the answer to the request" {
  var (ann, bob) = strangers()
  ann.session.want("video", video)
  bob.hear([ann.say()])
  bob.session.end("video", "busy")
  ann.hear([bob.say()])
  expect ann.list() == [] and ann.notices() == [("video", "busy")]
}

test "after a hang-up, nothing starts again until the peer accepts" {
  var (ann, bob) = in_a_call([("voice", voice), ("video", video)])
  ann.session.end("video", "bye")
  expect ann.told() == [:stop("video")]
  settle(edit ann, edit bob)
  expect bob.told() == [:stop("video")] and bob.notices() == [("video", "bye")]
  expect bob.list() == ["voice"]

  ann.session.want("video", video)
  settle(edit ann, edit bob)
  expect bob.invitations() == ["video"] and ann.told() == [] and bob.told() == []

  bob.session.want("video", video)
  settle(edit ann, edit bob)
  expect ann.told() == [:start("video", video_on)] and bob.told() == [:start("video", video_on)]
}

test "a hang-up is read from JSON that has an unknown field" {
  var (ann, bob) = in_a_call()
  ann.session.end("voice", "bye")
  text = `{"note":"hi",` + json.encode(ann.say())[1..]
  expect bob.session.receive(json.decode<Message>(text)) == :accepted
  expect bob.notices() == [("voice", "bye")] and bob.list() == []
}

// Ann ends a running channel and wants it again, while Bob edits it.
fn ended_and_wanted_again() -> (Person, Person) {
  var (ann, bob) = in_a_call([("video", video)])
  ann.session.end("video", "again")
  ann.session.want("video", video)
  bob.session.want("video", Channel { ..video, formats: ["av1", "vp8"] })
  expect ann.say().kind == :offer and bob.say().kind == :offer
  settle(edit ann, edit bob)
  expect ann.told() == [:stop("video")] and bob.told() == [:stop("video")]
  expect bob.notices() == [("video", "again")] and bob.list() == []
  expect bob.invitations() == ["video"]
  (ann, bob)
}

test "an ending wins over an edit that crossed it, and acts only once" {
  var (ann, bob) = ended_and_wanted_again()
  bob.session.want("video", bob.session.invitations()["video"])
  settle(edit ann, edit bob)
  expect ann.told() == [:start("video", video_on)] and bob.told() == [:start("video", video_on)]

  before = (copy ann.session, copy bob.session)
  ann.hear(bob.sent)
  bob.hear(ann.sent)
  expect (ann.session, bob.session) == before and ann.notices() == [] and bob.notices() == []
}

test "we don't hear the peer drop a name that we ended, so a later edit is no request" {
  var (ann, bob) = ended_and_wanted_again()
  bob.session.remove("video")
  settle(edit ann, edit bob)
  ann.session.want("video", Channel { ..video, formats: ["av1"] })
  settle(edit ann, edit bob)
  expect bob.invitations() == []
}

test "accepting a request that arrives while our ending is pending is no request" {
  var (ann, bob) = strangers()
  ann.session.end("video", "busy")
  bob.session.want("video", video)
  ann.hear([bob.say()])
  ann.session.want("video", ann.session.invitations()["video"])
  bob.session.remove("video")
  settle(edit ann, edit bob)
  expect bob.invitations() == [] and bob.notices() == []
}

test "an ending spares a request that it crossed" {
  var (ann, bob) = strangers()
  ann.session.want("video", video)
  settle(edit ann, edit bob)
  bob.session.end("video", "busy")
  if each(false, true) { _ = bob.say() }
  ann.session.remove("video")
  ann.session.want("video", video)
  settle(edit ann, edit bob)
  expect ann.list() == ["video"] and ann.notices() == [] and bob.invitations() == ["video"]
}

test "an ending spares a request even in the answer to it, or in an offer that overtakes that" {
  var (ann, bob) = strangers()
  ann.session.want("video", video)
  bob.session.end("video", "busy")
  bob.hear([ann.say()])
  answer = bob.say()
  offer = bob.say()
  ann.hear(each([answer, offer], [offer, answer]))
  settle(edit ann, edit bob)
  expect ann.list() == ["video"] and ann.notices() == [] and bob.invitations() == ["video"]
}

test "a request that was withdrawn doesn't spare an acceptance" {
  var (ann, bob) = strangers()
  ann.session.want("video", video)
  bob.session.want("video", video)
  bob.hear([ann.say()])
  ann.session.end("video", "bye")
  bob.session.remove("video")
  bob.session.want("video", video)
  settle(edit ann, edit bob)
  expect bob.list() == [] and bob.notices() == [("video", "bye")]
}

test "a request that's canceled leaves a notice, even if it was accepted meanwhile" {
  var (ann, bob) = strangers()
  ann.session.want("video", video)
  settle(edit ann, edit bob)
  ann.session.end("video", "gave up")
  if each(false, true) { bob.session.want("video", video) }
  settle(edit ann, edit bob)
  expect bob.notices() == [("video", "gave up")] and bob.list() == [] and bob.invitations() == []
  expect ann.invitations() == [] and ann.told() == []
}

test "endings that cross leave no notice" {
  var (ann, bob) = in_a_call([("video", video)])
  ann.session.end("video", "bye")
  bob.session.end("video", "bye")
  settle(edit ann, edit bob)
  expect ann.list() == [] and bob.list() == [] and ann.notices() == [] and bob.notices() == []
}

test "a channel that both end and want again runs, with no notice" {
  var (ann, bob) = in_a_call([("video", video)])
  ann.session.end("video", "again")
  ann.session.want("video", video)
  bob.session.end("video", "again")
  bob.session.want("video", video)
  settle(edit ann, edit bob)
  expect ann.told() == [:stop("video"), :start("video", video_on)] and ann.notices() == []
  expect bob.told() == [:stop("video"), :start("video", video_on)] and bob.notices() == []
}

test "notices come in the order of their endings, and only the later of a name's two counts" {
  var (ann, bob) = in_a_call([("a", video), ("b", video)])
  ann.session.end("a", "1")
  ann.session.end("b", "2")
  ann.session.want("a", video)
  ann.session.end("a", "3")
  ann.session.end("c", "4")
  settle(edit ann, edit bob)
  expect bob.notices() == [("b", "2"), ("a", "3")]
}

test "an ending in an overtaken answer doesn't act after the later one has" {
  var (ann, bob) = in_a_call([("video", video)])
  bob.session.ask_to_offer()
  ann.hear([bob.say()])
  ann.session.end("video", "first")
  answer = ann.say()
  ann.session.end("video", "second")
  bob.hear([ann.say()])
  bob.session.want("video", video)
  bob.hear([answer])
  settle(edit ann, edit bob)
  expect bob.notices() == [("video", "second")] and bob.list() == ["video"]
}

test "calling back after a hang-up that overtook an answer starts nothing until it's accepted" {
  var (ann, bob) = in_a_call()
  bob.session.want("chat", video)
  ann.hear([bob.say()])
  answer = ann.say()
  ann.session.end("voice", "bye")
  bob.hear([ann.say()])
  expect bob.told() == [:stop("voice")] and bob.notices() == [("voice", "bye")]

  bob.session.want("voice", voice)
  expect bob.told() == []
  bob.hear([answer])
  expect bob.told() == []
  _ = bob.say()
  expect bob.told() == []

  settle(edit ann, edit bob)
  expect ann.invitations() == ["chat", "voice"]
  expect ann.told() == [:stop("voice")] and bob.told() == []

  ann.session.want("voice", voice)
  settle(edit ann, edit bob)
  expect ann.told() == [:start("voice", voice_on)] and bob.told() == [:start("voice", voice_on)]
}

test "calling back after a hang-up that we rolled back for starts nothing until it's accepted" {
  var (ann, bob) = in_a_call(anns_role: :polite)
  ann.session.want("chat", video)
  bob.session.end("voice", "bye")
  (from_ann, from_bob) = (ann.say(), bob.say())
  expect bob.session.receive(from_ann) == :overruled
  expect ann.session.receive(from_bob) == :rolled_back
  expect ann.told() == [:stop("voice")] and ann.notices() == [("voice", "bye")]

  ann.session.want("voice", voice)
  expect ann.told() == []
  settle(edit ann, edit bob)
  expect ann.told() == [] and bob.invitations() == ["chat", "voice"]
}

test "an ending in an offer keeps the name off until we answer, even if it spares the name" {
  var (ann, bob) = strangers()
  ann.session.want("voice", voice)
  bob.session.want("voice", voice)
  ann.hear([bob.say()])
  answer = ann.say()
  ann.session.end("voice", "bye")
  offer = ann.say()

  // He asks again before he hears either message, so the ending spares the name.
  bob.session.remove("voice")
  bob.session.want("voice", voice)
  bob.hear([offer, answer])
  expect bob.list() == ["voice"] and bob.session.terms("voice") == voice_on and bob.told() == []
}

test "an offer that repeats an ending from an answer doesn't stop the new call" {
  var (ann, bob) = in_a_call()
  bob.session.ask_to_offer()
  ann.hear([bob.say()])
  ann.session.end("voice", "again")
  ann.session.want("voice", voice)
  bob.hear([ann.say()])
  bob.session.want("voice", voice)
  expect bob.told() == [:stop("voice"), :start("voice", voice_on)]

  offer = ann.say()
  bob.hear([offer])
  expect offer.endings.has("voice") and bob.told() == []
}

test "a channel that's ended and begun again between two reports is stopped and then started" {
  var (ann, bob) = in_a_call()
  ann.session.end("voice", "again")
  ann.session.want("voice", voice)
  bob.session.receive(ann.say())
  bob.session.want("voice", bob.session.invitations()["voice"])
  is_early = each(false, true)
  if is_early { expect bob.told() == [:stop("voice")] }
  ann.session.receive(bob.say())
  expect bob.told() == if is_early { [:start("voice", voice_on)] } else { stop_then_start }
  expect bob.notices() == [("voice", "again")]

  ann.session.receive(bob.say())
  bob.session.receive(ann.say())
  expect ann.session.is_idle() and bob.session.is_idle() and ann.told() == stop_then_start

  ann.hear(bob.sent)
  bob.hear(ann.sent)
  expect ann.told() == [] and bob.told() == [] and ann.notices() == [] and bob.notices() == []
}

test "a channel that both end and want again is stopped and then started, though it's spared" {
  var (ann, bob) = in_a_call()
  ann.session.end("voice", "again")
  ann.session.want("voice", voice)
  bob.session.end("voice", "again")
  bob.session.want("voice", voice)
  bob.session.receive(ann.say())
  settle_without_reports(edit ann, edit bob)
  expect ann.told() == stop_then_start and bob.told() == stop_then_start and bob.notices() == []
}

test "a call that follows a hang-up doesn't begin in a format that was dropped meanwhile" {
  var (ann, bob) = in_a_call()
  bob.session.ask_to_offer()
  ann.session.receive(bob.say())
  ann.session.end("voice", "again")
  ann.session.want("voice", Channel { ..voice, formats: ["opus", "pcmu"] })
  bob.session.receive(ann.say())
  bob.session.want("voice", Channel { ..voice, formats: ["pcmu"] })
  expect bob.told() == [:stop("voice"), :start("voice", silent)]
}

test "finished screen shares don't pile up" {
  var (ann, bob) = in_a_call()
  for i in 0..500 {
    name = "screen {i}"
    ann.session.want(name, video)
    settle(edit ann, edit bob)
    bob.session.want(name, bob.session.invitations()[name])
    settle(edit ann, edit bob)
    ann.session.end(name, "done {i}")
    settle(edit ann, edit bob)
  }

  expect bob.notices() == List.filled_by(500, i => ("screen {i}", "done {i}"))
  expect bob.list() == ["voice"]
  resent = ann.session.messages_to_resend() + bob.session.messages_to_resend()
  ann.session.ask_to_offer()
  offer = ann.say()
  bob.hear([offer])
  for message in resent + [offer, bob.say()] {
    text = json.encode(message)
    expect not text.contains("screen") and not text.contains("ending")
  }
}
