// Requests, the invitations that they make, and what else an end can see of the peer's list.
import offers { Channel, Direction, Message, Terms }
import ./people {
  in_a_call, settle, settle_without_reports, share, sharing, silent, strangers, video, video_on,
  voice, watch, watching,
}

test "a channel that the peer adds is an invitation until it's accepted" {
  var (ann, bob) = in_a_call()
  ann.session.want("screen", share)
  bob.session.receive(ann.say())
  expect bob.session.invitations() == Map.of_pairs([("screen", watch)])

  bob.session.want("screen", watch)
  ann.session.receive(bob.say())
  expect bob.invitations() == [] and ann.invitations() == []
  expect ann.told() == [:start("screen", sharing)]
}

test "accepting an invitation turns on only what the peer asked for" {
  var (ann, bob) = in_a_call()
  (asked, invited, bobs_terms) = each(
    (Direction.both_ways, Direction.both_ways, Terms { sends: "av1", receives: "av1" }),
    (Direction.send_only, Direction.receive_only, Terms { sends: none, receives: "av1" }),
    (Direction.receive_only, Direction.send_only, Terms { sends: "av1", receives: none }),
    (Direction.paused, Direction.paused, silent),
  )

  ann.session.want("video", Channel { direction: asked, formats: ["av1", "vp8"] })
  settle(edit ann, edit bob)
  invitation = bob.session.invitations()["video"]
  expect invitation == Channel { direction: invited, formats: ["av1", "vp8"] }

  bob.session.want("video", invitation)
  settle(edit ann, edit bob)
  expect bob.told() == [:start("video", bobs_terms)]

  // Ann can't widen it by herself afterward.
  ann.session.set_direction("video", :both_ways)
  settle(edit ann, edit bob)
  expect bob.told() == []
}

test "an invitation ends when it's withdrawn or declined" {
  var (ann, bob) = in_a_call()
  ann.session.want("video", video)
  settle(edit ann, edit bob)
  if each(true, false) { ann.session.remove("video") } else { bob.session.remove("video") }
  ann.session.set_direction("voice", :paused)
  settle(edit ann, edit bob)
  expect bob.invitations() == []
}

test "removing a name that neither end lists doesn't hide a later invitation" {
  var (ann, bob) = in_a_call()
  ann.session.remove("video")
  bob.session.want("video", video)
  settle(edit ann, edit bob)
  expect ann.invitations() == ["video"]
}

test "an invitation can be declined before its offer is answered, and that makes no offer" {
  var (ann, bob) = in_a_call()
  ann.session.want("video", video)
  bob.session.receive(ann.say())
  bob.session.remove("video")
  expect bob.invitations() == [] and not bob.session.has_pending_changes()

  bob.session.want("screen", video)
  settle(edit ann, edit bob)
  expect bob.invitations() == []
}

test "an overtaken answer doesn't bring back an invitation that was declined" {
  var (ann, bob) = in_a_call()
  ann.session.set_direction("voice", :paused)
  bob.session.receive(ann.say())
  answer = bob.say()
  bob.session.want("video", video)
  ann.session.receive(bob.say())
  expect ann.invitations() == ["video"]

  ann.session.remove("video")
  ann.session.receive(answer)
  expect ann.invitations() == []
  settle(edit ann, edit bob)
  expect ann.invitations() == []
}

test "a declined name that's dropped and added again is an invitation, in whatever order we hear it" {
  var (ann, bob) = in_a_call()
  bob.session.want("video", video)
  settle(edit ann, edit bob)
  ann.session.remove("video")
  ann.session.set_direction("voice", :paused)
  bob.session.receive(ann.say())
  bob.session.remove("video")
  var messages: List<Message> = [bob.say()]
  bob.session.want("video", video)
  messages.push(bob.say())

  is_overtaken = each(true, false)
  if is_overtaken { messages.reverse() }
  for message in messages { ann.session.receive(message) }
  settle(edit ann, edit bob)
  expect ann.session.invitations().has("video")

  // Either way, the channel starts if Ann lists it.
  ann.session.want("video", video)
  settle(edit ann, edit bob)
  expect ann.session.terms("video") == video_on
}

test "a removed channel isn't an invitation until the peer drops it and adds it again" {
  var (ann, bob) = in_a_call()
  ann.session.remove("voice")
  bob.session.want("video", video)
  settle(edit ann, edit bob)
  expect ann.invitations() == ["video"]

  bob.session.remove("voice")
  settle(edit ann, edit bob)
  bob.session.want("voice", voice)
  settle(edit ann, edit bob)
  expect ann.session.invitations().has("voice")
}

test "a removed name is an invitation if the peer turns it around, whether or not it dropped it" {
  var (ann, bob) = in_a_call()
  ann.session.want("screen", share)
  settle(edit ann, edit bob)
  bob.session.want("screen", bob.session.invitations()["screen"])
  ann.session.remove("screen")
  settle(edit ann, edit bob)

  has_dropped_it = each(true, false)
  if has_dropped_it { bob.session.remove("screen") }
  settle(edit ann, edit bob)
  bob.session.want("screen", share)
  settle(edit ann, edit bob)
  expect ann.session.invitations().has("screen")
}

test "an acceptance that crosses a removal doesn't invite the remover back" {
  var (ann, bob) = in_a_call()
  ann.session.want("video", video)
  settle(edit ann, edit bob)
  if each(true, false) {
    // An unrelated offer, made before Bob accepts, is on its way as well.
    bob.session.set_direction("voice", :paused)
    ann.session.receive(bob.say())
  }

  ann.session.remove("video")
  bob.session.want("video", video)
  settle(edit ann, edit bob)
  expect ann.invitations() == [] and ann.session.terms("video") is none
}

test "an acceptance that follows the peer's answer doesn't invite the remover back" {
  var (ann, bob) = in_a_call()
  ann.session.want("video", video)
  bob.session.receive(ann.say())
  ann.session.remove("video")
  ann.session.receive(bob.say())
  bob.session.want("video", bob.session.invitations()["video"])
  settle(edit ann, edit bob)
  expect ann.invitations() == []
}

test "a proposal that we hadn't heard of is an invitation, even if we've just removed that name" {
  var (ann, bob) = in_a_call()
  ann.session.set_direction("voice", :paused)
  bob.session.receive(ann.say())
  answer = bob.say()
  bob.session.want("video", video)
  ann.session.want("video", video)
  ann.session.remove("video")
  ann.session.receive(answer)
  settle(edit ann, edit bob)
  expect ann.invitations() == ["video"]
}

test "a name that we removed is an invitation when the peer asks for it in turn" {
  var (ann, bob) = strangers()
  ann.session.want("screen", share)
  settle_without_reports(edit ann, edit bob)
  bob.session.want("screen", bob.session.invitations()["screen"])
  settle_without_reports(edit ann, edit bob)
  ann.session.remove("screen")
  settle_without_reports(edit ann, edit bob)

  if each(false, true) { bob.session.remove("screen") }
  bob.session.want("screen", share)
  settle_without_reports(edit ann, edit bob)
  expect ann.session.invitations() == Map.of_pairs([("screen", watch)])

  ann.session.want("screen", watch)
  settle_without_reports(edit ann, edit bob)
  expect bob.told() == [:start("screen", sharing)]
  expect ann.told() == [:start("screen", watching)]
}

test "only the first want since the peer dropped a name is a request, even if it changes nothing" {
  var (ann, bob) = in_a_call([("video", video)])
  ann.session.remove("video")
  settle(edit ann, edit bob)
  bob.session.set_direction("video", :receive_only)
  settle(edit ann, edit bob)
  expect ann.invitations() == []

  bob.session.want("video", watch)
  expect bob.session.has_pending_changes()
  settle(edit ann, edit bob)
  expect ann.session.invitations() == Map.of_pairs([("video", share)])

  ann.session.remove("video")
  bob.session.want("video", Channel { direction: :receive_only, formats: ["av1"] })
  settle(edit ann, edit bob)
  expect ann.invitations() == []
}

test "a declined name is an invitation again if it's removed and wanted in one go" {
  var (ann, bob) = strangers()
  ann.session.want("video", video)
  settle(edit ann, edit bob)
  bob.session.remove("video")

  ann.session.remove("video")
  ann.session.want("video", video)
  offer = ann.say()
  bob.session.receive(offer)
  settle(edit ann, edit bob)
  expect bob.invitations() == ["video"]

  bob.session.remove("video")
  expect bob.session.receive(offer) == :stale
  ann.session.want("chat", Channel { direction: :both_ways, formats: ["text"] })
  settle(edit ann, edit bob)
  expect bob.invitations() == ["chat"]
}

test "a want that crosses our removal is only an edit" {
  var (ann, bob) = in_a_call([("video", video)])
  ann.session.remove("video")
  bob.session.want("video", Channel { ..video, formats: ["av1", "vp8"] })
  settle(edit ann, edit bob)
  expect ann.invitations() == []
    and ann.session.agreed().is_empty()
    and bob.session.agreed().is_empty()
}

test "a request outlasts edits, a rollback and a resend" {
  var (ann, bob) = in_a_call(anns_role: :polite)
  ann.session.want("video", video)
  settle(edit ann, edit bob)
  bob.session.remove("video")
  ann.session.remove("video")
  ann.session.want("video", video)
  ann.session.set_direction("video", :paused)
  bob.session.want("screen", video)
  from_bob = bob.say()
  expect bob.session.receive(ann.say()) == :overruled and bob.invitations() == []

  expect ann.session.receive(from_bob) == :rolled_back
  ann.session.want("video", Channel { ..video, formats: ["av1"] })
  _ = ann.say_all()
  for message in ann.session.messages_to_resend() { bob.session.receive(message) }
  expect bob.session.invitations()
    == Map.of_pairs([("video", Channel { ..video, formats: ["av1"] })])
}

test "a request that's heard twice is only one request" {
  var (ann, bob) = in_a_call()
  ann.session.set_direction("voice", :paused)
  bob.session.receive(ann.say())
  bob.session.want("video", video)
  var messages = bob.say_all()
  if each(false, true) { messages.reverse() }
  ann.session.receive(messages[0])
  expect ann.invitations() == ["video"]

  ann.session.remove("video")
  expect ann.session.receive(messages[1]) == :accepted and ann.invitations() == []
  settle(edit ann, edit bob)
  expect ann.invitations() == []
}

test "a request that arrives after our removal invites us, though it was made before" {
  var (ann, bob) = in_a_call()
  ann.session.want("video", video)
  bob.session.want("video", video)
  bob.session.receive(ann.say())
  ann.session.remove("video")
  settle(edit ann, edit bob)
  expect ann.invitations() == ["video"]
}

test "a request is no longer sent once an offer that holds it is answered" {
  var (ann, bob) = in_a_call()
  ann.session.want("video", video)
  settle(edit ann, edit bob)
  ann.session.set_direction("video", :paused)
  offer = ann.say()
  bob.session.receive(offer)
  expect offer.requests.is_empty() and bob.invitations() == ["video"]
}

test "two requests to send on one channel run neither way, until one end wants the peer's channel" {
  var (ann, bob) = in_a_call()
  ann.session.want("screen", share)
  bob.session.want("screen", share)
  settle(edit ann, edit bob)
  expect ann.told() == [:start("screen", silent)] and bob.told() == [:start("screen", silent)]
  expect ann.invitations() == [] and ann.session.mismatches() == []
  expect bob.invitations() == [] and bob.session.mismatches() == []

  bob.session.want("screen", bob.session.peer_channel("screen") else panic("she doesn't list it"))
  settle(edit ann, edit bob)
  expect ann.told() == [:change("screen", sharing)] and bob.told() == [:change("screen", watching)]
}

test "the peer's channel shows after our removal, and after our ending once it's requested" {
  var (ann, bob) = in_a_call()
  ann.session.remove("voice")
  settle(edit ann, edit bob)
  expect ann.invitations() == [] and ann.session.peer_channel("voice") == voice

  ann.session.end("screen", "busy")
  bob.session.want("screen", share)
  ann.hear([bob.say()])
  expect ann.session.invitations() == Map.of_pairs([("screen", watch)])
  expect ann.session.peer_channel("screen") == watch
}
