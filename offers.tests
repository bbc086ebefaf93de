// Offers, answers and the rounds that they make. The package's other jobs are tested in tests/,
// unless a test has to look at a Session's internal fields.
import ./tests/people { in_a_call, settle, silent, strangers, video, video_on, voice, voice_on }

// A message that seems to be from Bob's first start, though no session made it.
fn made_up(kind: Kind, round: Round, channels: Channels = Map()) -> Message {
  Message { kind, from: :impolite, start: 7, meant_for: none, round, channels, requests: Map() }
}

test "a new session is idle, with nothing to send" {
  var (ann, _) = strangers()
  expect ann.session.is_idle()
    and ann.session.next_message() is none
    and ann.session.agreed().is_empty()
}

test "a channel is agreed once it has been offered and answered" {
  var (ann, bob) = in_a_call()
  ann.session.want("video", video)
  bob.session.receive(ann.say())
  expect ann.session.has_pending_changes() and ann.session.terms("video") is none

  bob.session.want("video", video)
  ann.session.receive(bob.say())
  expect ann.session.is_idle()
  expect ann.session.agreed() == Map.of_pairs([("voice", voice_on), ("video", video_on)])
  expect bob.session.agreed() == ann.session.agreed()
}

test "a channel that only one end lists isn't agreed" {
  var (ann, bob) = in_a_call()
  ann.session.want("video", video)
  settle(edit ann, edit bob)
  expect ann.session.agreed().keys() == ["voice"] and bob.session.agreed().keys() == ["voice"]
}

test "a channel can be paused, resumed and removed" {
  var (ann, bob) = in_a_call()
  ann.session.set_direction("voice", :paused)
  settle(edit ann, edit bob)
  expect ann.session.terms("voice") == silent and bob.session.terms("voice") == silent

  ann.session.set_direction("voice", :send_only)
  settle(edit ann, edit bob)
  expect bob.session.terms("voice") == Terms { sends: none, receives: "opus" }

  bob.session.remove("voice")
  settle(edit ann, edit bob)
  expect ann.session.agreed().is_empty() and bob.session.agreed().is_empty()
  expect bob.session.set_direction("voice", :paused) fails NoSuchChannel { name: "voice" }
}

test "an edit that changes nothing makes no offer" {
  var (ann, _) = in_a_call()
  ann.session.want("voice", voice)
  ann.session.set_direction("voice", :both_ways)
  ann.session.remove("video")
  expect ann.session.is_idle()
}

test "edits made while an offer is out go in the next one" {
  var (ann, bob) = in_a_call()
  ann.session.set_direction("voice", :paused)
  bob.session.receive(ann.say())
  ann.session.set_direction("voice", :both_ways)
  expect ann.session.next_message() is none

  ann.session.receive(bob.say())
  expect ann.session.terms("voice") == silent and ann.session.has_pending_changes()
  settle(edit ann, edit bob)
  expect ann.session.terms("voice") == voice_on
}

test "an answer can't add a channel or a direction that wasn't offered" {
  var (ann, _) = strangers(:polite)
  ann.session.want("voice", Channel { ..voice, direction: :receive_only })
  _ = ann.say()
  greedy: Channels = Map.of_pairs([("voice", voice), ("video", video)])
  ann.session.receive(made_up(:answer, 1, greedy))
  expect ann.session.agreed() == Map.of_pairs([("voice", Terms { sends: none, receives: "opus" })])
}

test "a repeated message changes nothing" {
  var (ann, bob) = in_a_call()
  ann.session.remove("voice")
  offer = ann.say()
  expect bob.session.receive(offer) == :accepted and bob.session.receive(offer) == :stale
  answer = bob.say()
  expect ann.session.receive(answer) == :accepted
  expect bob.session.receive(offer) == :stale and ann.session.receive(answer) == :stale
  expect ann.session.is_idle() and bob.session.is_idle()
}

test "two ends with the same role find out at the first message" {
  role = each(Role.all)
  var (ann, _) = strangers(role)
  var twin = Session.new(role, 7)
  ann.session.want("voice", voice)
  expect twin.receive(ann.say()) fails :same_role
}

test "a message from a round that can't have begun is refused" {
  var (ann, _) = strangers(:polite)
  (kind, round) = each((Kind.answer, 1), (Kind.offer, 2), (Kind.offer, Int.max_value()))
  expect ann.session.receive(made_up(kind, round)) fails :out_of_step
  expect ann.session == Session.new(:polite, 100)
}

test "while our offer is out, only its answer and the offer after that are in step" {
  var (ann, _) = in_a_call(anns_role: :polite)
  ann.session.want("video", video)
  round = ann.say().round
  before = copy ann.session
  (kind, ahead) = each((Kind.answer, 1), (Kind.answer, 2), (Kind.offer, 2))
  message = made_up(kind, round + ahead)
  expect ann.session.receive(message) fails :out_of_step
  expect ann.session == before
}

test "an end's own messages are refused if they come back to it, however old they are" {
  var (ann, bob) = in_a_call()
  ann.session.want("video", video)
  offer = ann.say()
  bob.session.receive(offer)
  answer = bob.say()
  ann.session.receive(answer)
  expect ann.session.receive(offer) fails :same_role
  expect bob.session.receive(answer) fails :same_role
}

test "each failure says what went wrong" {
  expect "{Refusal.same_role}".contains("one end must be polite and one not")
  expect "{Refusal.out_of_step}".contains("a round that this session hasn't reached")
  expect "{Refusal.peer_restarted}" == "the peer has restarted, so this end needs a new session"
  expect "{Refusal.old_session}" == "the message belongs to an old session"
  missing = NoSuchChannel { name: "video" }
  expect "{missing}" == "there's no channel named video in the desired list"
}

test "when offers cross, the polite end rolls back, answers and offers again" {
  var (ann, bob) = in_a_call(anns_role: :polite)
  before = ann.session.agreed()
  ann.session.want("video", video)
  bob.session.set_direction("voice", :receive_only)
  from_ann = ann.say()
  from_bob = bob.say()

  expect bob.session.receive(from_ann) == :overruled and bob.session.next_message() is none
  expect ann.session.receive(from_bob) == :rolled_back
  expect ann.session.agreed() == before
    and ann.session.has_pending_changes()
    and ann.session.desired.has("video")

  [answer, offer] = ann.say_all() else panic("not two messages")
  expect answer.kind == :answer and answer.channels == ann.session.desired
  expect offer.kind == :offer and offer.channels == ann.session.desired
  expect bob.session.receive(answer) == :accepted and bob.session.receive(offer) == :accepted

  bob.session.want("video", video)
  settle(edit ann, edit bob)
  expect ann.session.terms("voice") == Terms { sends: "opus", receives: none }
  expect ann.session.terms("video") == video_on and bob.session.terms("video") == video_on
}

test "crossing changes to one channel both take effect" {
  var (ann, bob) = in_a_call()
  ann.session.want("voice", Channel { direction: :both_ways, formats: ["pcmu"] })
  bob.session.want("voice", Channel { direction: :send_only, formats: ["opus", "pcmu"] })
  settle(edit ann, edit bob)
  expect ann.session.terms("voice") == Terms { sends: none, receives: "pcmu" }
  expect bob.session.terms("voice") == Terms { sends: "pcmu", receives: none }
}

test "a removal wins over a change that crosses it" {
  var (ann, bob) = in_a_call()
  ann.session.remove("voice")
  bob.session.set_direction("voice", :send_only)
  settle(edit ann, edit bob)
  expect ann.session.agreed().is_empty() and bob.session.agreed().is_empty()
}

test "a rolled-back offer that arrives after its round is stale" {
  var (ann, bob) = in_a_call(anns_role: :polite)
  ann.session.remove("voice")
  bob.session.want("video", video)
  late = ann.say()
  ann.session.receive(bob.say())
  bob.session.receive(ann.say())
  expect bob.session.receive(late) == :stale
}

test "an offer that overtakes an answer waits for it" {
  var (ann, bob) = in_a_call()
  ann.session.want("video", video)
  bob.session.receive(ann.say())
  answer = bob.say()
  bob.session.want("video", video)

  expect ann.session.receive(bob.say()) == :accepted and ann.session.next_message() is none
  expect ann.session.receive(answer) == :accepted
  settle(edit ann, edit bob)
  expect ann.session.terms("video") == video_on and bob.session.terms("video") == video_on
}

test "what's resent is what was sent, whatever has been edited since" {
  var (ann, bob) = in_a_call(anns_role: :polite)
  bob.session.want("video", video)
  ann.session.want("video", video)
  ann.session.receive(bob.say())
  lost = ann.say_all()
  ann.session.remove("video")
  expect lost.size == 2 and ann.session.messages_to_resend() == lost

  for message in ann.session.messages_to_resend() { bob.session.receive(message) }
  settle(edit ann, edit bob)
  expect ann.session.agreed().keys() == ["voice"] and bob.session.agreed().keys() == ["voice"]
}

test "a new session has nothing to resend" {
  expect Session.new(each(Role.all), 1).messages_to_resend() == []
}

test "a name that we gave up is free for the peer to propose later" {
  var (ann, bob) = in_a_call()
  ann.session.want("video", video)
  settle(edit ann, edit bob)
  ann.session.remove("video")
  settle(edit ann, edit bob)
  expect ann.session.invited.is_empty()
    and ann.session.dropped.is_empty()
    and ann.session.requests.is_empty()

  bob.session.want("video", video)
  settle(edit ann, edit bob)
  expect ann.invitations() == ["video"]
}

test "a request for a name that its message doesn't list is ignored" {
  var (ann, _) = strangers(:polite)
  ann.session.receive(Message { ..made_up(:offer, 1), requests: Map.of_pairs([("video", 1)]) })
  expect ann.invitations() == [] and ann.session.invited.is_empty()
}

test "a channel that loses its last shared format stops, and both ends can see why" {
  var (ann, bob) = in_a_call()
  ann.session.want("voice", Channel { ..voice, formats: ["pcmu"] })
  ann.session.want("video", video)
  settle(edit ann, edit bob)
  expect ann.told() == [:stop("voice")] and bob.told() == [:stop("voice")]
  expect ann.session.mismatches() == ["voice"] and bob.session.mismatches() == ["voice"]
}

test "a channel with a shared format isn't a mismatch, even if it doesn't run" {
  var (ann, bob) = in_a_call()
  ann.session.set_direction("voice", each(Direction.all))
  bob.session.set_direction("voice", each(Direction.all))
  settle(edit ann, edit bob)
  expect ann.session.mismatches() == [] and bob.session.mismatches() == []
}

test "a channel with no formats is a mismatch until a round says otherwise" {
  var (ann, bob) = in_a_call()
  ann.session.want("voice", Channel { ..voice, formats: [] })
  expect ann.session.mismatches() == []
  settle(edit ann, edit bob)
  ann.session.remove("voice")
  expect ann.session.mismatches() == ["voice"]
  settle(edit ann, edit bob)
  expect ann.session.mismatches() == [] and bob.session.mismatches() == []
}

test "names that only look alike are different channels" {
  var (ann, bob) = in_a_call()
  (anns, bobs) = each(("video", "Video"), ("", " "), ("caf\u{e9}", "cafe\u{301}"))
  ann.session.want(anns, video)
  bob.session.want(bobs, video)
  settle(edit ann, edit bob)
  expect ann.session.agreed().keys() == ["voice"]
  expect ann.invitations() == [bobs] and bob.invitations() == [anns]
}

test "a message's role is checked first, then a later start, then other starts, and its round last" {
  var (ann, _) = in_a_call(anns_role: :polite)
  (from, start, meant_for, refusal): (Role, Int, Int?, Refusal) = each(
    (Role.polite, 8, some(99), Refusal.same_role),
    (Role.impolite, 8, some(99), Refusal.peer_restarted),
    (Role.impolite, Int.max_value(), some(100), Refusal.peer_restarted),
    (Role.impolite, Int.min_value(), some(100), Refusal.old_session),
    (Role.impolite, 7, some(99), Refusal.old_session),
    (Role.impolite, 7, some(101), Refusal.old_session),
  )

  before = copy ann.session
  message = Message { ..made_up(each(Kind.all), each(1, 3, 50)), from, start, meant_for }
  _ = ann.session.receive(message) catch e {
    expect e == refusal and ann.session == before
    return
  }

  panic("it wasn't refused")
}

test "an offer that was asked for is pending until it's answered, even through a rollback" {
  var (ann, bob) = in_a_call(anns_role: :polite)
  ann.session.ask_to_offer()
  bob.session.ask_to_offer()
  expect ann.session.has_pending_changes() and ann.say_all().size == 1
  expect ann.session.receive(bob.say()) == :rolled_back
  for message in ann.say_all() { bob.session.receive(message) }
  expect ann.session.has_pending_changes() and not bob.session.has_pending_changes()

  ann.session.receive(bob.say())
  expect ann.session.is_idle() and ann.told() == [] and bob.told() == []
}
