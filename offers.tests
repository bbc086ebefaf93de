const audio = Channel { direction: :both_ways, formats: ["opus"] }
const video = Channel { direction: :both_ways, formats: ["vp8"] }
const audio_on = Terms { sends: "opus", receives: "opus" }
const video_on = Terms { sends: "vp8", receives: "vp8" }
const silent = Terms { sends: none, receives: none }

fn Session.must_send(edit self) -> Message { @next_message() else panic("nothing to send") }

fn Session.outgoing(edit self) -> List<Message> {
  var outgoing = List<Message>()
  while @next_message() is some(message) { outgoing.push(message) }
  outgoing
}

// A message that seems to be from Bob's first start, though no session made it.
fn made_up(kind: Kind, round: Round, channels: Channels = Map()) -> Message {
  Message { kind, from: :impolite, start: 7, meant_for: none, round, channels, requests: Map() }
}

// Has both ends speak at once, so that any offers cross, until neither has more to say.
fn settle(edit ann: Session, edit bob: Session) {
  loop {
    from_ann = ann.outgoing()
    from_bob = bob.outgoing()
    if from_ann.is_empty() and from_bob.is_empty() { break }
    for message in from_ann { bob.receive(message) }
    for message in from_bob { ann.receive(message) }
  }

  expect ann.is_idle() and bob.is_idle()
}

// A polite end and an impolite one, which have agreed on audio.
fn in_a_call() -> (Session, Session) {
  var ann = Session.new(:polite, 100), bob = Session.new(:impolite, 7)
  ann.want("audio", audio)
  bob.want("audio", audio)
  settle(edit ann, edit bob)
  expect ann.take_changes() == [:start("audio", audio_on)]
  expect bob.take_changes() == [:start("audio", audio_on)]
  (ann, bob)
}

test "a new session is idle, with nothing to send" {
  var ann = Session.new(each(Role.all), 1)
  expect ann.is_idle() and ann.next_message() is none and ann.agreed().is_empty()
}

test "a channel is agreed once it has been offered and answered" {
  var (ann, bob) = in_a_call()
  ann.want("video", video)
  bob.receive(ann.must_send())
  expect ann.has_pending_changes() and ann.terms("video") is none

  bob.want("video", video)
  ann.receive(bob.must_send())
  expect ann.is_idle()
  expect ann.agreed() == Map.of_pairs([("audio", audio_on), ("video", video_on)])
  expect bob.agreed() == ann.agreed()
}

test "a channel that only one end lists isn't agreed" {
  var (ann, bob) = in_a_call()
  ann.want("video", video)
  settle(edit ann, edit bob)
  expect ann.agreed().keys() == ["audio"] and bob.agreed().keys() == ["audio"]
}

test "a channel can be paused, resumed and removed" {
  var (ann, bob) = in_a_call()
  ann.set_direction("audio", :paused)
  settle(edit ann, edit bob)
  expect ann.terms("audio") == silent and bob.terms("audio") == silent

  ann.set_direction("audio", :send_only)
  settle(edit ann, edit bob)
  expect bob.terms("audio") == Terms { sends: none, receives: "opus" }

  bob.remove("audio")
  settle(edit ann, edit bob)
  expect ann.agreed().is_empty() and bob.agreed().is_empty()
  expect bob.set_direction("audio", :paused) fails NoSuchChannel { name: "audio" }
}

test "an edit that changes nothing makes no offer" {
  var (ann, _) = in_a_call()
  ann.want("audio", audio)
  ann.set_direction("audio", :both_ways)
  ann.remove("video")
  expect ann.is_idle()
}

test "edits made while an offer is out go in the next one" {
  var (ann, bob) = in_a_call()
  ann.set_direction("audio", :paused)
  bob.receive(ann.must_send())
  ann.set_direction("audio", :both_ways)
  expect ann.next_message() is none

  ann.receive(bob.must_send())
  expect ann.terms("audio") == silent and ann.has_pending_changes()
  settle(edit ann, edit bob)
  expect ann.terms("audio") == audio_on
}

test "an answer can't add a channel or a direction that wasn't offered" {
  var ann = Session.new(:polite, 100)
  ann.want("audio", Channel { ..audio, direction: :receive_only })
  _ = ann.must_send()
  greedy: Channels = Map.of_pairs([("audio", audio), ("video", video)])
  ann.receive(made_up(:answer, 1, greedy))
  expect ann.agreed() == Map.of_pairs([("audio", Terms { sends: none, receives: "opus" })])
}

test "a repeated message changes nothing" {
  var (ann, bob) = in_a_call()
  ann.remove("audio")
  offer = ann.must_send()
  expect bob.receive(offer) == :accepted and bob.receive(offer) == :stale
  answer = bob.must_send()
  expect ann.receive(answer) == :accepted
  expect bob.receive(offer) == :stale and ann.receive(answer) == :stale
  expect ann.is_idle() and bob.is_idle()
}

test "two ends with the same role find out at the first message" {
  role = each(Role.all)
  var ann = Session.new(role, 100), bob = Session.new(role, 7)
  ann.want("audio", audio)
  expect bob.receive(ann.must_send()) fails :same_role
}

test "a message from a round that can't have begun is refused" {
  var ann = Session.new(:polite, 100)
  (kind, round) = each((Kind.answer, 1), (Kind.offer, 2), (Kind.offer, Int.max_value()))
  expect ann.receive(made_up(kind, round)) fails :out_of_step
  expect ann == Session.new(:polite, 100)
}

test "while our offer is out, only its answer and the offer after that are in step" {
  var (ann, _) = in_a_call()
  ann.want("video", video)
  round = ann.must_send().round
  before = copy ann
  (kind, ahead) = each((Kind.answer, 1), (Kind.answer, 2), (Kind.offer, 2))
  message = made_up(kind, round + ahead)
  expect ann.receive(message) fails :out_of_step
  expect ann == before
}

test "an end's own messages are refused if they come back to it, however old they are" {
  var (ann, bob) = in_a_call()
  ann.want("video", video)
  offer = ann.must_send()
  bob.receive(offer)
  answer = bob.must_send()
  ann.receive(answer)
  expect ann.receive(offer) fails :same_role
  expect bob.receive(answer) fails :same_role
}

test "each failure says what went wrong" {
  expect "{Refusal.same_role}".contains("one end must be polite and one not")
  expect "{Refusal.out_of_step}".contains("a round that this session hasn't reached")
  expect "{Refusal.peer_restarted}" == "the peer has restarted, so this end needs a new session"
  expect "{Refusal.old_session}" == "the message belongs to an old session"
  missing = NoSuchChannel { name: "video" }
  expect "{missing}" == "there's no channel named video in the desired list"
}

test "when offers cross, the polite end rolls back, answers and offers again" {
  var (ann, bob) = in_a_call()
  before = ann.agreed()
  ann.want("video", video)
  bob.set_direction("audio", :receive_only)
  from_ann = ann.must_send()
  from_bob = bob.must_send()

  expect bob.receive(from_ann) == :overruled and bob.next_message() is none
  expect ann.receive(from_bob) == :rolled_back
  expect ann.agreed() == before and ann.has_pending_changes() and ann.desired.has("video")

  [answer, offer] = ann.outgoing() else panic("not two messages")
  expect answer.kind == :answer and answer.channels == ann.desired
  expect offer.kind == :offer and offer.channels == ann.desired
  expect bob.receive(answer) == :accepted and bob.receive(offer) == :accepted

  bob.want("video", video)
  settle(edit ann, edit bob)
  expect ann.terms("audio") == Terms { sends: "opus", receives: none }
  expect ann.terms("video") == video_on and bob.terms("video") == video_on
}

test "crossing changes to one channel both take effect" {
  var (ann, bob) = in_a_call()
  ann.want("audio", Channel { direction: :both_ways, formats: ["pcmu"] })
  bob.want("audio", Channel { direction: :send_only, formats: ["opus", "pcmu"] })
  settle(edit ann, edit bob)
  expect ann.terms("audio") == Terms { sends: none, receives: "pcmu" }
  expect bob.terms("audio") == Terms { sends: "pcmu", receives: none }
}

test "a removal wins over a change that crosses it, whichever end is polite" {
  var (ann, bob) = in_a_call()
  if each(true, false) { swap(edit ann, edit bob) }
  ann.remove("audio")
  bob.set_direction("audio", :send_only)
  settle(edit ann, edit bob)
  expect ann.agreed().is_empty() and bob.agreed().is_empty()
}

test "a rolled-back offer that arrives after its round is stale" {
  var (ann, bob) = in_a_call()
  ann.remove("audio")
  bob.want("video", video)
  late = ann.must_send()
  ann.receive(bob.must_send())
  bob.receive(ann.must_send())
  expect bob.receive(late) == :stale
}

test "an offer that overtakes an answer waits for it" {
  var (ann, bob) = in_a_call()
  if each(true, false) { swap(edit ann, edit bob) }
  ann.want("video", video)
  bob.receive(ann.must_send())
  answer = bob.must_send()
  bob.want("video", video)

  expect ann.receive(bob.must_send()) == :accepted and ann.next_message() is none
  expect ann.receive(answer) == :accepted
  settle(edit ann, edit bob)
  expect ann.terms("video") == video_on and bob.terms("video") == video_on
}

test "what's resent is what was sent, whatever has been edited since" {
  var (ann, bob) = in_a_call()
  bob.want("video", video)
  ann.want("video", video)
  ann.receive(bob.must_send())
  lost = ann.outgoing()
  ann.remove("video")
  expect lost.size == 2 and ann.messages_to_resend() == lost

  for message in ann.messages_to_resend() { bob.receive(message) }
  settle(edit ann, edit bob)
  expect ann.agreed().keys() == ["audio"] and bob.agreed().keys() == ["audio"]
}

test "a new session has nothing to resend" {
  expect Session.new(each(Role.all), 1).messages_to_resend() == []
}

// A polite end and an impolite one, with nothing agreed but this channel.
fn running_only(name: Str, channel: Channel) -> (Session, Session) {
  var ann = Session.new(:polite, 100), bob = Session.new(:impolite, 7)
  ann.want(name, channel)
  bob.want(name, channel)
  settle(edit ann, edit bob)
  expect ann.take_changes().size == 1 and bob.take_changes().size == 1
  (ann, bob)
}

test "a name that we gave up is free for the peer to propose later" {
  var (ann, bob) = in_a_call()
  ann.want("video", video)
  settle(edit ann, edit bob)
  ann.remove("video")
  settle(edit ann, edit bob)
  expect ann.invited.is_empty() and ann.dropped.is_empty() and ann.requests.is_empty()

  bob.want("video", video)
  settle(edit ann, edit bob)
  expect ann.invitations().keys() == ["video"]
}

test "a request for a name that its message doesn't list is ignored" {
  var ann = Session.new(:polite, 100)
  ann.receive(Message { ..made_up(:offer, 1), requests: Map.of_pairs([("video", 1)]) })
  expect ann.invitations().is_empty() and ann.invited.is_empty()
}

test "a channel that loses its last shared format stops, and both ends can see why" {
  var (ann, bob) = in_a_call()
  ann.want("audio", Channel { ..audio, formats: ["pcmu"] })
  ann.want("video", video)
  settle(edit ann, edit bob)
  expect ann.take_changes() == [:stop("audio")] and bob.take_changes() == [:stop("audio")]
  expect ann.mismatches() == ["audio"] and bob.mismatches() == ["audio"]
}

test "a channel with a shared format isn't a mismatch, even if it doesn't run" {
  var (ann, bob) = in_a_call()
  ann.set_direction("audio", each(Direction.all))
  bob.set_direction("audio", each(Direction.all))
  settle(edit ann, edit bob)
  expect ann.mismatches() == [] and bob.mismatches() == []
}

test "a channel with no formats is a mismatch until a round says otherwise" {
  var (ann, bob) = in_a_call()
  ann.want("audio", Channel { ..audio, formats: [] })
  expect ann.mismatches() == []
  settle(edit ann, edit bob)
  ann.remove("audio")
  expect ann.mismatches() == ["audio"]
  settle(edit ann, edit bob)
  expect ann.mismatches() == [] and bob.mismatches() == []
}

test "names that only look alike are different channels" {
  var (ann, bob) = in_a_call()
  (anns, bobs) = each(("video", "Video"), ("", " "), ("caf\u{e9}", "cafe\u{301}"))
  ann.want(anns, video)
  bob.want(bobs, video)
  settle(edit ann, edit bob)
  expect ann.agreed().keys() == ["audio"]
  expect ann.invitations().keys() == [bobs] and bob.invitations().keys() == [anns]
}

// Work that grew with the square of the list would run past the test's time limit.
test "a very long list is offered, accepted and removed" {
  var (ann, bob) = in_a_call()
  names = List.filled_by(50_000, i => "video {i}")
  for name in names { ann.want(name, video) }
  settle(edit ann, edit bob)
  for name, invitation in bob.invitations() { bob.want(name, invitation) }
  settle(edit ann, edit bob)
  expect ann.take_changes().count(change => change is :start(_, _)) == names.size

  for name in names { ann.remove(name) }
  settle(edit ann, edit bob)
  expect ann.take_changes().count(change => change is :stop(_)) == names.size
  expect ann.invitations().is_empty() and bob.agreed().keys() == ["audio"]
}

test "a peer can't stall us with a long list of formats" {
  var (ann, bob) = in_a_call()
  ann.want("video", Channel { ..video, formats: List.filled_by(100_000, i => "old {i}") })
  settle(edit ann, edit bob)
  bob.want("video", bob.invitations()["video"])
  ann.want("video", Channel { ..video, formats: List.filled_by(100_000, i => "new {i}") })
  settle(edit ann, edit bob)
  expect bob.take_changes() == [] and bob.mismatches() == ["video"]
}

// The peer chooses how its list is large, and how little of it fits ours.
test "no call takes time that grows with the square of a list, however it's laid out" {
  (channel_count, format_count) = each((1, 50_000), (200, 200), (10_000, 2))
  ours = List.filled_by(format_count, i => "ours {i}")
  others = List.filled_by(format_count, i => "theirs {i}")
  favorite = ours[0]
  least = ours[format_count - 1]
  (theirs, expected): (List<Text>, Terms?) = match each(0..4) {
    0 => (others, none)
    1 => (others + [least], Terms { sends: least, receives: least })
    2 => (
      List.filled_by(format_count, _ => "theirs") + ours,
      Terms { sends: favorite, receives: favorite },
    )
    else => (ours.reversed(), Terms { sends: least, receives: favorite })
  }

  var ann = Session.new(:polite, 100), bob = Session.new(:impolite, 7)
  names = List.filled_by(channel_count, i => "video {i}")
  for name in names { bob.want(name, Channel { ..video, formats: theirs }) }
  settle(edit ann, edit bob)
  expect ann.invitations().size == channel_count

  for name in names { ann.want(name, Channel { ..video, formats: ours }) }
  settle(edit ann, edit bob)
  started = if expected is none { 0 } else { channel_count }
  expect ann.take_changes().size == started and ann.running == ann.agreed()
  expect names.all(name => ann.terms(name) == expected)
  expect ann.mismatches().size == channel_count - started
}

test "a message's role is checked first, then a later start, then other starts, and its round last" {
  var (ann, _) = in_a_call()
  (from, start, meant_for, refusal): (Role, Int, Int?, Refusal) = each(
    (Role.polite, 8, some(99), Refusal.same_role),
    (Role.impolite, 8, some(99), Refusal.peer_restarted),
    (Role.impolite, Int.max_value(), some(100), Refusal.peer_restarted),
    (Role.impolite, Int.min_value(), some(100), Refusal.old_session),
    (Role.impolite, 7, some(99), Refusal.old_session),
    (Role.impolite, 7, some(101), Refusal.old_session),
  )

  before = copy ann
  message = Message { ..made_up(each(Kind.all), each(1, 3, 50)), from, start, meant_for }
  _ = ann.receive(message) catch e {
    expect e == refusal and ann == before
    return
  }

  panic("it wasn't refused")
}

test "an offer that was asked for is pending until it's answered, even through a rollback" {
  var (ann, bob) = in_a_call()
  ann.ask_to_offer()
  bob.ask_to_offer()
  expect ann.has_pending_changes() and ann.outgoing().size == 1
  expect ann.receive(bob.must_send()) == :rolled_back
  for message in ann.outgoing() { bob.receive(message) }
  expect ann.has_pending_changes() and not bob.has_pending_changes()

  ann.receive(bob.must_send())
  expect ann.is_idle() and ann.take_changes() == [] and bob.take_changes() == []
}
