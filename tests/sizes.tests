// Very long lists. Work that grew with the square of one would run past a test's time limit.
import offers { Channel, Terms }
import ./people { in_a_call, settle_without_reports, strangers, video }

test "a very long list is offered, accepted and removed" {
  var (ann, bob) = in_a_call(anns_role: :polite)
  names = List.filled_by(50_000, i => "video {i}")
  for name in names { ann.session.want(name, video) }
  settle_without_reports(edit ann, edit bob)
  for name, invitation in bob.session.invitations() { bob.session.want(name, invitation) }
  settle_without_reports(edit ann, edit bob)
  expect ann.told().count(change => change is :start(_, _)) == names.size

  for name in names { ann.session.remove(name) }
  settle_without_reports(edit ann, edit bob)
  expect ann.told().count(change => change is :stop(_)) == names.size
  expect ann.invitations() == [] and bob.session.agreed().keys() == ["voice"]
}

test "a peer can't stall us with a long list of formats" {
  var (ann, bob) = in_a_call(anns_role: :polite)
  ann.session.want("video", Channel { ..video, formats: List.filled_by(100_000, i => "old {i}") })
  settle_without_reports(edit ann, edit bob)
  bob.session.want("video", bob.session.invitations()["video"])
  ann.session.want("video", Channel { ..video, formats: List.filled_by(100_000, i => "new {i}") })
  settle_without_reports(edit ann, edit bob)
  expect bob.told() == [] and bob.session.mismatches() == ["video"]
}

// The peer chooses how its list is large, and how little of it fits ours.
test "no call takes time that grows with the square of a list, however it's laid out" {
  (channel_count, format_count) = each((1, 50_000), (200, 200), (10_000, 2))
  ours = List.filled_by(format_count, i => "ours {i}")
  others = List.filled_by(format_count, i => "theirs {i}")
  favorite = ours[0]
  least = ours[format_count - 1]
  (theirs, expected): (List<Text>, Terms?) = match each(0..4) {
    0 => (others, none)
    1 => (others + [least], Terms { sends: least, receives: least })
    2 => (
      List.filled_by(format_count, _ => "theirs") + ours,
      Terms { sends: favorite, receives: favorite },
    )
    else => (ours.reversed(), Terms { sends: least, receives: favorite })
  }

  var (ann, bob) = strangers(:polite)
  names = List.filled_by(channel_count, i => "video {i}")
  for name in names { bob.session.want(name, Channel { ..video, formats: theirs }) }
  settle_without_reports(edit ann, edit bob)
  expect ann.session.invitations().size == channel_count

  for name in names { ann.session.want(name, Channel { ..video, formats: ours }) }
  settle_without_reports(edit ann, edit bob)
  started = if expected is none { 0 } else { channel_count }
  expect ann.told().size == started and ann.session.running == ann.session.agreed()
  expect names.all(name => ann.session.terms(name) == expected)
  expect ann.session.mismatches().size == channel_count - started
}

test "a very long list is ended, twice over" {
  names = List.filled_by(50_000, i => "video {i}")
  var (ann, bob) = strangers(:polite)
  for name in names { bob.session.want(name, video) }
  ann.session.receive(bob.say())
  for name in names + names.reversed() { ann.session.end(name, "bye") }
  bob.session.receive(ann.say())
  expect bob.session.desired.is_empty()
  expect bob.session.take_notices().map(notice => notice.name) == names.reversed()
}

test "a very long list is held, half ended and resumed" {
  names = List.filled_by(50_000, i => "video {i}")
  var (ann, bob) = strangers(:polite)
  for name in names { ann.session.want(name, video) }
  ann.session.hold()
  expect ann.session.desired.all((_, channel) => channel.direction == :paused)

  bob.session.receive(ann.say())
  for name in names[..25_000] { bob.session.end(name, "bye") }
  ann.session.receive(bob.say())
  ann.session.resume()
  expect ann.session.desired == Map.of(names[25_000..], name => (name, video))
}
