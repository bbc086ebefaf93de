// Putting a call on hold, and resuming it.
import offers { Channel, Terms }
import ./people {
  in_a_call, music, settle, share, sharing, silent, speech, strangers, video, video_on, voice,
  voice_and_screen, voice_on, watch, watching,
}

test "a hold is reported at once, and what resumes waits for the agreement" {
  var (ann, bob) = in_a_call(voice_and_screen)
  bobs_list = copy bob.session.desired
  expect not ann.session.is_on_hold()
  ann.session.hold()
  expect ann.session.is_on_hold() and ann.session.has_pending_changes()
  expect ann.told() == [:change("voice", silent), :change("screen", silent)]

  settle(edit ann, edit bob)
  expect ann.told() == [] and bob.told() == [:change("voice", silent), :change("screen", silent)]
  expect bob.session.desired == bobs_list and not bob.session.is_on_hold()

  ann.session.resume()
  expect not ann.session.is_on_hold() and ann.session.has_pending_changes() and ann.told() == []
  settle(edit ann, edit bob)
  expect ann.told() == [:change("voice", voice_on), :change("screen", sharing)]
  expect bob.told() == [:change("voice", voice_on), :change("screen", watching)]
}

test "a muted microphone stays muted, and a second hold or resumption does nothing" {
  var (ann, bob) = in_a_call(voice_and_screen)
  ann.session.set_direction("voice", :receive_only)
  ann.session.set_direction("screen", :paused)
  settle(edit ann, edit bob)
  for _ in 0..2 {
    ann.session.hold()
    settle(edit ann, edit bob)
  }

  ann.session.resume()
  settle(edit ann, edit bob)
  expect not ann.session.is_on_hold()
  expect ann.session.desired["voice"] == Channel { ..speech, direction: :receive_only }
  expect ann.session.desired["screen"] == Channel { ..share, direction: :paused }

  ann.session.resume()
  expect ann.session.next_message() is none
}

test "music can play during a hold, and resuming puts the direction and formats back" {
  var (ann, bob) = in_a_call(voice_and_screen)
  ann.session.hold()
  ann.session.want("voice", music)
  settle(edit ann, edit bob)
  expect ann.session.running["voice"] == Terms { sends: "pcmu", receives: none }

  before = copy ann.session
  ann.session.hold()
  expect ann.session == before

  ann.session.resume()
  settle(edit ann, edit bob)
  expect ann.session.desired["voice"] == speech and ann.session.running["voice"] == voice_on
}

test "resuming undoes a mute that was made during the hold" {
  var (ann, bob) = in_a_call()
  ann.session.hold()
  ann.session.set_direction("voice", :receive_only)
  settle(edit ann, edit bob)
  expect ann.told() == [:change("voice", Terms { sends: none, receives: "opus" })]
  expect ann.session.held == Map.of_pairs([("voice", voice)])

  ann.session.resume()
  settle(edit ann, edit bob)
  expect ann.told() == [:change("voice", voice_on)] and ann.session.held is none
}

test "a channel that's new during a hold isn't paused, and resuming leaves it alone" {
  var (ann, bob) = strangers()
  ann.session.hold()
  expect ann.session.is_on_hold() and ann.session.next_message() is none

  texting = Terms { sends: "text", receives: "text" }
  ann.session.want("chat", Channel { direction: :both_ways, formats: ["text"] })
  settle(edit ann, edit bob)
  bob.session.want("chat", bob.session.invitations()["chat"])
  settle(edit ann, edit bob)
  expect ann.told() == [:start("chat", texting)] and bob.told() == [:start("chat", texting)]

  ann.session.resume()
  expect ann.session.next_message() is none and ann.told() == []
}

test "when both ends hold, nothing runs until both have resumed" {
  var (ann, bob) = in_a_call(voice_and_screen)
  ann.session.hold()
  bob.session.hold()
  settle(edit ann, edit bob)
  expect ann.told() == [:change("voice", silent), :change("screen", silent)]
  expect bob.told() == [:change("voice", silent), :change("screen", silent)]

  is_ann_first = each(true, false)
  if is_ann_first { ann.session.resume() } else { bob.session.resume() }
  settle(edit ann, edit bob)
  expect ann.told() == [] and bob.told() == []

  if is_ann_first { bob.session.resume() } else { ann.session.resume() }
  settle(edit ann, edit bob)
  expect ann.told() == [:change("voice", voice_on), :change("screen", sharing)]
  expect bob.told() == [:change("voice", voice_on), :change("screen", watching)]
}

test "a hold doesn't invite the peer back, or use up the chance to ask again" {
  var (ann, bob) = in_a_call(voice_and_screen)
  bob.session.remove("screen")
  settle(edit ann, edit bob)
  ann.session.hold()
  settle(edit ann, edit bob)
  expect bob.invitations() == []

  ann.session.resume()
  settle(edit ann, edit bob)
  expect bob.invitations() == []

  ann.session.want("screen", share)
  settle(edit ann, edit bob)
  expect bob.invitations() == ["screen"]
}

test "a hold doesn't cancel a request" {
  var (ann, bob) = in_a_call(voice_and_screen)
  ann.session.want("video", video)
  ann.session.hold()
  settle(edit ann, edit bob)
  expect bob.session.invitations()["video"] == Channel { ..video, direction: :paused }

  ann.session.resume()
  settle(edit ann, edit bob)
  expect bob.session.invitations()["video"] == video
}

test "a call that's accepted during the caller's hold can be picked up when she resumes" {
  var (ann, bob) = in_a_call([("voice", speech)])
  paused = Channel { ..video, direction: :paused }
  ann.session.want("video", video)
  ann.session.hold()
  settle(edit ann, edit bob)
  bob.session.want("video", bob.session.invitations()["video"])
  settle(edit ann, edit bob)
  expect bob.session.peer_channel("video") == paused

  ann.session.resume()
  settle(edit ann, edit bob)
  expect bob.session.peer_channel("video") == video and bob.session.desired["video"] == paused

  bob.session.want("video", bob.session.peer_channel("video") else panic("she doesn't list it"))
  settle(edit ann, edit bob)
  expect ann.session.running["video"] == video_on and bob.session.running["video"] == video_on

  ann.session.set_direction("video", :send_only)
  settle(edit ann, edit bob)
  expect bob.session.peer_channel("video") == watch and bob.session.peer_channel("chat") is none

  bob.session.end("video", "bye")
  expect bob.session.peer_channel("video") is none
}

test "a hold or a resumption that leaves the list as it was makes no offer" {
  var (ann, bob) = in_a_call(voice_and_screen)
  for name in ann.list() { ann.session.set_direction(name, :paused) }
  settle(edit ann, edit bob)
  ann.session.hold()
  expect ann.session.is_on_hold() and ann.session.is_idle()
  ann.session.resume()
  expect not ann.session.is_on_hold() and ann.session.is_idle()
}

test "a second hold keeps nothing from the first" {
  var (ann, _) = in_a_call(voice_and_screen)
  ann.session.hold()
  ann.session.resume()
  ann.session.want("voice", music)
  ann.session.remove("screen")
  ann.session.hold()
  ann.session.resume()
  expect ann.list() == ["voice"] and ann.session.desired["voice"] == music
}

test "resuming doesn't bring back a channel that we removed or ended during the hold" {
  var (ann, bob) = in_a_call(voice_and_screen)
  ann.session.hold()
  is_hold_heard = each(true, false)
  if is_hold_heard {
    settle(edit ann, edit bob)
    _ = (ann.told(), bob.told())
  }

  has_ended = each(false, true)
  if has_ended { ann.session.end("screen", "bye") } else { ann.session.remove("screen") }
  if each(true, false) { settle(edit ann, edit bob) }
  ann.session.resume()
  settle(edit ann, edit bob)
  expect ann.list() == ["voice"] and ann.session.running.keys() == ["voice"]
  expect bob.invitations() == []
  if has_ended {
    expect bob.list() == ["voice"] and bob.notices() == [("screen", "bye")]
  }

  for report in [ann.told(), bob.told()] {
    if is_hold_heard {
      expect report == [:stop("screen"), :change("voice", voice_on)]
    }
  }

  bob.session.want("screen", watch)
  settle(edit ann, edit bob)
  expect ann.invitations() == ["screen"] and ann.told() == [] and bob.told() == []
}

test "resuming doesn't answer a new call, or one that we've declined" {
  var (ann, bob) = in_a_call([("voice", speech)])
  ann.session.hold()
  ann.session.end("voice", "bye")
  settle(edit ann, edit bob)
  bob.session.want("voice", speech)
  settle(edit ann, edit bob)
  expect ann.invitations() == ["voice"]

  has_declined = each(false, true)
  if has_declined { ann.session.remove("voice") }
  ann.session.resume()
  expect ann.list() == [] and ann.session.next_message() is none
  expect ann.session.invitations().has("voice") == not has_declined
  expect ann.told() == [:stop("voice")] and bob.told() == [:stop("voice")]
}

test "resuming doesn't widen a one-way call that we accepted after the peer hung up" {
  var (ann, bob) = in_a_call(voice_and_screen)
  ann.session.hold()
  settle(edit ann, edit bob)
  bob.session.end("voice", "bye")
  settle(edit ann, edit bob)
  bob.session.want("voice", Channel { ..speech, direction: :send_only })
  settle(edit ann, edit bob)
  listen = Channel { ..speech, direction: :receive_only }
  ann.session.want("voice", listen)
  settle(edit ann, edit bob)

  ann.session.resume()
  settle(edit ann, edit bob)
  expect ann.session.running["screen"] == sharing and ann.session.desired["voice"] == listen

  bob.session.set_direction("voice", :both_ways)
  settle(edit ann, edit bob)
  expect ann.session.running["voice"] == Terms { sends: none, receives: "opus" }
}

test "resuming leaves alone a channel that left the list and that we've wanted again" {
  var (ann, bob) = in_a_call(voice_and_screen)
  ann.session.hold()
  if each(false, true) {
    ann.session.remove("voice")
  } else {
    bob.session.end("voice", "bye")
    settle(edit ann, edit bob)
  }

  ann.session.want("voice", music)
  ann.hear(bob.sent)
  ann.session.resume()
  expect ann.session.desired["voice"] == music and ann.session.desired["screen"] == share
}

test "resuming doesn't bring back an invitation that the peer declined" {
  var (ann, bob) = strangers()
  ann.session.want("video", video)
  settle(edit ann, edit bob)
  bob.session.remove("video")
  ann.session.hold()
  ann.session.remove("video")
  if each(false, true) { settle(edit ann, edit bob) }
  ann.session.resume()
  settle(edit ann, edit bob)
  expect ann.list() == [] and bob.invitations() == []
}

test "resuming doesn't put back a channel that the peer ended during the hold" {
  var (ann, bob) = in_a_call(voice_and_screen)
  ann.session.hold()
  settle(edit ann, edit bob)
  _ = bob.told()
  bob.session.end("voice", "bye")
  if each(false, true) { settle(edit ann, edit bob) }  // Or else the ending crosses the resumption.
  ann.session.resume()
  settle(edit ann, edit bob)
  expect ann.list() == ["screen"] and ann.notices() == [("voice", "bye")]

  // So he can't turn her microphone on without asking.
  bob.session.want("voice", speech)
  settle(edit ann, edit bob)
  expect ann.invitations() == ["voice"]
  expect bob.told() == [:stop("voice"), :change("screen", watching)]
}

test "resuming doesn't list a channel that both ends gave up, even if we're invited to it again" {
  var (ann, bob) = in_a_call(voice_and_screen)
  ann.session.hold()
  if each(false, true) { ann.session.remove("voice") } else { ann.session.end("voice", "bye") }
  settle(edit ann, edit bob)
  bob.session.end("voice", "bye")
  is_invited = each(false, true)
  if is_invited { bob.session.want("voice", speech) }
  settle(edit ann, edit bob)
  ann.session.resume()
  settle(edit ann, edit bob)
  expect ann.list() == ["screen"] and ann.notices() == []
  expect ann.session.invitations().has("voice") == is_invited
}

test "resuming puts back a channel that the peer's ending spared" {
  var (ann, bob) = strangers()
  ann.session.want("video", video)
  ann.session.hold()
  bob.session.end("video", "busy")
  settle(edit ann, edit bob)
  ann.session.resume()
  settle(edit ann, edit bob)
  expect bob.session.invitations()["video"] == video and ann.notices() == []
}

test "resuming doesn't use up the chance to ask again for a channel that left the list" {
  var (ann, bob) = in_a_call(voice_and_screen)
  ann.session.hold()
  match each(0..3) {
    0 => {
      bob.session.remove("screen")
      settle(edit ann, edit bob)
      ann.session.remove("screen")
    }
    1 => {
      ann.session.remove("screen")
      bob.session.remove("screen")
    }
    else => ann.session.end("screen", "bye")
  }

  if each(false, true) { settle(edit ann, edit bob) }
  ann.session.resume()
  settle(edit ann, edit bob)
  expect bob.invitations() == []

  ann.session.want("screen", share)
  settle(edit ann, edit bob)
  expect bob.invitations() == ["screen"]

  // There's only the one chance.
  bob.session.remove("screen")
  ann.session.want("screen", video)
  settle(edit ann, edit bob)
  expect bob.invitations() == []
}

test "a want after resuming is a request if our ending is pending, but not if the peer lists it" {
  var (ann, bob) = in_a_call(voice_and_screen)
  ann.session.hold()
  has_ended = each(true, false)
  if has_ended { ann.session.end("screen", "again") } else { ann.session.remove("screen") }
  ann.session.resume()
  if not has_ended { settle(edit ann, edit bob) }
  ann.session.want("screen", share)
  expect ann.say().requests.keys() == if has_ended { ["screen"] } else { [] }

  settle(edit ann, edit bob)
  expect bob.invitations() == if has_ended { ["screen"] } else { [] }
}

test "a hold gives no second chance to ask for a channel that stayed on the list" {
  var (ann, bob) = strangers()
  ann.session.want("video", video)
  settle(edit ann, edit bob)
  bob.session.remove("video")
  ann.session.hold()
  ann.session.resume()
  ann.session.want("video", video)
  settle(edit ann, edit bob)
  expect bob.invitations() == []
}
