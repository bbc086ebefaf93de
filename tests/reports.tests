// What `take_changes` tells the application to stop, change and start, and when.
import offers { Channel, Direction, Terms }
import ./people {
  in_a_call, settle, settle_without_reports, silent, video, video_on, voice, voice_on,
}

test "changes are reported once, with stops first and starts last" {
  var (ann, bob) = in_a_call()
  ann.session.want("camera", video)
  bob.session.want("camera", video)
  settle_without_reports(edit ann, edit bob)
  expect bob.told() == [:start("camera", video_on)]

  bob.session.want("screen", video)
  ann.session.want("screen", video)
  ann.session.set_direction("voice", :paused)
  ann.session.remove("camera")
  settle_without_reports(edit ann, edit bob)
  expect bob.told() == [:stop("camera"), :change("voice", silent), :start("screen", video_on)]
  expect bob.told() == [] and bob.session.running == bob.session.agreed()
}

test "a pause or a removal is reported without waiting for the peer" {
  var (ann, _) = in_a_call()
  ann.session.set_direction("voice", :paused)
  expect ann.told() == [:change("voice", silent)]
  ann.session.remove("voice")
  expect ann.told() == [:stop("voice")]
  expect ann.session.terms("voice") == voice_on
}

test "a late answer doesn't start a channel that was removed meanwhile" {
  var (ann, bob) = in_a_call()
  ann.session.want("video", video)
  bob.session.receive(ann.say())
  bob.session.want("video", video)
  ann.session.remove("video")
  ann.session.receive(bob.say())
  expect ann.session.terms("video") == video_on and ann.told() == []
}

test "a channel whose removal was offered doesn't start again until the peer agrees" {
  var (ann, bob) = in_a_call()
  ann.session.remove("voice")
  bob.session.receive(ann.say())
  expect ann.told() == [:stop("voice")]
  ann.session.want("voice", voice)
  expect ann.told() == []
  settle(edit ann, edit bob)
  expect ann.told() == [:start("voice", voice_on)]
}

test "a direction that an offer gives up stays off until the offer is answered" {
  var (ann, bob) = in_a_call()
  (direction, left_on) = each(
    (Direction.paused, silent),
    (Direction.send_only, Terms { sends: "opus", receives: none }),
    (Direction.receive_only, Terms { sends: none, receives: "opus" }),
  )

  ann.session.set_direction("voice", direction)
  bob.session.receive(ann.say())
  expect ann.told() == [:change("voice", left_on)]
  ann.session.set_direction("voice", :both_ways)
  expect ann.told() == []
  settle(edit ann, edit bob)
  expect ann.told() == [:change("voice", voice_on)]
}

test "a pause that was rolled back stays in force only if it's still wanted" {
  var (ann, bob) = in_a_call(anns_role: :polite)
  ann.session.set_direction("voice", :paused)
  _ = ann.say()
  expect ann.told() == [:change("voice", silent)]
  bob.session.want("video", video)
  expect ann.session.receive(bob.say()) == :rolled_back and ann.told() == []

  // Bob will never act on that offer, so there's nothing to wait for.
  ann.session.set_direction("voice", :both_ways)
  expect ann.told() == [:change("voice", voice_on)]
}

test "an untouched channel keeps running at every step while offers cross" {
  var (ann, bob) = in_a_call(anns_role: :polite)
  ann.session.want("camera", video)
  bob.session.want("screen", video)
  from_ann = ann.say()
  from_bob = bob.say()
  expect ann.told() == [] and bob.told() == []

  expect bob.session.receive(from_ann) == :overruled and bob.told() == []
  expect ann.session.receive(from_bob) == :rolled_back and ann.told() == []
  for _ in 0..2 {
    bob.session.receive(ann.say())
    expect ann.told() == [] and bob.told() == []
  }

  ann.session.receive(bob.say())
  expect ann.session.is_idle() and ann.told() == []
  expect bob.session.is_idle() and bob.told() == []
}

test "the peer's removal stops a channel when we answer it, and no sooner" {
  var (ann, bob) = in_a_call()
  ann.session.remove("voice")
  bob.session.receive(ann.say())
  expect bob.told() == []
  _ = bob.say()
  expect bob.told() == [:stop("voice")]
}

test "a channel keeps running while its format is renegotiated" {
  var (ann, bob) = in_a_call()
  bob.session.want("voice", Channel { ..voice, formats: ["opus", "pcmu"] })
  settle(edit ann, edit bob)
  ann.session.want("voice", Channel { ..voice, formats: ["pcmu"] })
  expect ann.told() == []
  bob.session.receive(ann.say())
  expect ann.told() == [] and bob.told() == []
  settle(edit ann, edit bob)
  expect ann.told() == [:change("voice", Terms { sends: "pcmu", receives: "pcmu" })]
}

test "a late answer doesn't start a channel in a format that was dropped meanwhile" {
  var (ann, bob) = in_a_call()
  bob.session.want("video", Channel { ..video, formats: ["vp8", "av1"] })
  settle(edit ann, edit bob)
  ann.session.want("video", video)
  bob.session.receive(ann.say())
  ann.session.want("video", Channel { ..video, formats: ["av1"] })
  ann.session.receive(bob.say())
  expect ann.session.terms("video") == video_on and ann.told() == [:start("video", silent)]

  settle(edit ann, edit bob)
  expect ann.told() == [:change("video", Terms { sends: "av1", receives: "av1" })]
}

test "a channel that's brought back without its old format waits for a new one" {
  var (ann, bob) = in_a_call()
  bob.session.want("voice", Channel { ..voice, formats: ["opus", "pcmu"] })
  settle(edit ann, edit bob)

  // An unrelated offer is out, so the edits below can't be offered yet.
  ann.session.want("video", video)
  bob.session.receive(ann.say())
  if each(true, false) {
    ann.session.remove("voice")
  } else {
    ann.session.set_direction("voice", :paused)
  }

  _ = ann.told()
  ann.session.want("voice", Channel { ..voice, formats: ["pcmu"] })
  _ = ann.told()
  expect ann.session.running["voice"] == silent

  settle(edit ann, edit bob)
  expect ann.told() == [:change("voice", Terms { sends: "pcmu", receives: "pcmu" })]
}

test "a late answer doesn't move a channel to a format that was dropped meanwhile" {
  var (ann, bob) = in_a_call()
  bob.session.want("voice", Channel { ..voice, formats: ["opus", "pcmu"] })
  settle(edit ann, edit bob)
  ann.session.want("voice", Channel { ..voice, formats: ["pcmu"] })
  bob.session.receive(ann.say())
  ann.session.want("voice", voice)
  ann.session.receive(bob.say())

  // Bob has left the old format, and Ann doesn't accept the new one.
  expect ann.told() == [:change("voice", silent)]
  settle(edit ann, edit bob)
  expect ann.told() == [:change("voice", voice_on)]
}

test "a pause in an offer that overtakes an answer waits for that answer too" {
  var (ann, bob) = in_a_call()
  ann.session.want("video", video)
  bob.session.receive(ann.say())
  answer = bob.say()
  bob.session.set_direction("voice", :paused)
  ann.session.receive(bob.say())
  expect ann.say_all() == [] and ann.told() == []

  ann.session.receive(answer)
  expect ann.say_all().size == 1 and ann.told() == [:change("voice", silent)]
}
