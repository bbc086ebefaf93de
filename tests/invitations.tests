// Requests, the invitations that they make, and what else an end can see of the peer's list.
import ./people { in_a_call, settle, share, sharing, silent, voice, watch, watching }

test "two requests to send on one channel run neither way, until one end wants the peer's channel" {
  var (ann, bob) = in_a_call()
  ann.session.want("screen", share)
  bob.session.want("screen", share)
  settle(edit ann, edit bob)
  expect ann.told() == [:start("screen", silent)] and bob.told() == [:start("screen", silent)]
  expect ann.invitations() == [] and ann.session.mismatches() == []
  expect bob.invitations() == [] and bob.session.mismatches() == []

  bob.session.want("screen", bob.session.peer_channel("screen") else panic("she doesn't list it"))
  settle(edit ann, edit bob)
  expect ann.told() == [:change("screen", sharing)] and bob.told() == [:change("screen", watching)]
}

test "the peer's channel shows after our removal, and after our ending once it's requested" {
  var (ann, bob) = in_a_call()
  ann.session.remove("voice")
  settle(edit ann, edit bob)
  expect ann.invitations() == [] and ann.session.peer_channel("voice") == voice

  ann.session.end("screen", "busy")
  bob.session.want("screen", share)
  ann.hear([bob.say()])
  expect ann.session.invitations() == Map.of_pairs([("screen", watch)])
  expect ann.session.peer_channel("screen") == watch
}
