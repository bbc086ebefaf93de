// Noticing that an end has restarted, and recovering from it.
import ./people { in_a_call, settle, voice, voice_on }

test "only the first call to take in a message can withdraw a new session's requests" {
  var (ann, bob) = in_a_call()
  ann.restart()
  bob.restart()
  offer = ann.say()
  recovers_first = each(false, true)
  first = if recovers_first { bob.session.recover(offer) } else { bob.session.receive(offer) }
  expect first == :accepted and bob.session.recover(offer) == :stale

  answer = bob.say()
  expect answer.kind == :answer and answer.requests.has("voice") == not recovers_first
}

test "a restart isn't noticed unless its start number is larger" {
  var (ann, bob) = in_a_call()
  first_start = bob.session.start
  before = copy ann.session
  bob.restart(first_start)
  expect ann.session.receive(bob.say()) == :stale
  bob.restart(first_start - 1)
  expect ann.session.receive(bob.say()) fails :old_session
  expect ann.session == before and ann.told() == []

  bob.restart(first_start + 1)
  ann.recover(bob.say())
  settle(edit ann, edit bob)
  expect ann.told() == [:start("voice", voice_on)] and bob.told() == [:start("voice", voice_on)]
}

test "the peer's restart forgets our lost hang-up, so the channel that we wanted again starts" {
  var (ann, bob) = in_a_call()
  ann.session.end("voice", "again")
  ann.session.want("voice", voice)
  _ = ann.say()
  expect ann.told() == [:stop("voice")]

  bob.restart()
  ann.recover(bob.say())
  for _ in 0..2 {
    bob.hear([ann.say()])
    expect bob.invitations() == []
  }

  settle(edit ann, edit bob)
  expect ann.told() == [:start("voice", voice_on)] and bob.told() == [:start("voice", voice_on)]
  expect bob.notices() == [] and bob.invitations() == []
}
