# offers
Renegotiates the channels of a live session by offer and answer. Either end can add, pause, remove or end a channel at any moment, and when their offers cross, neither one's changes are lost. The package does no input or output: you carry its messages, and it tells you which channels to start, change or stop.

Add it with `stet add DIR me/offers`, where DIR is this folder.

```stet
import me/offers { Channel, Session }

fn main() {
  // One end must be polite and the other impolite. The polite one gives way when offers cross.
  // The number tells this start of an end from its earlier ones (see Restarts).
  var ann = Session.new(:polite, 100), bob = Session.new(:impolite, 7)
  ann.want("voice", Channel { direction: :both_ways, formats: ["opus", "pcmu"] })
  bob.want("voice", Channel { direction: :receive_only, formats: ["opus"] })

  while not (ann.is_idle() and bob.is_idle()) {
    while ann.next_message() is some(message) { bob.receive(message) }
    while bob.next_message() is some(message) { ann.receive(message) }
  }

  for change in ann.take_changes() {
    match change {
      // Prints "voice sends opus".
      :start(name, terms) | :change(name, terms) =>
        Console.print("{name} sends {terms.sends else "nothing"}")
      :stop(name) => Console.print("{name} stops")
    }
  }
}
```

In a real program each end has one Session. After every edit and every `receive`, send what `next_message` returns until that's none, and then act on `take_changes` and `take_notices`. demo/main.stet shows that loop for a call with no endings, with messages in JSON, invitations and crossing offers. Each message holds the whole list and `take_changes` reads all of it, so if you have many edits, make them all first.

| Call | What it does |
|-|-|
| `want(name, channel)` | Adds a channel to the `desired` list, or replaces it. Its direction is `:both_ways`, `:send_only`, `:receive_only` or `:paused`, and its favorite format comes first. |
| `set_direction(name, direction)` | Pauses, resumes or turns a desired channel. |
| `remove(name)` | Takes a channel off your list, or hides an invitation. The peer's list stays as it is. |
| `end(name, reason)` | Does all that `remove` does, and takes the name off the peer's list too (see Ending a channel). |
| `hold()`, `resume()`, `is_on_hold()` | Pause every channel on your list, put them back as they were, and say whether you're on hold. `held` is what would be put back (see Holding a call). |
| `ask_to_offer()` | Makes an offer though nothing has changed, so that the peer notices a restart. It's pending like any edit. |
| `receive(message)` | Takes in a message from the peer, and says what became of it. It fails with `:same_role` if both ends have the same role, with `:peer_restarted` or `:old_session` (see Restarts), and with `:out_of_step` if the message is from a round that can't have begun. |
| `recover(message)` | Takes the place of `receive` in a new session, for the message that told of the peer's restart (see Restarts). |
| `next_message()` | Returns the next offer or answer to send. A Message works with `json.encode` and `json.decode`. |
| `take_changes()` | Returns the channels to stop, change and start since the last call, in that order. `running` is where they lead. |
| `take_notices()` | Returns the `name` and `reason` of each channel or invitation that the peer has ended since the last call, in the order that it ended them. |
| `invitations()` | Returns the channels that the peer has requested and you don't list. `want` one to accept it. |
| `peer_channel(name)` | Returns the peer's channel as last heard, turned round as an invitation is, whether or not you list it. It's none if the peer doesn't list the name, or counts as not listing it (see Ending a channel). |
| `agreed()`, `terms(name)` | Return the agreed format in each direction, which is none if the channel doesn't run that way. |
| `mismatches()` | Returns the channels that both ends list, but with no format in common. |
| `is_idle()`, `has_pending_changes()` | Say whether this end has anything left to negotiate, and whether its own edits are still unanswered. |
| `messages_to_resend()` | Returns what to send again if messages may have been lost, as after a reconnection. |

A channel is agreed when both ends list its name and share a format. Each end receives in its own favorite of the shared formats, so the two directions may differ. Your own pause or removal is reported at once, and anything that starts waits for the agreement.

A channel that the peer removes stays on your list. If you're done with it, `remove` it too.

A `want` of a name that the peer, as last heard, doesn't list is a **request** if the name isn't on your list, or if it's your first `want` of it since you heard the peer drop it. A request is offered even if the channel is just as it was, and later edits to the channel don't cancel it. It invites the peer, whatever the peer removed or declined before. No other `want` is a request, and `set_direction`, `hold` and `resume` never are, so to ask again while it's still on your list, `remove` the channel and `want` it. Removing or declining hides the requests that have arrived, and no later ones.

Messages may be late, repeated or out of order. There are no timers, so if one may have been lost, have both ends resend, even one that's idle.

## Ending a channel
Use `end` to hang up, to cancel a request or to decline one. The reason is any text, and any name can be ended, listed or not.

```stet
import me/offers { Channel, Session }

fn settle(edit ann: Session, edit bob: Session) {
  while not (ann.is_idle() and bob.is_idle()) {
    while ann.next_message() is some(message) { bob.receive(message) }
    while bob.next_message() is some(message) { ann.receive(message) }
  }
}

fn main() {
  video = Channel { direction: :both_ways, formats: ["vp8"] }
  var ann = Session.new(:polite, 100), bob = Session.new(:impolite, 7)

  // Ann calls, and Bob declines. This prints "video: busy", and leaves her list empty.
  ann.want("video", video)
  settle(edit ann, edit bob)
  bob.end("video", "busy")
  settle(edit ann, edit bob)
  for notice in ann.take_notices() { Console.print("{notice.name}: {notice.reason}") }

  // She calls again, and he accepts.
  ann.want("video", video)
  settle(edit ann, edit bob)
  for name, invitation in bob.invitations() { bob.want(name, invitation) }
  settle(edit ann, edit bob)
  _ = bob.take_changes()

  // She hangs up. This prints "video stops" and "video: bye", and leaves his list empty.
  ann.end("video", "bye")
  settle(edit ann, edit bob)
  for change in bob.take_changes() {
    if change is :stop(name) { Console.print("{name} stops") }
  }

  for notice in bob.take_notices() { Console.print("{notice.name}: {notice.reason}") }
}
```

Your ending is **pending** until an offer that holds it is answered, and no edit withdraws it. Meanwhile your reports keep the channel off, even if you want it again. The peer also counts as not listing the name, until a request for it arrives. So wanting it again is a request, and nothing starts until the peer accepts.

When an ending arrives, the name is removed as if you had removed it, even if you've just edited or accepted it. You get a **notice** if that took away a listed channel or an invitation. But an ending **spares** a name that you've listed ever since making a request that hadn't arrived when the peer ended it, and that request invites the peer as usual. Spared or not, a name whose ending arrives in an offer stays off in your reports until you've answered that offer, so calling back can't start it on the peer's old consent. If two endings of one name arrive together, only the later counts.

**Reports alone open and close channels, and a notice only says why.** If you end a running channel, or the peer's ending of it arrives, your next `take_changes` stops it, however soon it's wanted again. If it may run again by then, the same report also starts it, and only then is a name in one report twice. So don't close a channel on a notice, which may be about the call before the one that's running.

Both ends need this release to end a channel. An earlier one takes an ending for a removal and keeps the name on its list, so the channel starts again if you want it again.

## Holding a call
`hold` pauses every channel on your list. `resume` puts each one that has stayed on it back with the direction and formats that it had, so a muted microphone stays muted.

```stet
import me/offers { Channel, Session }

fn settle(edit ann: Session, edit bob: Session) {
  while not (ann.is_idle() and bob.is_idle()) {
    while ann.next_message() is some(message) { bob.receive(message) }
    while bob.next_message() is some(message) { ann.receive(message) }
  }

  for change in ann.take_changes() {
    if change is :change(name, terms) {
      Console.print("{name} sends {terms.sends else "nothing"}")
    }
  }
}

fn main() {
  voice = Channel { direction: :both_ways, formats: ["opus", "pcmu"] }
  var ann = Session.new(:polite, 100), bob = Session.new(:impolite, 7)
  ann.want("voice", voice)
  bob.want("voice", voice)
  settle(edit ann, edit bob)

  // Ann puts Bob on hold. This prints "voice sends nothing".
  ann.hold()
  settle(edit ann, edit bob)

  // She plays him music. This prints "voice sends pcmu".
  ann.want("voice", Channel { direction: :send_only, formats: ["pcmu"] })
  settle(edit ann, edit bob)

  // She comes back. This prints "voice sends opus".
  ann.resume()
  settle(edit ann, edit bob)
}
```

Both calls are edits like any other, so a hold is reported at once, and what resumes waits for the agreement. The peer sees only edits, and holds and resumes by itself. Neither call makes a request, cancels one or uses up your chance to ask again. Holding while you're on hold does nothing, and nor does resuming while you aren't.

Edits work as usual during a hold. A channel that you didn't list when it began isn't paused, and `resume` leaves it alone. One that stays listed is put back even if you've turned it or changed its formats.

**A name that leaves your list during a hold is no longer held,** whether you removed or ended it, or the peer ended it. `resume` leaves it alone, even if you've wanted it since. So resuming never lists a name or answers a call.

### Picking up a call that began on hold
If the caller is on hold, the invitation may be paused. Accepting it as it stands pauses your own channel, so it stays silent after the caller resumes, and no report tells you. Remember that you accepted it paused, and look at `peer_channel` after each `receive` and `resume`:

```stet
import me/offers { Session }

// `waiting` has the names that you accepted while they were paused. Take one out when your user
// edits or removes that channel, or when you get a notice for it.
fn pick_up(edit session: Session, edit waiting: Set<Text>) {
  if session.is_on_hold() { return }
  for name in waiting.keys() {
    channel = session.peer_channel(name) else continue
    if channel.direction == :paused or not session.desired.has(name) { continue }

    // This may turn on a camera, so ask your user here, as you would for an invitation.
    session.want(name, channel)
    waiting.swap_remove(name)
  }
}
```

**Don't copy the peer's direction blindly: that would undo a mute.** If you've muted "voice", the peer still wants it both ways, and wanting what `peer_channel` gives turns your microphone back on. It would undo your own hold or removal too.

## Restarts
A Session can't be saved, so if either end restarts, both need a new one. Make each with a **start number** that's larger than any that this end has used, as a clock reading is. The two ends' numbers are unrelated.

An end is **paired** with the start of the peer whose message it first accepts or rolls back for. A message from a later start is refused as `:peer_restarted`. Then stop your channels, make a new Session, list them again and, before you send anything, pass that message to `recover`. Failing that, a message from an earlier start, or meant for another start of yours, is refused as `:old_session`. Drop it.

```stet
import me/offers { Channels, Message, Role, Session }

// Call this when your program starts, too. Pass `held` to carry a hold over.
fn begin(role: Role, start: Int, desired: Channels, held: Channels? = none) -> Session {
  var session = Session.new(role, start)
  if held is some(channels) {
    for name, channel in channels {
      if desired.has(name) { session.want(name, channel) }
    }

    session.hold()
  }

  for name, channel in desired { session.want(name, channel) }
  session.ask_to_offer()  // The peer then hears of this start, even if the list is empty.
  session
}

fn hear(edit session: Session, message: Message) {
  _ = session.receive(message) catch refusal {
    match refusal {
      :peer_restarted => {
        for name, _ in session.running { Console.print("{name} stops") }
        start = max(Clock.now().micros(), session.start + 1)
        session = begin(session.role, start, session.desired, session.held)

        // If the message was meant for the start that just ended, our own offer takes its place.
        _ = session.recover(message) catch :old_session { return }
      }
      :old_session => {}
      :same_role | :out_of_step => fail refusal
    }

    return
  }
}
```

`recover` takes the message in as `receive` does, but a channel that you carried over is no request if that message lists or ends it. So the peer's ending of it, then or later, takes it off your list and leaves a notice as usual. Your other channels are requests, and so are all of them if the message is refused.

**A new session isn't on hold.** If you only list the old session's channels again, they stay paused and `resume` does nothing. To carry a hold over, do as `begin` does before you send anything or take any changes: want the `held` channels, `hold`, and then want the `desired` ones. If your own program may restart during a hold, save `held` along with `desired`.

**A restart is noticed only when a message from the new start arrives.** Until then, the other end runs its channels as before. A restart also loses what the old start had taken in, so have both ends resend when they reconnect. Otherwise an impolite end that isn't paired yet can wait for ever for the answer to its first offer.

**A hang-up can still be lost around a restart.** The peer then gets no notice and still lists the name. You're invited to it, or it starts if you've wanted it again. End it again. That happens in two ways:
- Your session is replaced before the ending arrives, whichever end restarted. Even a new session is replaced if the peer restarts too, or if its messages were meant for the peer's old start.
- The peer's new session lists the name as a request, and you end it before that request arrives. It's a request if you had restarted and your first offer neither listed nor ended it, or if the peer began that session without `recover` taking in a message, as after a restart of its own.

A new session also has none of the old one's notices, so take them first.

## What's proved
The proofs stop at the Session. They take it that messages aren't altered, that a restart has a larger start number, and that your application does what the reports say. A request or an ending **arrives** with the first message holding it that's accepted or rolled back for, so not with an overruled offer.

### For two ends
These hold for one Session at each end, whether or not it began with `recover`, after any edits, holds and resumptions, however the messages are delayed, repeated, reordered or lost (proved.stet). Messages from or for other starts don't affect them, unless one pairs an end with another start.

**None of them carries over a restart.** The new sessions know nothing of what was removed, declined or ended, so you can be invited to it again. And a new session that pairs with the peer's old start, by a late copy of its first offer, can send what that offer allowed until the two recover.

Agreement:
- Whenever both are idle, their agreed channels mirror each other exactly.
- No change is lost: whenever both are idle, the agreement is just what the two current desired lists allow.
- You send only if the peer said that it would receive that format, in the latest round that you completed. So the peer's pause takes effect only when you complete the next.
- Once both are idle, a channel that neither edits or ends keeps running as agreed, through any later offers and rollbacks. A hold or a resumption edits just the channels that it changes.

Invitations:
- Whenever both are idle, you're invited to every channel that the peer has requested and listed ever since, unless its `recover` withdrew that request, or you list it, or removed or declined it after that request arrived.
- Whenever both are idle, you're invited only to channels that the peer lists and you don't. If you aren't invited to such a channel, then you removed or declined it, or an ending took it off your list.
- After you remove or decline a channel, you aren't invited to it until a new request arrives, though the peer may have made that one earlier. So accepting every invitation doesn't otherwise undo your removal.
- Once both are idle and you aren't invited to a channel, you never are, unless the peer requests it. Accepting an invitation is no request, and nor is holding or resuming.

Endings:
- Once you end a channel, your reports don't run it until the peer has wanted it anew: after your ending arrived, or by a request that hadn't arrived when you ended it.
- Once the peer's ending arrives, your reports only run that channel on a list that the peer sent after ending it.
- If you end a running channel, or the peer's ending of it arrives, your next report stops it. No other channel is stopped and started in one report.
- Once you're idle, the peer doesn't list a name that you ended, unless it has wanted it anew in one of those ways. Carrying it over is neither, if the message that the peer recovered with lists or ends it.
- A message takes a name off your list only if it brings an ending of it that never arrived before. It never does if you've listed the name ever since a request that hadn't arrived when the peer ended it.
- An idle end has no ending left to send or resend.

Holds:
- From when a hold begins until you next `want` a channel, set its direction or resume, your reports send and receive nothing.
- When you resume, each channel that you've listed ever since the hold began is just as it was then, even if you've since muted or turned it. Any other name is left alone.

Settling:
- Neither end refuses a message from the other.
- Once the edits stop, both become idle if they take turns to resend and send, and those messages get through. There's no proved bound on how long that takes.
- Only a loss needs a resend: once every message has been received, in any order, and neither end has more to send, both are idle.

### For one end
These hold whatever it receives.

Agreement and reports:
- A channel is agreed just when both lists in the latest round have it and share a format. It runs each way that both allow, in the receiver's favorite of those formats. `mismatches` has just the names that both list with no shared format, once each.
- After `take_changes`, `running` is exactly what's agreed, less what you're ending, less any name whose ending arrived in an offer that you have yet to answer, and less what your list or your unanswered offer pauses or removes. Nothing begins in a format that you've dropped, but what already runs in one carries on until the agreement changes or the channel is ended. No other call changes `running`.
- `take_changes` reports every difference in `running` and no others, with the stops first and the starts last. It has each name once, except that it stops and then starts a channel that was ended and runs again.

Messages:
- Only the polite end rolls back. Its agreement stays as it was, and so does its list, but for any names that the message ends. Its changes are pending until it has offered again and been answered.
- An end is paired with the start whose message it first accepts or rolls back for, and stays so. Each message that it sends or resends is meant for that start, or for any if there's none yet.
- A message is refused for the first of these that applies: it's from this end's own role, it's from a later start than the paired one, it's from an earlier one or for another start of this end, or it's from a round that can't have begun. One that's refused, stale or overruled changes nothing.
- A new message holds your list and your pending endings as they are then. A resent one holds the list, requests and endings that it held the first time. What's resent is your unanswered offer, and your answer if it ended the latest round.

Requests and invitations:
- Just the calls of `want` described above make a request. Each has a new number, and is then pending.
- In a session that has sent and taken in nothing, `recover` withdraws just the requests for the names that its message lists or ends. It then does just what `receive` does. If it refuses the message, it changes nothing.
- You're invited to a name that you don't list when a new request for it comes with the peer's list. That lasts until you `want`, `remove` or `end` it, or the peer ends it or is heard to drop it.
- An invitation has the peer's formats, and sends or receives just where the peer asked to receive or send. So does what `peer_channel` returns, which is none just if the peer, as last heard, doesn't list the name or counts as not listing it.

Endings and notices:
- An ending is pending until an offer that holds it is answered, or a later one of that name replaces it.
- A message changes your list only by taking off a name that it ends.
- Each channel or invitation that's ended leaves exactly one notice, with its reason, and nothing else leaves any. A message's notices are in the order of their endings, after any earlier ones, and `take_notices` returns each once.

Holds:
- `hold` pauses every listed channel, and changes nothing else in the list.
- `resume` puts back just what's `held`, which loses a name when your list does. It never lists a name or ends an invitation, and only `want` adds a name to your list.
- Each calls for an offer just if it changes the list. Neither makes or cancels a request, or changes whether a `want` would be one.
- A new session isn't on hold, and only `hold` and `resume` begin or end one. A second `hold` changes nothing, and nor does `resume` when you aren't on hold.

No call on a Session panics, short of its 2^63rd round, request or ending, or running out of memory.

## What's only tested
- The JSON form: its exact words, that a message reads back as it was written, that one from before there were endings is still read, and that a damaged one isn't read.
- The wording of the failures.
- That notices from different messages are in the order in which their endings were made.
- That the recovery above brings two ends back together after restarts, and carries a hold over.
- That a list of 50,000 channels, or a channel with 100,000 formats, is negotiated, and such a list held, resumed and ended, within a test's time limit.

tests/two_ends.tests also compares two ends that restart, on a bad network, with a plain model, after every step. The only rules that are checked at run time are the limits on rounds and on the numbers of requests and endings: a Message's are at least 1, which is checked as it's decoded or built, and a session's stay below 2^63.
