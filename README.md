# offers
This package lets the two ends of a call, or of any live session, agree on which channels to run. Either end can add, pause, remove or end a channel at any moment. The ends settle each change by an offer and an answer, and when their offers cross, neither one's changes are lost. The package does no input or output: you carry its messages, and it tells you which channels to start, change or stop.

## Making a call
In your own project, run `stet add DIR me/offers`, where DIR is this folder. Then save this program as call.stet, and run `stet run call.stet`.

```stet
import me/offers { Channel, Session }

// Carries messages until neither end has more to say, and then prints what Ann is told.
fn settle(edit ann: Session, edit bob: Session) {
  while not (ann.is_idle() and bob.is_idle()) {
    while ann.next_message() is some(message) { bob.receive(message) }
    while bob.next_message() is some(message) { ann.receive(message) }
  }

  for change in ann.take_changes() {
    match change {
      :start(name, terms) | :change(name, terms) =>
        Console.print("{name} sends {terms.sends else "nothing"}")
      :stop(name) => Console.print("{name} stops")
    }
  }

  for notice in ann.take_notices() { Console.print("{notice.name} was ended: {notice.reason}") }
}

fn main() {
  // One end must be polite and the other impolite. The numbers are explained under Restarts.
  var ann = Session.new(:polite, 100), bob = Session.new(:impolite, 7)

  // Ann calls, and Bob accepts.
  ann.want("voice", Channel { direction: :both_ways, formats: ["opus", "pcmu"] })
  settle(edit ann, edit bob)
  for name, invitation in bob.invitations() { bob.want(name, invitation) }
  settle(edit ann, edit bob)

  // She mutes herself.
  ann.set_direction("voice", :receive_only)
  settle(edit ann, edit bob)

  // He hangs up.
  bob.end("voice", "bye")
  settle(edit ann, edit bob)
}
```

It prints:

```text
voice sends opus
voice sends nothing
voice stops
voice was ended: bye
```

In a real program each end has one Session, which keeps the list of channels that its user wants, called `desired`. After every edit to that list and every `receive`, send what `next_message` returns until that's none, and then act on `take_changes` and `take_notices`. If you have many edits, make them all first, since each message holds the whole list. To see two ends whose offers cross, with messages in JSON, run `stet run demo/main.stet` in this folder.

| Call | What it does |
|-|-|
| `want(name, channel)` | Adds a channel to your list, or replaces it. Its direction is `:both_ways`, `:send_only`, `:receive_only` or `:paused`, and its favorite format comes first. |
| `set_direction(name, direction)` | Pauses, resumes or turns a channel, and fails if it isn't on your list. |
| `remove(name)` | Takes a channel off your list, or declines an invitation. The peer's list stays as it is. |
| `end(name, reason)` | Does all that `remove` does, and takes the name off the peer's list too. |
| `hold()`, `resume()`, `is_on_hold()` | Pause all your channels, put them back, and say whether you're on hold. |
| `next_message()` | Returns the next offer or answer to send. It works with `json.encode` and `json.decode`. |
| `receive(message)` | Takes a message from the peer, and says what became of it. |
| `messages_to_resend()` | Returns what to send again if messages may have been lost. |
| `take_changes()` | Returns a **report** of the channels to stop, change and start, in that order. `running` is where the reports have led. |
| `take_notices()` | Returns the `name` and `reason` of each channel or invitation that the peer has ended since the last call. |
| `invitations()` | Returns the channels that the peer has asked you for, turned to your point of view. `want` one to accept it. |
| `peer_channel(name)` | Returns the peer's channel as last heard, turned in the same way, or none if the peer doesn't list it. |
| `agreed()`, `terms(name)` | Return the agreed format in each direction, which is none if the channel doesn't run that way. |
| `mismatches()` | Returns the names that both ends list with no format in common. |
| `is_idle()`, `has_pending_changes()` | Say whether this end has nothing left to negotiate, and whether its own edits are still unanswered. |
| `ask_to_offer()` | Makes an offer though nothing has changed, so that the peer notices your restart. |
| `recover(message)` | Takes the place of `receive` for the message that told of the peer's restart. |

## What runs
An offer and its answer make a **round**, and each holds its sender's whole list. A channel is **agreed** when both lists in the latest round have its name and share a format. It runs each way that both ends allow, in the receiver's favorite of the shared formats, so the two directions may differ. A paused channel stays agreed, and is reported as a change to terms that run neither way.

Your own pause or removal is reported at once, but anything that starts waits for the agreement. What your unanswered offer pauses or removes stays off even if you want it again, and nothing begins in a format that you've dropped.

A channel that the peer removes stays on your list, and starts again if the peer lists it again. If you're done with it, `remove` it too.

## Messages
Messages may be late, repeated, out of order or lost. The package has no timers, so if one may have been lost, have both ends resend. `receive` returns one of four outcomes:
- `:accepted` is the usual one.
- `:rolled_back` means that the peer's offer crossed yours, and you gave way since you're polite. The agreement stands, and you'll answer and then offer your changes again.
- `:overruled` means that the offers crossed, and the peer will give way.
- `:stale` means that the message is a repeat, or its round is over.

A message is **taken in** if it's accepted or rolled back for. Any other changes nothing, and nor does one that's refused. `receive` refuses a message for the first of these reasons that applies: `:same_role` if both ends have the same role, `:peer_restarted` or `:old_session` (see Restarts), and `:out_of_step` if its round can't have begun.

## Requests and invitations
A **request** asks the peer to list a channel. A `want` makes one if the peer, as last heard, doesn't list the name, and either the name is new to your list or this is your first `want` of it since you heard the peer drop it. No other call makes one, so to ask again for a channel that's still on your list, `remove` it and `want` it. A request is offered even if the channel is just as it was, and later edits to the channel don't cancel it.

A request **arrives** with the first message holding it that's taken in. It then invites you if you don't list the name, whatever you removed or declined before. The invitation lasts until you `want`, `remove` or `end` the name, or the peer ends it or is heard to drop it. Accepting it as it stands turns on just what the peer asked for.

## Ending a channel
Use `end` to hang up, to cancel a request or to decline one. The reason is any text, and any name can be ended, listed or not.

Your ending is **pending** until an offer that holds it is answered, and no edit withdraws it. Meanwhile your reports keep the channel off. Until a request for it arrives, your session also acts as if the peer didn't list the name, so `peer_channel` is none and wanting it again is a request.

An ending arrives as a request does. The name is then removed as if you had removed it, even if you've just edited or accepted it. If that takes away a channel or an invitation, you get one **notice**, and notices come in the order of their endings. If two endings of one name arrive together, only the later counts.

An ending **spares** a name that you've listed ever since making a request that hadn't arrived when the peer ended it. That request invites the peer as usual. Spared or not, a name whose ending arrives in an offer stays off until you've answered that offer.

**Reports alone open and close channels, and a notice only says why.** It may be about the call before the one that's running. If you end a running channel, or the peer's ending of it arrives, your next report stops it. If it may run again by then, the same report also starts it, and only then is a name in one report twice.

## Holding a call
`hold` pauses every channel on your list, and keeps them as they were in `held`. `resume` puts those back with the direction and formats that they had, so a muted microphone stays muted. Holding while you're on hold does nothing, and nor does resuming while you aren't. The peer sees only edits, and holds and resumes by itself. Neither call makes a request, cancels one or changes whether a `want` would be one.

Edits work as usual during a hold, so you can `want` "voice" as send-only to play music. A channel that you add meanwhile isn't paused, and a name that leaves your list is no longer held, even if you want it again. `resume` leaves both alone, so it never lists a name or answers a call.

If the caller is on hold, your invitation may be paused. Accepting it as it stands pauses your own channel, so it stays silent after the caller resumes, and no report tells you. Remember that you accepted it paused, and call this after each `receive` and `resume`:

```stet
import me/offers { Session }

// `waiting` has the names that you accepted while they were paused. Take one out when your user
// edits or removes that channel, or when you get a notice for it.
fn pick_up(edit session: Session, edit waiting: Set<Text>) {
  if session.is_on_hold() { return }
  for name in waiting.keys() {
    channel = session.peer_channel(name) else continue
    if channel.direction == :paused or not session.desired.has(name) { continue }

    // This may turn on a camera, so ask your user here, as you would for an invitation.
    session.want(name, channel)
    waiting.swap_remove(name)
  }
}
```

**Don't want what `peer_channel` gives for any other channel.** The peer still wants "voice" both ways after you mute it, so that would turn your microphone back on. It would undo your own hold or removal too.

## Restarts
A Session can't be saved, so if either end restarts, both need a new one. Make each with a **start number** that's larger than any that this end has used, as a clock reading is. The two ends' numbers are unrelated.

An end is **paired** with the start of the peer whose message it first takes in. It refuses a message from a later start as `:peer_restarted`. Otherwise it refuses one from an earlier start, or meant for another start of its own, as `:old_session`. This code handles both:

```stet
import me/offers { Channels, Message, Role, Session }

// Call this when your program starts, too. A new session isn't on hold, so pass `held` to carry a
// hold over. If your program may restart during one, save `held` along with `desired`.
fn begin(role: Role, start: Int, desired: Channels, held: Channels? = none) -> Session {
  var session = Session.new(role, start)
  if held is some(channels) {
    for name, channel in channels {
      // A `held` that you saved may have a name that has since left your list. Don't bring it back.
      if desired.has(name) { session.want(name, channel) }
    }

    session.hold()
  }

  for name, channel in desired { session.want(name, channel) }
  session.ask_to_offer()  // The peer then hears of this start, even if the list is empty.
  session
}

fn hear(edit session: Session, message: Message) {
  _ = session.receive(message) catch refusal {
    match refusal {
      :peer_restarted => {
        // The new session has none of the old one's channels or notices, so deal with those first.
        for name, _ in session.running { Console.print("{name} stops") }
        for notice in session.take_notices() {
          Console.print("{notice.name} was ended: {notice.reason}")
        }

        start = max(Clock.now().micros(), session.start + 1)
        session = begin(session.role, start, session.desired, session.held)

        // If the message was meant for the start that just ended, our own offer takes its place.
        _ = session.recover(message) catch :old_session { return }
      }
      :old_session => {}
      :same_role | :out_of_step => fail refusal
    }

    return
  }
}
```

`recover` does what `receive` does, but first withdraws your requests for the names that the message lists or ends. So the peer's ending of such a name, then or later, doesn't spare it. If the message is refused, every request stands. Once a session has sent or taken in a message, `recover` is just `receive`.

## Limits
- **A restart forgets removals, declines and endings that haven't arrived,** whichever end restarted. You can be invited to such a name again, and it starts if both ends list it. End it again. Even a new session is replaced if the peer restarts too, or if its messages were meant for the peer's old start.
- **A hang-up just after a restart can be spared.** That happens if the peer's new session requests the name, and you end it before that request arrives. It's a request if your first offer neither listed nor ended it, or if the peer began without `recover` taking in a message, as after a restart of its own. End it again.
- **A restart is noticed only when a message from the new start reaches the peer.** Until then, the peer runs its channels as before.
- **A late first offer can pair a new session with an old start.** The new session may then send on an old consent until the two recover, and one restart may cause several.
- **One resend after a restart isn't always enough.** Both ends should resend on a timer, even when they're idle.
- **A start number that's reused or goes back can stall the call.** The peer doesn't notice a reused one, and refuses a smaller one as `:old_session`.
- **A dropped format runs until the peer answers,** so that a change of format leaves no gap. To stop it at once, pause the channel, take the changes and then want it again.
- **Resuming undoes a mute made during the hold,** as it does any other change to a held channel.
- **An unknown field in a message is ignored,** even a misspelled `endings`.
- **A release from before `end` takes an ending for a removal.** That peer keeps the name on its list, so the channel starts again if you want it again.

## What's proved
The proofs stop at the Session. They assume that messages aren't altered, that a restart has a larger start number, and that your application does what the reports say.

**For one end,** whatever it receives, these are proved to be as described above:
- Which channels are agreed or mismatched, on what terms, and exactly what each report says and leaves running.
- Which messages are refused or taken in, what a rollback keeps, and which start an end is paired with. A new message holds your list as it is, and a resent one holds what it held the first time.
- Which calls make a request, which requests `recover` withdraws, and what `invitations` and `peer_channel` return.
- How long an ending is pending, what it does to your list when it arrives, and the notices that one message leaves.
- What `hold` and `resume` do to your list. Only `want` adds a name to it, and the peer changes it only by an ending.

No call on a Session panics, short of its 2^63rd round, request or ending, or running out of memory.

**For two ends,** the rules below are proved after any edits, holds and resumptions, however the messages are delayed, repeated, reordered or lost. They're about one Session at each end, whether or not it began with `recover`, so **none of them carries over a restart.** Messages from or for other starts don't affect them, unless one pairs an end with another start.
- Whenever both ends are idle, their agreed channels mirror each other exactly, and are just what the two current lists allow. So no change is lost.
- You send only if the peer said that it would receive that format, in the latest round that you completed.
- Once both are idle, a channel that neither edits or ends keeps running as agreed, through any later offers and rollbacks.
- Neither end refuses a message from the other. Once the edits stop, both become idle if they take turns to resend and send, and those messages get through, though there's no proved bound on how long that takes. Only a loss needs a resend.
- Whenever both are idle, you're invited to every channel that the peer has requested and listed ever since, unless you list it, you removed or declined it after that request arrived, or the peer's `recover` withdrew the request.
- Whenever both are idle, you're invited only to channels that the peer lists and you don't, and only a removal, a decline or an ending leaves you out of one. You then stay uninvited unless the peer requests it.
- After you remove or decline a channel, you aren't invited to it until a new request arrives, though the peer may have made that one earlier. So two ends that accept every invitation don't undo each other's removals.
- Once you end a channel, your reports don't run it, and once you're idle the peer doesn't list it, until the peer has wanted it anew. That means after your ending arrived, or by a request that hadn't arrived when you ended it.
- Once the peer's ending arrives, your reports only run that channel on a list that the peer sent after ending it.
- Each ending acts once, and never takes away a name that it should spare. An idle end has no ending left to send or resend.
- From when a hold begins until you next `want` a channel, set its direction or resume, your reports send and receive nothing.

## What's only tested
- The JSON form is tested for its exact words, and that a message reads back as it was written. So is reading a message that has no `endings` or has an unknown field, and refusing a damaged one.
- The wording of the failures is tested, and so is the order of notices from different messages.
- Tests show that the recovery above brings two ends back together after restarts, and carries a hold over.
- A list of 50,000 channels is negotiated, held, resumed and ended within a test's time limit, and a channel with 100,000 formats is negotiated.
- Two ends that restart, on a bad network, are compared with a plain model after every step.

The only rules that are checked at run time are that a message's round and its numbers for requests and endings are at least 1, and that a session's stay below 2^63.

## Finding your way in the source
offers.stet has the Session type, and lists the files in session/, which do one job each. proved.stet lists the rules for two ends, and says where each is proved. The tests are in the .tests files, and share the helpers in tests/people.tests. NOTES.md has the finer rules that this page leaves out. To check everything, run `stet prove --thorough` and `stet test --thorough`.
