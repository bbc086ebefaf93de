# offers
Renegotiates the channels of a live session by offer and answer. Either end can add, pause or remove a channel at any moment, and when their offers cross, neither one's changes are lost. The package does no input or output: you carry its messages, and it tells you which channels to start, change or stop.

Add it with `stet add DIR me/offers`, where DIR is this folder.

```stet
import me/offers { Channel, Session }

fn main() {
  // One end must be polite and the other impolite. The polite one gives way when offers cross.
  // The number tells this start of an end from its earlier ones (see Restarts).
  var ann = Session.new(:polite, 100), bob = Session.new(:impolite, 7)
  ann.want("voice", Channel { direction: :both_ways, formats: ["opus", "pcmu"] })
  bob.want("voice", Channel { direction: :receive_only, formats: ["opus"] })

  while not (ann.is_idle() and bob.is_idle()) {
    while ann.next_message() is some(message) { bob.receive(message) }
    while bob.next_message() is some(message) { ann.receive(message) }
  }

  for change in ann.take_changes() {
    match change {
      // Prints "voice sends opus".
      :start(name, terms) | :change(name, terms) =>
        Console.print("{name} sends {terms.sends else "nothing"}")
      :stop(name) => Console.print("{name} stops")
    }
  }
}
```

In a real program each end has one Session. After every edit and every `receive`, send what `next_message` returns until that's none, and then act on `take_changes`. demo/main.stet does so, with messages in JSON, invitations and crossing offers. Each message holds the whole list and `take_changes` reads all of it, so if you have many edits, make them all first.

| Call | What it does |
|-|-|
| `want(name, channel)` | Adds a channel to the `desired` list, or replaces it. Its direction is `:both_ways`, `:send_only`, `:receive_only` or `:paused`, and its favorite format comes first. |
| `set_direction(name, direction)` | Pauses, resumes or turns a desired channel. |
| `remove(name)` | Takes a channel off the list, or declines an invitation. |
| `ask_to_offer()` | Makes an offer though nothing has changed, so that the peer notices a restart. It's pending like any edit. |
| `receive(message)` | Takes in a message from the peer, and says what became of it. It fails with `:same_role` if both ends have the same role, with `:peer_restarted` or `:old_session` (see Restarts), and with `:out_of_step` if the message is from a round that can't have begun. |
| `next_message()` | Returns the next offer or answer to send. A Message works with `json.encode` and `json.decode`. |
| `take_changes()` | Returns the channels to stop, change and start since the last call. `running` is where they lead. |
| `invitations()` | Returns the channels that the peer has requested and you don't list. `want` one to accept it. |
| `agreed()`, `terms(name)` | Return the agreed format in each direction, which is none if the channel doesn't run that way. |
| `mismatches()` | Returns the channels that both ends list, but with no format in common. |
| `is_idle()`, `has_pending_changes()` | Say whether this end has anything left to negotiate, and whether its own edits are still unanswered. |
| `messages_to_resend()` | Returns what to send again if messages may have been lost, as after a reconnection. |

A channel is agreed when both ends list its name and share a format. Each end receives in its own favorite of the shared formats, so the two directions may differ. Your own pause or removal is reported at once, and anything that starts waits for the agreement.

A channel that the peer removes stays on your list. If you're done with it, `remove` it too.

A `want` of a name that the peer, as last heard, doesn't list is a **request** if the name isn't on your list, or if it's your first `want` of it since you heard the peer drop it. A request is offered even if the channel is just as it was, and later edits to the channel don't cancel it. It invites the peer, whatever the peer removed or declined before. No other `want` is a request, and `set_direction` never is, so to ask again after a decline, `remove` the channel and `want` it. Removing or declining hides the requests that have arrived, and no later ones.

Messages may be late, repeated or out of order. There are no timers, so if one may have been lost, have both ends resend, even one that's idle.

## Restarts
A Session can't be saved, so if either end restarts, both need a new one. Make each with a **start number** that's larger than any that this end has used, as a clock reading is. The two ends' numbers are unrelated.

An end is **paired** with the start of the peer whose message it first accepts or rolls back for. A message from a later start is refused as `:peer_restarted`. Then stop your channels, make a new Session, list them again and pass that message in. Failing that, a message from an earlier start, or meant for another start of yours, is refused as `:old_session`. Drop it.

```stet
import me/offers { Channels, Message, Role, Session }

// Call this when your program starts, too.
fn begin(role: Role, start: Int, desired: Channels) -> Session {
  var session = Session.new(role, start)
  for name, channel in desired { session.want(name, channel) }
  session.ask_to_offer()  // The peer then hears of this start, even if the list is empty.
  session
}

fn hear(edit session: Session, message: Message) {
  _ = session.receive(message) catch refusal {
    match refusal {
      :peer_restarted => {
        for name, _ in session.running { Console.print("{name} stops") }
        start = max(Clock.now().micros(), session.start + 1)
        session = begin(session.role, start, session.desired)

        // If the message was meant for the start that just ended, our own offer takes its place.
        _ = session.receive(message) catch :old_session { return }
      }
      :old_session => {}
      :same_role | :out_of_step => fail refusal
    }

    return
  }
}
```

**A restart is noticed only when a message from the new start arrives.** Until then, the other end runs its channels as before. A restart also loses what the old start had taken in, so have both ends resend when they reconnect. Otherwise an impolite end that isn't paired yet can wait for ever for the answer to its first offer.

## What's proved
These hold for two ends that use this package, as long as neither is paired with some other start. They hold after any edits, however the messages are delayed, repeated, reordered or lost, and whatever arrives from or for other starts (proved.stet):
- Whenever both are idle, their agreed channels mirror each other exactly.
- No change is lost: whenever both are idle, the agreement is just what the two current desired lists allow.
- An end's terms let it send only if, in the latest round that it completed, the peer said it would receive that format.
- Once both are idle, a channel that neither edits keeps running as agreed, through any later offers and rollbacks.
- Whenever both are idle, you're invited to every channel that the peer has requested and listed ever since, unless you list it, or removed or declined it after that request arrived.
- Whenever both are idle, you're invited to just the channels that only the peer lists, less some that you removed or declined since both were last idle without it on the peer's list.
- After you remove or decline a channel, you aren't invited to it until a request arrives that never had before. So accepting every invitation doesn't undo your removal.
- Once both are idle and you aren't invited to a channel, you never are, unless the peer requests it. Accepting an invitation is no request.
- Neither refuses a message from the other. Once the edits stop and they take turns to resend and send, both become idle.
- Only a loss needs a resend: once every message has arrived, in any order, and neither end has more to send, both are idle.

These hold for one end, whatever it receives:
- A channel is agreed just when both lists in the latest round have it and share a format. It runs each way that both allow, in the receiver's favorite of those formats. `mismatches` has just the names that both list with no shared format, once each.
- Only the polite end rolls back. That leaves its agreement and desired list as they were, and its changes pending until it has offered again and been answered.
- It's paired with the start whose message it first accepts or rolls back for, and stays so. Each message that it sends or resends is meant for that start, or for any if there's none yet.
- A message is refused if it's from this end's own role, else if it's from a later start than the paired one, else if it's from an earlier one or for another start of this end, and else if it's from a round that can't have begun. One that's refused, stale or overruled changes nothing.
- A new message holds the desired list as it is then, and a resent one holds the list and the requests that it held the first time. What's resent is your unanswered offer, and your answer if it ended the latest round.
- After `take_changes`, `running` is exactly what's agreed, less what the desired list or an unanswered offer pauses or removes, and less any way that would have to begin in a format that's no longer on the desired list. No other call changes it.
- `take_changes` reports every difference in `running` and no others, with each name once, the stops first and the starts last.
- An invitation has the peer's formats, and sends or receives just where the peer asked to receive or send.
- Just the calls of `want` described above make a request, each with a new number, and it's then pending.
- You're invited to a name that you don't list when the peer's latest list comes with a request for it that the one before didn't. That lasts until you `want` or `remove` it, or the peer's latest list doesn't have it.
- No call on a Session panics, short of its 2^63rd round or request, or running out of memory.

The proofs stop at the Session. They take it that messages arrive unaltered, that a restart has a larger start number, and that your application does what the reports say. Becoming idle is proved for ends that take turns, with no bound on how long that takes.

## What's only tested
- The JSON form: its exact words, that a message reads back as it was written, and that a damaged one isn't read.
- The wording of the failures.
- That the recovery above brings two ends back together after restarts.
- That a list of 50,000 channels, or a channel with 100,000 formats, is negotiated within a test's time limit.

tests/two_ends.tests also compares two ends that restart, on a bad network, with a plain model, after every step. The only rules that are checked at run time are the limits on rounds and request numbers: a Message's are at least 1, which is checked as it's decoded or built, and a session's stay below 2^63.
