# offers
Renegotiates the channels of a live session by offer and answer. Either end can add, pause or remove a channel at any moment, and when their offers cross, neither one's changes are lost. The package does no input or output: you carry its messages, and it tells you which channels to start, change or stop.

Add it with `stet add DIR me/offers`, where DIR is this folder.

```stet
import me/offers { Channel, Session }

fn main() {
  // One end must be polite and the other impolite. The polite one gives way when offers cross.
  var ann = Session.new(:polite), bob = Session.new(:impolite)
  ann.want("voice", Channel { direction: :both_ways, formats: ["opus", "pcmu"] })
  bob.want("voice", Channel { direction: :receive_only, formats: ["opus"] })

  while not (ann.is_idle() and bob.is_idle()) {
    while ann.next_message() is some(message) { bob.receive(message) }
    while bob.next_message() is some(message) { ann.receive(message) }
  }

  for change in ann.take_changes() {
    match change {
      // Prints "voice sends opus".
      :start(name, terms) | :change(name, terms) =>
        Console.print("{name} sends {terms.sends else "nothing"}")
      :stop(name) => Console.print("{name} stops")
    }
  }
}
```

In a real program each end has one Session. After every edit and every `receive`, send what `next_message` returns until that's none, and then act on `take_changes`. demo/main.stet does so, with messages in JSON, invitations and crossing offers.

| Call | What it does |
|-|-|
| `want(name, channel)` | Adds a channel to the `desired` list, or replaces it. Its direction is `:both_ways`, `:send_only`, `:receive_only` or `:paused`, and its favorite format comes first. |
| `set_direction(name, direction)` | Pauses, resumes or turns a desired channel. |
| `remove(name)` | Takes a channel off the list, or declines an invitation. |
| `receive(message)` | Takes in a message from the peer, and says what became of it. It fails if both ends have the same role, or the message is from a round that can't have begun. |
| `next_message()` | Returns the next offer or answer to send. A Message works with `json.encode` and `json.decode`. |
| `take_changes()` | Returns the channels to stop, change and start since the last call. `running` is where they lead. |
| `invitations()` | Returns the channels that only the peer wants. `want` one to accept it. |
| `agreed()`, `terms(name)` | Return the agreed format in each direction, which is none if the channel doesn't run that way. |
| `mismatches()` | Returns the channels that both ends list, but with no format in common. |
| `is_idle()`, `has_pending_changes()` | Say whether this end has anything left to negotiate, and whether its own edits are still unanswered. |
| `messages_to_resend()` | Returns what to send again if messages may have been lost, as after a reconnection. |

A channel is agreed when both ends list its name and share a format. Each end receives in its own favorite of the shared formats, so the two directions may differ. Your own pause or removal is reported at once, and anything that starts waits for the agreement.

Messages may be late, repeated or out of order. There are no timers, so if one may have been lost, have both ends resend, even one that's idle. A Session can't be saved: if either end restarts, both start a new one, and the old one's messages mustn't reach it.

## What's proved
These hold for two ends that use this package, after any edits, and however their messages are delayed, repeated, reordered or lost (proved.stet):
- Whenever both are idle, their agreed channels mirror each other exactly.
- No change is lost: whenever both are idle, the agreement is just what the two current desired lists allow.
- An end's terms let it send only if, in the latest round that it completed, the peer said it would receive that format. A message only says what its sender wanted when it was made.
- Neither refuses a message from the other. Once the edits stop and they take turns to resend and send, both become idle.

These hold for one end, whatever it receives:
- Only the polite end rolls back. That leaves its agreement and desired list as they were, and its changes pending.
- `take_changes` reports every difference in `running` and no others. After it, nothing is running that isn't agreed, or that you've paused or removed. An idle end in a pair runs all that's agreed.
- Nothing panics, short of a session's 2^63rd round.

Only tested: that each change is reported just once and in the order above, that the format chosen is the receiver's favorite, invitations, mismatches and the JSON form. tests/two_ends.tests compares two ends on a bad network with a plain model.
