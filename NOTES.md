# Notes

## Open questions about the spec
None.

## Rules that must always hold
1. When both sides are idle with nothing in flight, their agreed channels mirror each other exactly.
2. A channel sends only if the other side agreed to receive it, and only in a format that both listed in the latest round. Nothing begins to send or receive in a format that its own user has since dropped.
3. A rolled-back offer leaves the previous agreement intact, and its changes still pending.
4. Nobody's change is lost: once both are idle, the agreement is just what the two desired lists allow, however the offers crossed.
5. Once the edits stop and the messages get through, both sides become idle.
6. If I do what the reports say, I run the agreed channels, and never one that I've paused or removed.
7. A channel that neither end edits keeps running, whatever else is being negotiated.
8. Accepting an invitation turns on only what the peer asked for, and accepting every invitation never undoes my removal, unless a request arrives after it.
9. Once both ends are idle, I'm invited to every channel that the peer has requested and still lists, unless I list it, or removed or declined it after that request arrived.
10. Once I'm paired, no message from or for another start changes my session, and every rule above holds between two starts that are paired with each other.
11. Once I end a channel, my reports never run it again until the peer has wanted it anew: after my ending arrived, or by a request that hadn't arrived when I ended it.
12. Once both ends are idle, the peer doesn't list a name that I ended, unless it has wanted it anew in one of those ways.
13. The peer changes my list only by an ending, and I get exactly one notice each time that it does.
14. From when a hold begins until I next edit or resume, my reports send and receive nothing.
15. Holding and resuming never make a request, so they never bring back an invitation that the peer has hidden.
16. Resuming never adds a name to my list.
17. Once the peer's ending arrives, my reports never run that channel on a consent from before it.
18. An ended channel is reported stopped before it runs again.

## Other rules
- Messages may be late, repeated, reordered or lost, but they aren't altered.
- A channel needs both lists: it's agreed when both have its name and share a format. So nothing starts without consent.
- Your own pause or removal is reported at once, so a microphone doesn't stay open while an answer is slow. The agreement itself changes only by offer and answer.
- A running channel keeps a dropped format until another is agreed, so a change of codec leaves no gap, but a peer that never answers keeps it there. To stop at once, pause it, take the changes and then want it again.
- An answer holds its sender's current list, so edits can take effect through an answer, even the one that follows a rollback. They're still offered, and count as pending until that offer is answered.
- One offer is out at a time. Edits made meanwhile go together in the next, and an edit that changes nothing makes none, unless it's a request. `ask_to_offer` while one is out makes another after it.
- A paused channel stays agreed. It's reported as a change to terms that run neither way, and not as a stop.
- A way that would have to start, resume or switch to a format that its user has dropped is off until a new one is agreed, so a channel can be reported as started with terms that run neither way.
- What an unanswered offer pauses or removes stays off until that round ends, even if it's wanted again. A rollback ends the wait too, since the peer never acts on that offer.
- The peer's pause or removal takes effect when we answer it. If its offer overtook an answer, we keep sending until that answer arrives.
- Pauses and resumptions are all reported as changes, in no set order. So an application that moves one device between two channels should act on the pauses first.
- Removing a channel doesn't take it off the peer's desired list, so it starts again if the remover lists it again.
- Declining an invitation with `remove` sends nothing. Removing a name that neither end lists does nothing.
- Removing a channel withdraws a request that hasn't arrived, and if the peer lists the name by then, wanting it again is only an acceptance. An invitation that has been made stays until the peer is heard to drop the name or end it.
- An overtaken answer is never the latest news, so a name that only it listed isn't heard to be dropped. It's then as if the peer had declined, and asking again takes a `remove` and a `want`.
- A request arrives with the first message holding it that's accepted or rolled back for, which may be an answer. One in an overruled offer arrives with the answer that follows. So a request made before my removal can still invite me after it.
- Ending a name does all that removing does, and makes an ending, even if neither end lists it. That's pending until an offer that holds it is answered, and wanting or removing the name doesn't withdraw it.
- An ending travels and arrives as a request does, so also in an answer, and in an offer that's rolled back for.
- While my ending is pending, my reports keep that channel off, even if I want it again. The agreement itself still changes only by offer and answer.
- An ending that arrives in an offer keeps that name off in my reports until I've answered that offer, even if it spares the name. One that first arrived in an answer doesn't, since the list in that answer is from after it.
- An ending that spares a name still stops its channel in my next report. A channel that starts again after an ending is a new one, so it doesn't keep a format that I've dropped.
- While my ending is pending, and no request for the name has arrived since I made it, the peer counts as not listing the name. So wanting it again is a request, and I don't hear the peer drop it.
- An ending that arrives removes the name as if I had, in all these rules, and wins over any edit or acceptance that crossed it. But it spares a name that I've listed ever since making a request that hadn't arrived when the peer ended it.
- A request in the same message as an ending counts after it, so it invites me afresh.
- An ending leaves a notice just if it takes away a listed channel or an invitation. Notices come in the order in which their endings were made.
- Each ending acts once, however many messages hold it. If two of one name would first arrive together, only the later counts.
- Once both ends are idle, later messages carry nothing of the endings made so far. A message with no `endings` field holds none.
- Holding pauses every channel that I list. Resuming gives each one that has stayed listed the direction and formats that it had then, and leaves any other name alone. Both are edits like `set_direction`, and neither is a `want`.
- Holding while I'm on hold does nothing, and nor does resuming while I'm not. Each end holds by itself, and a new session isn't on hold.
- Resuming never ends an invitation, or changes whether my next `want` of a name is a request.
- `recover` withdraws the new session's requests for the names that its message lists or ends, before that message acts. If it refuses the message, they all stay requests. On a session that has sent or taken in a message, it's just `receive`.
- An end that isn't paired yet doesn't notice a restart. So if only the peer's old start took in an impolite end's first offer, that end overrules the new start's offer, and both wait until it resends. If the old start's answer reaches it first, it pairs with that start, and it's the new start that has to resend.
- A resent message is meant for the start that its sender is paired with now, even if it was for any the first time.
- A start number can be any Int, including a negative one. A restart that reuses its number isn't noticed, and one with a smaller number is refused as `old_session`.
- Names and formats are compared exactly, byte for byte. A channel with no formats is never agreed.
- The end that answers starts its channels first, so what it sends may reach the other end just before the answer does.
