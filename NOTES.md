# Notes

## Open questions about the spec
None.

## Rules that must always hold
1. When both ends are idle with nothing in flight, their agreed channels mirror each other exactly, and are just what the two desired lists allow. So nobody's change is lost, however the offers crossed.
2. A channel sends only if the other end agreed to receive it, and only in a format that both listed in the latest round. Nothing begins to send or receive in a format that its own user has since dropped.
3. A rolled-back offer leaves the previous agreement intact, and its changes still pending.
4. Once the edits stop and the messages get through, both ends become idle.
5. If I do what the reports say, I run the agreed channels, and never one that I've paused or removed. A channel that neither end edits keeps running, whatever else is being negotiated.
6. Accepting an invitation turns on only what the peer asked for, and accepting every invitation never undoes my removal, unless a request arrives after it.
7. Once both ends are idle, I'm invited to every channel that the peer has requested and still lists, unless I list it, or removed or declined it after that request arrived.
8. Once I end a channel, my reports never run it again until the peer has wanted it anew: after my ending arrived, or by a request that hadn't arrived when I ended it. Nor does the peer list it until then, once both ends are idle.
9. Once the peer's ending arrives, my reports never run that channel on a consent from before it. Whichever end ends a channel, it's reported stopped before it runs again.
10. The peer changes my list only by an ending, and I get exactly one notice each time that it does.
11. From when a hold begins until I next edit or resume, my reports send and receive nothing.
12. Holding and resuming never add a name to my list or make a request, so they never bring back an invitation that the peer has hidden.
13. Once I'm paired, no message from or for another start changes my session, and every rule above holds between two starts that are paired with each other.

## Other rules
- One offer is out at a time. Edits made meanwhile go together in the next, as does a call of `ask_to_offer`. An edit that leaves the list as it was makes no offer, unless it's a request or an ending. So declining with `remove` sends nothing.
- Edits can take effect through an answer, even the one that follows a rollback. They're still offered, and count as pending until that offer is answered.
- What's resent is my unanswered offer, and my answer if it ended the latest round. Each is meant for the start that I'm paired with now, even if it was for any the first time.
- An offer that overtakes an answer waits for it, so a pause or a removal in that offer doesn't take effect until then. The overtaken answer is never the latest news: a name that only it listed isn't heard to be dropped, and it's as if the peer had declined.
- A rollback ends the wait for what my offer paused or removed, since the peer never acts on that offer.
- A way that would have to start, resume or switch to a format that I've dropped is off until a new one is agreed, so a channel can be reported as started with terms that run neither way. That includes a channel that starts again after an ending.
- Pauses and resumptions are reported in no set order. So an application that moves one device between two channels should act on the pauses first.
- The end that answers starts its channels first, so what it sends may reach the other end just before the answer does.
- Removing a channel withdraws a request that hasn't arrived. If the peer lists the name by then, wanting it again is only an acceptance.
- I don't hear the peer drop a name while my pending ending makes it count as not listed.
- A request in the same message as an ending counts after it, so it invites me afresh.
- An offer that only repeats an ending which arrived in an answer doesn't keep the name off, since the list in that answer is from after the ending.
- An end that isn't paired yet doesn't notice a restart. So if only the peer's old start took in an impolite end's first offer, that end overrules the new start's offer, and both wait until it resends. If the old start's answer reaches it first, it's the new start that has to resend.
- A start number can be any Int, including a negative one.
- Names and formats are compared exactly, byte for byte. A channel with no formats is never agreed.
