# Notes

## Open questions about the spec
- **Does a channel that one side adds exist before the other side wants it?** Taken as no. Each end has its own desired list, and a channel is agreed when both list its name and share a format. The other end is invited, and accepts by listing it too. So nothing starts without consent, and neither end ever edits the other's list.
- **What may the transport do?** The spec doesn't say. Messages may be late, repeated, reordered or lost, but they aren't altered, and neither end restarts in the middle of a session.

## Rules that must always hold
1. When both sides are idle with nothing in flight, their agreed channels mirror each other exactly.
2. A channel sends only if the other side agreed to receive it, and only in a format that both accept.
3. A rolled-back offer leaves the previous agreement intact, and its changes still pending.
4. Nobody's change is lost: once both are idle, the agreement is just what the two desired lists allow, however the offers crossed.
5. Once the edits stop and the messages get through, both sides become idle.
6. If I do what the reports say, I run the agreed channels, and never one that I've paused or removed.
