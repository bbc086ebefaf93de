# Reviews

## 2027-01-07, at 7c58fa7: no bug found
I used the package from a separate program, with the restart code copied from README.md.
- README.md's examples and the demo print what they say.
- Holds that meet an ending, a decline, a request, music, the peer's hold and a restart, with the roles both ways.
- 200,000 random runs of restarts, holds and mutes at both ends, on a network with steady or uneven delays. With one resend from each end, all settled on mirrored terms, and each `resume` gave the list back as it was.
- Through JSON: the smallest and largest start numbers, and names, formats and reasons that are empty, 20 MB long, alike to the eye, or hold quotes or control characters. `desired` and a held list can be saved as JSON too.
- A peer on the release before endings, which behaves as README.md says.
- 20,000 and 200,000 channels, edited one by one while on hold, with an offer out, with crossing endings and over a restart. Time grows in step with the list, and 200,000 short calls leave nothing behind in later messages.

### For the owner to decide
I saw each of these, and README.md or NOTES.md allows it, but it could hurt a user. Worst first. In each, "voice" runs both ways to begin with.
1. **Resuming can open a microphone for a call that was hung up or declined.** Ann holds and ends "voice". Bob calls again, and she declines with `remove`. She resumes, and "voice" runs both ways. If instead she resumes before he calls, his `want` starts it at once, and she never gets an invitation. This is the second open question in NOTES.md. Should her own `end` stick?
2. **Resuming undoes a mute made during the hold.** Ann holds, turns "voice" to receive-only and resumes, and she's sending. It's the same if Bob hangs up during the hold and makes a new one-way call, which she accepts as receive-only: resuming lists it both ways, as the old call was. The ticket asks for this, but it's also the harm that the ticket opens with.
3. **A restart at either end forgets removals and declines.** Bob removes "voice", Ann restarts, and he's invited to it again. So an application that accepts every invitation turns it back on.
4. **A hang-up just after a restart does nothing at the peer.** Ann restarts and ends "voice" before Bob has heard of that. Her ending arrives, but his new session's `want` is a request that spares the name. He gets no notice and still lists it, and she's invited. She has to end it again.
5. **A new session can send on an old consent.** Ann turns "voice" to send-only, and that's agreed. Bob restarts, and gets a late copy of her very first offer. He answers it, and is told to send opus, which she no longer receives. That lasts until she has heard from him and he from her new session.
6. **A request can be lost in a hold.** Ann wants "video", holds, removes it and resumes. Both become idle with "video" on her list, and Bob is never invited, until she wants it again.
7. **A dropped format keeps running until the peer answers.** Ann changes "voice" to g729 alone, Bob is silent, and she goes on sending and receiving opus.

## 2027-01-07, at bd58374: no bug found
I looked where the review above didn't, again from separate programs with README.md's restart code.
- Resending on a timer: 48,000 runs with one to four restarts, on networks that lose up to half the messages or delay them by up to 150 resend periods. With both ends resending even when idle, every run settled. Resending only while not idle often stalls after a loss, as README.md warns.
- Every order of delivery for one channel, with two restarts, or with one restart and two edits, endings or holds: about a million states. I also tried the first 3 million with a restart, a resend and a repeat. From each, the ends settled on mirrored terms after at most one resend each, even if all that was in flight was lost. No hold was lost.
- A hang-up that overtakes an answer, calling back at once, accepting during the caller's hold, a stray offer from another call, and a start number that's reused or goes back.
- JSON that another program might write: nulls, unknown and repeated fields, `1.0`, exponents, numbers out of range and surrogate escapes. An unknown field is ignored, so a message with a misspelled `endings` or `meant_for` is read as having none.
- 50,000 and 500,000 channels with long, similar names, through JSON, and edited while the peer's offer awaits its answer. Time grows about in step with the list. Once 500,000 have shrunk to one, a round still takes about 1.5 ms.
- `stet add` and `stet release` both pass.

### For the owner to decide
I saw each of these, and README.md or NOTES.md allows it, but it could hurt a user. Worst first, and numbered on from those above. "voice" runs both ways to begin with, except in 10.

8. **Calling back can start a call that the peer hung up and hasn't accepted.** Bob offers "chat", and Ann's answer is lost or late. She ends "voice", and that offer reaches him, so he's told to stop it and gets the notice. He wants "voice" again, and is at once told to start it both ways, though his request hasn't even been sent. He sends on her old consent until the missing answer arrives, and is then told to stop. Should an ending that has arrived keep the channel off, as a pending one does?
9. **A call that's accepted during the caller's hold stays silent.** Ann wants "video" both ways and holds. Bob accepts the paused invitation as it stands, as README.md's example does. She resumes, and "video" still runs neither way, since his own list has it paused. He gets no report or invitation, and no call shows him what she now wants.
10. **A restart can stall though both ends resend and nothing is lost.** Bob is impolite, and makes his first offer. Ann answers it, restarts, offers and resends, and he overrules both copies. Her old answer then arrives, and he's idle, so when he resends there's nothing to send. He runs "voice" with her old start, and she waits until she resends again. NOTES.md has this case, but README.md's "have both ends resend when they reconnect" isn't enough for it.
11. **A restart can turn a hang-up and a new call into no hang-up.** Ann ends "voice" and wants it again, and Bob restarts before that arrives. Both are told to start it, with no notice or invitation for Bob. README.md's warning only covers being invited to the name.
12. **A notice can name a channel that's still running.** Ann ends "voice" and wants it again. Bob accepts the invitation before he takes his changes, which is the demo's order. He gets the notice, but no stop or start. So an application that closes a call on its notice is never told to open the new one.
13. **A start number that goes back stalls the call without a word.** Bob restarts as 6 after 7, as when his clock is set back. README.md's `hear` drops all of his messages as `old_session`, and all of hers too, however often they resend. Ann goes on running "voice".
14. **One restart can cause many.** With resends far more frequent than the delays, late copies of a first offer keep pairing new sessions with old starts. The worst that I saw was 29 new sessions from one restart, and each stops whatever is running. With steady delays it was 3.

Also, README.md says that demo/main.stet acts on `take_notices`, but the demo never calls it.
