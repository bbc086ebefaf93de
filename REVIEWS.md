# Reviews

## 2027-01-07, at 7c58fa7: no bug found
I used the package from a separate program, with the restart code copied from README.md.
- README.md's examples and the demo print what they say.
- Holds that meet an ending, a decline, a request, music, the peer's hold and a restart, with the roles both ways.
- 200,000 random runs of restarts, holds and mutes at both ends, on a network with steady or uneven delays. With one resend from each end, all settled on mirrored terms, and each `resume` gave the list back as it was.
- Through JSON: the smallest and largest start numbers, and names, formats and reasons that are empty, 20 MB long, alike to the eye, or hold quotes or control characters. `desired` and a held list can be saved as JSON too.
- A peer on the release before endings, which behaves as README.md says.
- 20,000 and 200,000 channels, edited one by one while on hold, with an offer out, with crossing endings and over a restart. Time grows in step with the list, and 200,000 short calls leave nothing behind in later messages.

### For the owner to decide
I saw each of these, and README.md or NOTES.md allows it, but it could hurt a user. Worst first. In each, "voice" runs both ways to begin with.
1. **Resuming can open a microphone for a call that was hung up or declined.** Ann holds and ends "voice". Bob calls again, and she declines with `remove`. She resumes, and "voice" runs both ways. If instead she resumes before he calls, his `want` starts it at once, and she never gets an invitation. This is the second open question in NOTES.md. Should her own `end` stick?
2. **Resuming undoes a mute made during the hold.** Ann holds, turns "voice" to receive-only and resumes, and she's sending. It's the same if Bob hangs up during the hold and makes a new one-way call, which she accepts as receive-only: resuming lists it both ways, as the old call was. The ticket asks for this, but it's also the harm that the ticket opens with.
3. **A restart at either end forgets removals and declines.** Bob removes "voice", Ann restarts, and he's invited to it again. So an application that accepts every invitation turns it back on.
4. **A hang-up just after a restart does nothing at the peer.** Ann restarts and ends "voice" before Bob has heard of that. Her ending arrives, but his new session's `want` is a request that spares the name. He gets no notice and still lists it, and she's invited. She has to end it again.
5. **A new session can send on an old consent.** Ann turns "voice" to send-only, and that's agreed. Bob restarts, and gets a late copy of her very first offer. He answers it, and is told to send opus, which she no longer receives. That lasts until she has heard from him and he from her new session.
6. **A request can be lost in a hold.** Ann wants "video", holds, removes it and resumes. Both become idle with "video" on her list, and Bob is never invited, until she wants it again.
7. **A dropped format keeps running until the peer answers.** Ann changes "voice" to g729 alone, Bob is silent, and she goes on sending and receiving opus.
