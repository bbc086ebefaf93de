// A hold silences our end, and resuming puts back just what stayed listed.
part of proved

// From when a hold begins, our reports send and receive nothing until we resume, want a channel or
// set its direction. That holds after any `later` steps, and so after each.
pub fn is_silent_on_hold(
  our_role: Role,
  starts: Starts,
  earlier: [(Role, Action)],
  later: [(Role, Action)],
) -> Bool {
  claim succeeds and result

  Call { polite, impolite, sent: so_far } = play(starts, earlier)
  var (us, them) = if our_role == :polite { (polite, impolite) } else { (impolite, polite) }
  var sent = copy so_far
  if us.is_on_hold() { return true }

  us.hold()
  for (role, action) in later {
    invariant in_step(us, them, sent)
    invariant us.is_on_hold() and every _, channel in us.desired { channel.direction == :paused }

    if role != our_role {
      act(edit them, us, edit sent, action)
    } else if action is not :resume | :want(_, _) | :set_direction(_, _) {
      act(edit us, them, edit sent, action)
    }
  }

  _ = us.take_changes()
  us.running.all((_, terms) => terms.sends is none and terms.receives is none)
}

// Whatever either end does `during` a hold, a channel that we list all through it is just as it was
// once we resume, so a muted microphone never comes back live. Any other name is left alone.
pub fn comes_back_as_it_was(
  name: Text,
  our_role: Role,
  starts: Starts,
  earlier: [(Role, Action)],
  during: [(Role, Action)],
) -> Bool {
  claim succeeds and result

  Call { polite, impolite, sent: so_far } = play(starts, earlier)
  var (us, them) = if our_role == :polite { (polite, impolite) } else { (impolite, polite) }
  var sent = copy so_far, has_stayed = us.desired.has(name)
  if us.is_on_hold() { return true }

  before = copy us.desired
  us.hold()
  for (role, action) in during {
    invariant in_step(us, them, sent)
    invariant us.is_on_hold() and if has_stayed { before.has(name) }
    invariant us.held?.get(name) == if has_stayed { before.get(name) } else { none }

    if role != our_role {
      act(edit them, us, edit sent, action)
    } else if action is not :resume {
      act(edit us, them, edit sent, action)
      if not us.desired.has(name) { has_stayed = false }
    }
  }

  meanwhile = copy us.desired
  us.resume()
  us.desired.get(name) == if has_stayed { before.get(name) } else { meanwhile.get(name) }
}
