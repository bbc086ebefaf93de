// What an application has to do to get from the channels that it runs to those that it should.
import ./channels { Terms }

// Each case begins with the channel's name. A pause is a `change` to terms that run neither way.
pub type Change = start(Text, Terms) | change(Text, Terms) | stop(Text)

// Lists the stops first and the starts last, so that a device is let go before it's needed again.
// A channel that was `ended` in between is stopped, and then started anew if it's to run.
pub fn between(
  before: Map<Text, Terms>,
  after: Map<Text, Terms>,
  ended: Set<Text>,
) -> List<Change> {
  claim are_the_differences(result, before, after, ended)
  claim are_in_order(result)
  claim repeat_only_to_start_anew(result)

  var stops = List<Change>(), updates = List<Change>(), starts = List<Change>()
  for name, _ in before {
    invariant every done, _ in before {
      _rest.has(done) or (after.has(done) and not ended.has(done)) or stops.has(:stop(done))
    }

    invariant repeat_only_to_start_anew(stops)
    invariant every change in stops { change is :stop(done) and not _rest.has(done) }

    if ended.has(name) or not after.has(name) { stops.push(:stop(name)) }
  }

  for name, terms in after {
    invariant every change in updates { change is :change(done, _) and not _rest.has(done) }
    invariant every change in starts { change is :start(done, _) and not _rest.has(done) }

    if before.get(name) is some(earlier) and not ended.has(name) {
      if earlier != terms { updates.push(:change(name, terms)) }
    } else {
      starts.push(:start(name, terms))
    }
  }

  prove every change in stops { is_called_for(change, before, after, ended) }
  prove every change in updates { is_called_for(change, before, after, ended) }
  prove every change in starts { is_called_for(change, before, after, ended) }
  stops + updates + starts
}

// Whether every change is called for, and no difference or ending is left out.
pub spec fn are_the_differences(
  changes: [Change],
  before: Map<Text, Terms>,
  after: Map<Text, Terms>,
  ended: Set<Text>,
) -> Bool {
  (every change in changes { is_called_for(change, before, after, ended) })
    and (every name, _ in before {
      carries_on(name, before, after, ended) or changes.has(:stop(name))
    })
    and every name, terms in after {
      if carries_on(name, before, after, ended) {
        before.get(name) == terms or changes.has(:change(name, terms))
      } else {
        changes.has(:start(name, terms))
      }
    }
}

spec fn carries_on(
  name: Text,
  before: Map<Text, Terms>,
  after: Map<Text, Terms>,
  ended: Set<Text>,
) -> Bool {
  before.has(name) and after.has(name) and not ended.has(name)
}

// Whether no stop follows a change or a start, and no change follows a start.
pub spec fn are_in_order(changes: [Change]) -> Bool {
  every later in 0..changes.size {
    every earlier in 0..later { rank(changes[earlier]) <= rank(changes[later]) }
  }
}

spec fn rank(change: Change) -> Int {
  match change {
    :stop(_) => 0
    :change(_, _) => 1
    :start(_, _) => 2
  }
}

// Whether a name only comes twice as a stop and then a start.
pub spec fn repeat_only_to_start_anew(changes: [Change]) -> Bool {
  every later in 0..changes.size {
    every earlier in 0..later {
      name_in(changes[earlier]) != name_in(changes[later])
        or (changes[earlier] is :stop(_) and changes[later] is :start(_, _))
    }
  }
}

spec fn name_in(change: Change) -> Text {
  match change {
    :start(name, _) | :change(name, _) | :stop(name) => name
  }
}

spec fn is_called_for(
  change: Change,
  before: Map<Text, Terms>,
  after: Map<Text, Terms>,
  ended: Set<Text>,
) -> Bool {
  is_same_call = carries_on(name_in(change), before, after, ended)
  match change {
    :start(name, terms) => not is_same_call and after.get(name) == terms
    :change(name, terms) => is_same_call and before.get(name) != terms and after.get(name) == terms
    :stop(name) => not is_same_call and before.has(name)
  }
}
