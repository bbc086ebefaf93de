// What an application has to do to get from the channels that it runs to those that it should.
import ./channels { Terms }

// Each case begins with the channel's name. A pause is a `change` to terms that run neither way.
pub type Change = start(Text, Terms) | change(Text, Terms) | stop(Text)

// Lists the stops first and the starts last, so that a device is let go before it's needed again.
pub fn between(before: Map<Text, Terms>, after: Map<Text, Terms>) -> List<Change> {
  claim are_the_differences(result, before, after)
  claim are_in_order(result)
  claim name_each_once(result)

  var stops = List<Change>(), updates = List<Change>(), starts = List<Change>()
  for name, _ in before {
    invariant every done, _ in before {
      _rest.has(done) or after.has(done) or stops.has(:stop(done))
    }

    invariant name_each_once(stops)
    invariant every change in stops { change is :stop(done) and not _rest.has(done) }

    if not after.has(name) { stops.push(:stop(name)) }
  }

  for name, terms in after {
    invariant every change in updates { change is :change(done, _) and not _rest.has(done) }
    invariant every change in starts { change is :start(done, _) and not _rest.has(done) }

    match before.get(name) {
      none => starts.push(:start(name, terms))
      some(earlier) => if earlier != terms { updates.push(:change(name, terms)) }
    }
  }

  prove every change in stops { is_called_for(change, before, after) }
  prove every change in updates { is_called_for(change, before, after) }
  prove every change in starts { is_called_for(change, before, after) }
  stops + updates + starts
}

// Whether every change is called for, and no difference is left out.
pub spec fn are_the_differences(
  changes: [Change],
  before: Map<Text, Terms>,
  after: Map<Text, Terms>,
) -> Bool {
  (every change in changes { is_called_for(change, before, after) })
    and (every name, _ in before { after.has(name) or changes.has(:stop(name)) })
    and (every name, terms in after { before.has(name) or changes.has(:start(name, terms)) })
    and every name, terms in after {
      not before.has(name) or before.get(name) == terms or changes.has(:change(name, terms))
    }
}

// Whether no stop follows a change or a start, and no change follows a start.
pub spec fn are_in_order(changes: [Change]) -> Bool {
  every later in 0..changes.size {
    every earlier in 0..later { rank(changes[earlier]) <= rank(changes[later]) }
  }
}

spec fn rank(change: Change) -> Int {
  match change {
    :stop(_) => 0
    :change(_, _) => 1
    :start(_, _) => 2
  }
}

pub spec fn name_each_once(changes: [Change]) -> Bool {
  every later in 0..changes.size {
    every earlier in 0..later { name_in(changes[earlier]) != name_in(changes[later]) }
  }
}

spec fn name_in(change: Change) -> Text {
  match change {
    :start(name, _) | :change(name, _) | :stop(name) => name
  }
}

spec fn is_called_for(change: Change, before: Map<Text, Terms>, after: Map<Text, Terms>) -> Bool {
  match change {
    :start(name, terms) => not before.has(name) and after.get(name) == terms
    :change(name, terms) =>
      before.has(name) and before.get(name) != terms and after.get(name) == terms
    :stop(name) => before.has(name) and not after.has(name)
  }
}
