// How a new session takes in the message that told the last one of the peer's restart.
part of offers

// Takes in the message that told our last session of the peer's restart. Call it in place of
// `receive`, once this new session lists its channels again and before it sends anything. Any
// later, it does just what `receive` does.
//
// A channel that the message lists or ends is then no request, since the peer knows of it already.
// As a request it would be spared by the peer's hang-up, and would ring the peer back.
pub fn Session.recover(edit self, message: Message) -> ignorable Outcome fails Refusal {
  claim never panics except [Session.next_round]
  claim if fails { identical(self, old self) }
  claim if succeeds and (old self).is_unused() {
    result == :accepted and every name: Text {
      is_known = message.channels.has(name) or message.endings.has(name)
      @requests.get(name) == if is_known { none } else { (old @requests).get(name) }
    }
  }

  // So no ending in it spares a name, and each that takes one away leaves a notice.
  claim if succeeds and (old self).is_unused() {
    every name, _ in old @desired {
      if (old self).spec_is_new_ending(name, message.endings) {
        not @desired.has(name) and @notices.any(notice => notice.name == name)
      } else {
        @desired.get(name) == (old @desired).get(name)
      }
    }
  }

  // We work on a copy, so that a message that's refused leaves every request standing.
  var next = copy self
  next.withdraw_requests_for(message)
  outcome = next.receive(message)
  self = next
  outcome
}

// Withdraws our requests for the names that a message lists or ends, unless it's too late.
internal fn Session.withdraw_requests_for(edit self, message: Message) {
  claim identical(self, Session { ..old self, requests: @requests })
  claim if not (old self).is_unused() { identical(self, old self) }
  claim every name: Text {
    is_known = @is_unused() and (message.channels.has(name) or message.endings.has(name))
    @requests.get(name) == if is_known { none } else { (old @requests).get(name) }
  }

  if not @is_unused() { return }
  @requests.retain((name, _) => not (message.channels.has(name) or message.endings.has(name)))
}

// Whether this session has yet to send a message or take one in.
internal fn Session.is_unused(self) -> Bool {
  @agreement.round == 0 and @our_offer is none and @their_offer is none
}
