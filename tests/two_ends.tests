// Runs two ends through generated edits and restarts, and a network that delays, repeats, reorders
// and loses their messages. After every step it compares each with the model in model.tests.
import json
import offers { Channel, Channels, Direction, Message, Outcome, Role, Session, Terms }
import random
import ./model { Letter, Model, Request, expected_agreement, receives, sends }

// There are few of each, so that the two ends often touch the same one.
type Name = audio | video
type Format = old | new | odd

type Action =
  | want(Name, Direction, List<Format>)
  | accept_invitations
  | set_direction(Name, Direction)
  | remove(Name)
  | end(Name)
  | hold
  | resume
  | ask_to_offer
  | send
  | resend
  | report
  | deliver(u8)  // The number picks a message that's on its way to this end.
  | deliver_a_copy(u8)
  | lose(u8)
  | restart
  | restart_empty

type End { session: Session, model: Model, network: Network, audit: Audit }

// What's on its way to one end, and what it has sent.
type Network {
  inbox: List<Letter> = [],
  sent: List<Letter> = [],
  has_lost_a_message: Bool = false,
  overruled_starts: Set<Int> = Set(),
}

// What's kept only to check the rules that must always hold. The model never reads it.
type Audit {
  // Each name and format that a start of this end has said it would receive, while it wished to.
  consents: Set<(Int, Text, Text)> = Set(),
  // Whether a hold has begun, and we haven't resumed since, or made any edit but a removal.
  must_be_silent: Bool = false,
  // The peer's requests that we've hidden.
  hidden_requests: Set<Request> = Set(),
  // Only a removed name may be hidden, and only until both ends are idle without it.
  may_hide: Set<Text> = Set(),
  // The names that the peer has ended and we haven't wanted anew, each with its start and reason.
  not_wanted_anew: Map<Text, (Int, Text)> = Map(),
  // The number of the latest ending of each name to arrive, and how many endings the peer had made
  // when it sent its latest list, and its half of the last round.
  latest_endings_heard: Map<Text, Int> = Map(),
  endings_before_heard: Int = 0,
  endings_before_half: Int = 0,
}

fn End.new(role: Role, start: Int) -> End {
  End {
    session: Session.new(role, start),
    model: Model { start },
    network: Network {},
    audit: Audit {},
  }
}

fn play(steps: [(Role, Action)]) {
  var ann = End.new(:polite, 100), bob = End.new(:impolite, 7)
  for (role, action) in steps {
    if role == :polite { ann.act(edit bob, action) } else { bob.act(edit ann, action) }
    if ann.session.is_idle() and bob.session.is_idle() { expect_settled(edit ann, edit bob) }
  }

  // The edits stop, and the network recovers. Only what was lost needs resending.
  if bob.network.has_lost_a_message { ann.act(edit bob, :resend) }
  if ann.network.has_lost_a_message { bob.act(edit ann, :resend) }
  for _ in 0..4 {
    ann.speak(edit bob)
    bob.speak(edit ann)
  }

  expect_settled(edit ann, edit bob)
}

// Sends all that this end has to say, and has the peer take in all that's on its way.
fn End.speak(edit self, edit peer: End) {
  for _ in 0..2 { @act(edit peer, :send) }
  while not peer.network.inbox.is_empty() { peer.act(edit self, :deliver(0)) }
}

fn End.act(edit self, edit peer: End, action: Action) {
  match action {
    :want(name, direction, formats) =>
      @want(name.name, Channel { direction, formats: formats.map(format => "{format.name}") })
    :accept_invitations => for name, channel in @session.invitations() { @want(name, channel) }
    :set_direction(name, direction) => if edit @model.wishes.get(name.name) is some(wish) {
      @session.set_direction(name.name, direction)
      wish.direction = direction
      @audit.must_be_silent = false
    }
    :remove(name) => @remove(name.name)
    :end(name) => @end(name.name, edit peer)
    :hold => @hold()
    :resume => @resume()
    :ask_to_offer => {
      @session.ask_to_offer()
      expect @session.has_pending_changes()
    }
    :send => @send(edit peer)
    :resend => @resend(edit peer)
    :report => @follow_reports(peer)
    :deliver(pick) => if @network.position(pick) is some(at) {
      @receive(@network.inbox.remove(at), peer)
    }
    :deliver_a_copy(pick) => if @network.position(pick) is some(at) {
      @receive(@network.inbox[at], peer)
    }
    :lose(pick) => if @network.position(pick) is some(at) {
      _ = @network.inbox.remove(at)
      @network.has_lost_a_message = true
    }
    :restart => @restart(@model.wishes, @model.held)
    :restart_empty => @restart(Map(), none)
  }

  expect @session.desired == @model.wishes
  expect @session.held == @model.held and @session.is_on_hold() == (@model.held is not none)
  expect @session.agreed() == @model.agreed()
  expect @session.mismatches().sorted() == @model.mismatches()
  @expect_invitations()
  for name in Name.all {
    expect @session.peer_channel(name.name) == @model.peer_channel(name.name)
  }
}

fn Network.position(self, pick: u8) -> Int? {
  if @inbox.is_empty() { none } else { Int(pick) % @inbox.size }
}

fn End.want(edit self, name: Text, channel: Channel) {
  is_request = @model.would_request(name)
  is_pending = is_request or @model.wishes.get(name) != channel or @session.has_pending_changes()
  @session.want(name, channel)
  @model.want(name, channel)
  expect @session.has_pending_changes() == is_pending

  @audit.must_be_silent = false
  @audit.may_hide.swap_remove(name)
  (_, reason) = @audit.not_wanted_anew.get(name) else return
  if is_request or @model.reasons_heard.has(reason) { @audit.not_wanted_anew.swap_remove(name) }
}

fn End.remove(edit self, name: Text) {
  @audit.note_removal(name, @model)
  @session.remove(name)
  @model.remove(name)
}

fn End.end(edit self, name: Text, edit peer: End) {
  @audit.note_removal(name, @model)
  reason = @model.end(name)
  @session.end(name, reason)
  expect @session.has_pending_changes()

  is_on_its_way = peer.model.requests.get(name) is some(request)
    and not @model.arrived_requests.has((name, request))
  if not is_on_its_way { peer.audit.not_wanted_anew[name] = (@session.start, reason) }
}

// Call this before the model loses the name.
fn Audit.note_removal(edit self, name: Text, model: Model) {
  if model.wishes.has(name) or model.heard.has(name) { @may_hide.add(name) }
  for request in model.arrived_requests {
    if request.0 == name { @hidden_requests.add(request) }
  }
}

fn End.hold(edit self) {
  (before, was_pending) = (copy @model.wishes, @session.has_pending_changes())
  if @model.held is none { @audit.must_be_silent = true }
  @session.hold()
  @model.hold()
  expect @session.has_pending_changes() == (was_pending or @model.wishes != before)
}

fn End.resume(edit self) {
  (before, was_pending) = (copy @model.wishes, @session.has_pending_changes())
  @audit.must_be_silent = false
  @session.resume()
  @model.resume()
  expect @session.has_pending_changes() == (was_pending or @model.wishes != before)
}

// Begins again as README.md says to. All that the old start had taken in is lost.
fn End.restart(edit self, take wishes: Channels, take held: Channels?) {
  self = End {
    ..End.new(@session.role, @session.start + 1),
    network: Network { inbox: @network.inbox, has_lost_a_message: true },
    audit: Audit { consents: @audit.consents },
  }

  if held is some(channels) {
    for name, channel in channels { @want(name, channel) }
    @hold()
  }

  for name, channel in wishes { @want(name, channel) }
  @session.ask_to_offer()
}

fn End.send(edit self, edit peer: End) {
  message = @session.next_message() else return
  expect message.start == @session.start and message.meant_for == @model.paired_with
  expect message.requests.all((name, _) => @model.requests.has(name))
  expect Set.of(message.endings.keys()) == Set.of(@model.pending_endings.map(ending => ending.name))
  for name, channel in message.channels {
    expect @model.wishes.get(name) == channel
    if not receives(channel) { continue }
    for format in channel.formats { @audit.consents.add((message.start, name, format)) }
  }

  if message.kind == :answer { @audit.endings_before_half = @audit.endings_before_heard }
  letter = @model.send(message)
  @network.sent.push(letter)
  peer.network.inbox.push(Letter { ..letter, message: json.decode<Message>(json.encode(message)) })
}

fn End.resend(self, edit peer: End) {
  for message in @session.messages_to_resend() {
    expect message.meant_for == @model.paired_with
    first = @network.sent.first_where(
      sent => Message { ..sent.message, meant_for: @model.paired_with } == message
    ) else panic("a resent message was never sent")
    peer.network.inbox.push(Letter { ..first, message })
  }
}

fn End.receive(edit self, letter: Letter, peer: End) {
  before = copy @session
  outcome = @session.receive(letter.message) catch refusal {
    expect @model.refusal(letter.message) == refusal and @session == before
    if refusal == :peer_restarted { @recover(letter, peer) }
    return
  }

  @follow_outcome(letter, outcome, before)
}

fn End.recover(edit self, letter: Letter, peer: End) {
  message = letter.message
  @restart(@model.wishes, @model.held)
  before = copy @session
  outcome = @session.recover(message) catch refusal {
    expect @model.refusal(message) == refusal and @session == before
    return
  }

  @model.carry_over(message)

  // Carrying a channel over isn't wanting it anew, so the new start's hang-ups still count.
  for ending in peer.model.pending_endings {
    if message.start != peer.session.start or @model.requests.has(ending.name) { continue }
    @audit.not_wanted_anew[ending.name] = (message.start, ending.reason)
  }

  @follow_outcome(letter, outcome, before)
}

fn End.follow_outcome(edit self, letter: Letter, outcome: Outcome, before: Session) {
  message = letter.message
  expect @model.refusal(message) is none
  if outcome == :overruled { @network.overruled_starts.add(message.start) }
  if outcome is :stale | :overruled { return }

  // An offer that we overruled is lost if we then pair with an earlier start than its sender.
  if @model.paired_with is none and @network.overruled_starts.any(start => start > message.start) {
    @network.has_lost_a_message = true
  }

  if outcome == :rolled_back {
    expect @session.role == :polite and @session.has_pending_changes()
    expect @session.agreed() == before.agreed()
  }

  for ending in @model.new_endings(letter) {
    @audit.latest_endings_heard[ending.name] = ending.number
    if @model.is_spared_by(ending) { continue }
    if @model.wishes.has(ending.name) { expect @session.has_pending_changes() }
    @audit.note_removal(ending.name, @model)
  }

  if @model.is_latest_news(message) { @audit.endings_before_heard = letter.ending_count }
  if message.kind == :answer { @audit.endings_before_half = letter.ending_count }
  @model.take_in(letter, outcome)
}

fn End.follow_reports(edit self, peer: End) {
  expected = @model.expected_devices()
  ended = replace(edit @model.ended_since_report, Set())
  report = @session.take_changes()
  for name, _ in @model.devices {
    expect report.has(:stop(name)) == (ended.has(name) or not expected.has(name))
  }

  before = @model.devices.filter((name, _) => not ended.has(name))
  edit devices = @model.devices
  for change in report {
    match change {
      :start(name, terms) => expect devices.put(name, terms) is none
      :change(name, terms) => expect devices.put(name, terms) is some(earlier) and earlier != terms
      :stop(name) => expect devices.swap_remove(name) is not none
    }
  }

  expect @session.take_notices() == replace(edit @model.notices, [])
  for name, terms in @model.devices { @expect_harmless(name, terms, before.get(name), peer) }
  expect @model.devices == expected
}

// The rules that must always hold of a running channel, whatever the model expects.
fn End.expect_harmless(self, name: Text, terms: Terms, before: Terms?, peer: End) {
  expect @model.wishes.has(name) and not peer.has_yet_to_want_anew(name, self)
  wish = @model.wishes[name]
  if @audit.latest_endings_heard.get(name) is some(number) {
    expect number <= @audit.endings_before_half
  }

  if @audit.must_be_silent { expect terms == Terms { sends: none, receives: none } }
  if terms.receives is not none { expect receives(wish) }
  if terms.sends is some(format) {
    start = @model.paired_with else panic("an end that isn't paired sends")
    expect sends(wish) and peer.audit.consents.has((start, name, format))
  }

  for (format, earlier) in [(terms.sends, before?.sends), (terms.receives, before?.receives)] {
    if format is some(begun) and format != earlier { expect wish.formats.has(begun) }
  }
}

// Whether the peer's current start has ended the name, and we haven't wanted it anew.
fn End.has_yet_to_want_anew(self, name: Str, peer: End) -> Bool {
  @audit.not_wanted_anew.get(name)?.0 == peer.session.start
}

fn End.expect_invitations(self) {
  invited = @session.invitations()
  for name, _ in @model.heard {
    expect invited.has(name) or @model.wishes.has(name) or @audit.may_hide.has(name)
  }

  expect Set.of(invited.keys()) == @model.invited()
  for name, invitation in invited {
    theirs = @model.heard[name]
    expect sends(invitation) == receives(theirs) and receives(invitation) == sends(theirs)
    expect invitation.formats == theirs.formats
  }
}

fn expect_settled(edit ann: End, edit bob: End) {
  expect ann.session.is_idle() and bob.session.is_idle()
  ann.expect_settled_with(bob)
  bob.expect_settled_with(ann)
}

fn End.expect_settled_with(edit self, peer: End) {
  expect (@model.paired_with else peer.session.start) == peer.session.start
  expect @session.agreed() == expected_agreement(@model.wishes, peer.model.wishes)
  expect @model.heard == peer.model.wishes
  expect peer.model.wishes.all((name, _) => @session.peer_channel(name) is not none)

  expect @model.wishes.all((name, _) => not @has_yet_to_want_anew(name, peer))
  expect @model.pending_endings.is_empty()
  expect @session.messages_to_resend().all(sent => sent.endings.is_empty())

  @audit.may_hide.retain(name => peer.model.wishes.has(name))
  @expect_invitations()
  invited = @session.invitations()
  for name, request in peer.model.requests {
    expect invited.has(name)
      or @model.wishes.has(name)
      or @audit.hidden_requests.has((name, request))
  }

  @follow_reports(peer)
  expect @model.devices == @session.agreed()
}

test "two ends settle on what their lists allow" (steps: List<(Role, Action)>) { play(steps) }

test "a new start has to resend an offer that was overruled before its old start's answer arrived" {
  play([
    (:impolite, :end(:audio)),
    (:impolite, :send),
    (:polite, :deliver(0)),
    (:polite, :send),
    (:polite, :restart),
    (:polite, :send),
    (:impolite, :deliver(1)),
    (:impolite, :deliver_a_copy(0)),
  ])
}

// Generated lists are short, so these runs are what reach the later rounds.
test "two ends settle after a long, busy session" (seed: u32) {
  var rng = random.new(seed)
  play(long_run(edit rng, Mix {}))
}

test "two ends never need to resend if nothing is lost" (seed: u32) {
  var rng = random.new(seed)
  play(long_run(edit rng, Mix {}).filter(((_, action)) => action is not :lose(_) | :resend))
}

test "two ends recover from restarts, with the old starts' messages still on their way" (
  seed: u32,
) {
  var rng = random.new(seed)
  play(long_run(edit rng, Mix { restarts: 1, empty_restarts: 1 }))
}

// Endings would take most channels away from the runs above before much else happened to them.
test "two ends settle when they keep ending names and wanting them again" (seed: u32) {
  var rng = random.new(seed)
  restarts = if rng.below(4) == 0 { 1 } else { 0 }
  play(long_run(edit rng, Mix { restarts, endings: 4, wants: 6 }))
}

test "two ends settle when they keep holding and resuming, with edits and endings between" (
  seed: u32,
) {
  var rng = random.new(seed)
  restarts = if rng.below(4) == 0 { 1 } else { 0 }
  play(long_run(edit rng, Mix { restarts, endings: 2, wants: 4, holds: 5, resumptions: 3 }))
}

test "two ends settle when one restarts in the middle of a call, and soon hangs up" (seed: u32) {
  var rng = random.new(seed), steps = List<(Role, Action)>()
  for role in Role.all {
    for name in Name.all { steps.push((role, :want(name, :both_ways, [:new]))) }
  }

  for _ in 0..3 {
    for role in Role.all { steps.extend([(role, :send), (role.other(), :deliver(0))]) }
  }

  restarter = Role.all[rng.below(2)]
  steps.push((restarter, if rng.below(4) == 0 { :restart_empty } else { :restart }))
  play(
    steps + List.filled_by(rng.below(40), _ => match rng.below(4) {
      0 => (restarter, Action.end(Name.all[rng.below(2)]))
      else => (Role.all[rng.below(2)], everyday_action(edit rng))
    })
  )
}

// How many steps in 60 are of each of these kinds, on average. The rest are everyday actions.
type Mix {
  restarts: Size = 0,
  empty_restarts: Size = 0,
  endings: Size = 0,
  wants: Size = 0,
  holds: Size = 0,
  resumptions: Size = 0,
}

fn long_run(edit rng: random.Rng, mix: Mix) -> List<(Role, Action)> {
  List.filled_by(200, _ => {
    role = Role.all[rng.below(2)]
    name = Name.all[rng.below(2)]
    choices = List.filled_by(mix.restarts, _ => Action.restart)
      + List.filled_by(mix.empty_restarts, _ => Action.restart_empty)
      + List.filled_by(mix.endings, _ => Action.end(name))
      + List.filled_by(mix.wants, _ => Action.want(name, :both_ways, [:new]))
      + List.filled_by(mix.holds, _ => Action.hold)
      + List.filled_by(mix.resumptions, _ => Action.resume)
    (role, choices.get(rng.below(60)) else everyday_action(edit rng))
  })
}

fn everyday_action(edit rng: random.Rng) -> Action {
  name = Name.all[rng.below(2)]
  pick = u8(rng.below(256))
  match rng.below(20) {
    0..=1 =>
      :want(name, Direction.all[rng.below(4)], List.filled_by(2, _ => Format.all[rng.below(3)]))
    2 => :remove(name)
    3 => :resend
    4 => :lose(pick)
    5 => :deliver_a_copy(pick)
    6..=7 => :report
    8..=11 => :send
    12 => :accept_invitations
    13 => :set_direction(name, Direction.all[rng.below(4)])
    14 => :ask_to_offer
    else => :deliver(pick)
  }
}
