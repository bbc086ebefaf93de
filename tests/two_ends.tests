// Runs two ends through generated edits and restarts, and a network that delays, repeats, reorders
// and loses their messages, and compares what they do with a model that's written from the spec's
// words.
import json
import offers {
  Channel, Channels, Direction, Kind, Message, Notice, Outcome, Refusal, Role, Session, Terms,
}
import random

// There are few of each, so that the two ends often touch the same one.
type Name = audio | video
type Format = old | new | odd

type Action =
  | want(Name, Direction, List<Format>)
  | accept_invitations
  | set_direction(Name, Direction)
  | remove(Name)
  | end(Name)
  | hold
  | resume
  | ask_to_offer
  | send
  | resend
  | report
  | deliver(u8)  // The number picks a message that's on its way to this end.
  | deliver_a_copy(u8)
  | lose(u8)
  | restart
  | restart_empty

// A message, and what only the model knows of it: the requests that stood when it was made, the
// endings that were pending, and how many its sender had ever made.
type Letter { message: Message, requests: Map<Text, Int>, endings: List<Ending>, ending_count: Int }

// An ending, with all the peer's requests that had arrived when it was made. No two have one
// reason.
type Ending { name: Text, number: Int, reason: Text, arrived: Set<(Text, Int)> }

type End {
  session: Session,
  paired_with: Int? = none,
  // The model's own copy of the desired list.
  wishes: Channels = Map(),
  // The lists that the messages held: our offer that's out, the peer's latest, and the two halves
  // of the last round that we completed.
  offered: Channels? = none,
  heard: Channels = Map(),
  our_half: Channels = Map(),
  their_half: Channels = Map(),
  holds_an_offer: Bool = false,
  // For each name that we've requested and still list, which `want` made the latest request.
  requests: Map<Text, Int> = Map(),
  want_count: Int = 0,
  // The names that we've heard the peer drop since we last wanted them.
  drops: Set<Text> = Set(),
  // The peer's requests that have arrived, and those of them that we've hidden.
  arrived: Set<(Text, Int)> = Set(),
  hidden: Set<(Text, Int)> = Set(),
  // The names with a request that's neither hidden nor withdrawn.
  asked_for: Set<Text> = Set(),
  // Our pending endings, in the order that we made them, and how many of those our offer holds.
  endings: List<Ending> = [],
  offered_endings: Int = 0,
  ending_count: Int = 0,
  // The names that we've ended since a request for them last arrived.
  ended: Set<Text> = Set(),
  // The reasons of the peer's endings that have arrived, and the notices that we've yet to take.
  reasons_heard: Set<Text> = Set(),
  notices: List<Notice> = [],
  // The number of the latest ending of each name to arrive, and how many endings the peer had made
  // when it sent its latest list, and its half of the last round.
  latest_endings: Map<Text, Int> = Map(),
  endings_before_heard: Int = 0,
  endings_before_half: Int = 0,
  // The names whose ending arrived in the offer that we hold.
  ended_in_offer: Set<Text> = Set(),
  // The names that the peer has ended and we haven't wanted anew, each with its start and reason.
  barred: Map<Text, (Int, Text)> = Map(),
  // The channels that we've listed ever since the hold began, as they were then.
  held: Channels? = none,
  // Whether a hold has begun, and we haven't resumed since, or made any edit but a removal.
  must_be_silent: Bool = false,
  // Only a removed name may be hidden, and only until both ends are idle without it.
  may_hide: Set<Text> = Set(),
  // What an application that follows the reports would be running.
  devices: Map<Text, Terms> = Map(),
  // The names that we've ended, or whose ending has arrived, since the last report.
  hung_up: Set<Text> = Set(),
  inbox: List<Letter> = [],
  has_lost_a_message: Bool = false,
  overruled_starts: Set<Int> = Set(),
  sent: List<Letter> = [],
  // Each name and format that a start of this end has said it would receive, while it wished to.
  consents: Set<(Int, Text, Text)> = Set(),
}

fn sends(channel: Channel) -> Bool { channel.direction is :both_ways | :send_only }
fn receives(channel: Channel) -> Bool { channel.direction is :both_ways | :receive_only }
fn lists(channel: Channel, format: Text?) -> Bool { channel.formats.any(each => format == each) }

// The agreement that two desired lists should end in, as the first end sees it.
fn expected_agreement(ours: Channels, theirs: Channels) -> Map<Text, Terms> {
  var expected = Map<Text, Terms>()
  for name, mine in ours {
    other = theirs.get(name) else continue
    my_order = mine.formats.filter(format => other.formats.has(format))
    their_order = other.formats.filter(format => mine.formats.has(format))
    if my_order.is_empty() { continue }

    var terms = Terms { sends: none, receives: none }
    if sends(mine) and receives(other) { terms.sends = their_order[0] }
    if receives(mine) and sends(other) { terms.receives = my_order[0] }
    expected[name] = terms
  }

  expected
}

fn expected_mismatches(ours: Channels, theirs: Channels) -> List<Text> {
  agreed = expected_agreement(ours, theirs)
  ours.keys().filter(name => theirs.has(name) and not agreed.has(name)).sorted()
}

fn End.is_ending(self, name: Str) -> Bool { @endings.any(ending => ending.name == name) }

fn End.counts_as_listed(self, name: Str) -> Bool {
  @heard.has(name) and not (@is_ending(name) and @ended.has(name))
}

fn End.is_barred(self, name: Str, peer: End) -> Bool { @barred.get(name)?.0 == peer.session.start }

// What's agreed, less what either end is ending, and what our wishes or our unanswered offer do
// without. A format that we've dropped is only used where it's in use already.
fn End.expected_devices(self) -> Map<Text, Terms> {
  var expected = Map<Text, Terms>()
  for name, agreed in expected_agreement(@our_half, @their_half) {
    if @is_ending(name) or @ended_in_offer.has(name) { continue }
    wish = @wishes.get(name) else continue
    offer = (@offered else @wishes).get(name) else continue
    var terms = copy agreed
    if not (sends(wish) and sends(offer)) { terms.sends = none }
    if not (receives(wish) and receives(offer)) { terms.receives = none }
    now = if @hung_up.has(name) { none } else { @devices.get(name) }
    if terms.sends != now?.sends and not lists(wish, terms.sends) { terms.sends = none }
    if terms.receives != now?.receives and not lists(wish, terms.receives) { terms.receives = none }
    expected[name] = terms
  }

  expected
}

fn End.act(edit self, edit peer: End, action: Action) {
  match action {
    :want(name, direction, formats) =>
      @want(name.name, Channel { direction, formats: formats.map(format => "{format.name}") })
    :accept_invitations => for name, channel in @session.invitations() { @want(name, channel) }
    :set_direction(name, direction) => if edit @wishes.get(name.name) is some(wish) {
      @session.set_direction(name.name, direction)
      wish.direction = direction
      @must_be_silent = false
    }
    :remove(name) => @remove(name.name)
    :end(name) => @end(name.name, edit peer)
    :hold => @hold()
    :resume => @resume()
    :ask_to_offer => {
      @session.ask_to_offer()
      expect @session.has_pending_changes()
    }
    :send => if @session.next_message() is some(message) {
      @note_sent(message)
      carried = json.decode<Message>(json.encode(message))
      peer.inbox.push(@letter(carried))
    }
    :resend => for message in @session.messages_to_resend() {
      expect message.meant_for == @paired_with
      first = @sent.first_where(
        sent => Message { ..sent.message, meant_for: @paired_with } == message
      ) else panic("a resent message was never sent")
      peer.inbox.push(Letter { ..first, message })
    }
    :report => @follow_reports(peer)
    :deliver(pick) => if @position(pick) is some(at) { @receive(@inbox.remove(at), peer) }
    :deliver_a_copy(pick) => if @position(pick) is some(at) { @receive(@inbox[at], peer) }
    :lose(pick) => if @position(pick) is some(at) {
      _ = @inbox.remove(at)
      @has_lost_a_message = true
    }
    :restart => @restart(@wishes, @held)
    :restart_empty => @restart(Map(), none)
  }

  expect @session.desired == @wishes
  expect @session.held == @held and @session.is_on_hold() == (@held is not none)
  expect @session.agreed() == expected_agreement(@our_half, @their_half)
  expect @session.mismatches().sorted() == expected_mismatches(@our_half, @their_half)
  @expect_invitations()
  for name in Name.all {
    expect @session.peer_channel(name.name) == @expected_view(name.name)
  }
}

// The channel that would fit the peer's, as last heard, in every way that it wants to run.
fn End.expected_view(self, name: Str) -> Channel? {
  if not @counts_as_listed(name) { return none }
  theirs = @heard[name]
  Direction.all
    .map(direction => Channel { ..theirs, direction })
    .first_where(ours => sends(ours) == receives(theirs) and receives(ours) == sends(theirs))
}

// Begins again as README.md says to. All that the old start had taken in is lost.
fn End.restart(edit self, take wishes: Channels, take held: Channels?) {
  session = Session.new(@session.role, @session.start + 1)
  self = End { session, inbox: @inbox, has_lost_a_message: true, consents: @consents }
  if held is some(channels) {
    for name, channel in channels { @want(name, channel) }
    @hold()
  }

  for name, channel in wishes { @want(name, channel) }
  @session.ask_to_offer()
}

fn End.want(edit self, name: Text, channel: Channel) {
  is_request = not @counts_as_listed(name) and (not @wishes.has(name) or @drops.has(name))
  is_pending = is_request or @wishes.get(name) != channel or @session.has_pending_changes()
  @session.want(name, channel)
  expect @session.has_pending_changes() == is_pending

  @wishes[name] = channel
  @want_count += 1
  if is_request { @requests[name] = @want_count }
  @must_be_silent = false
  @drops.swap_remove(name)
  @may_hide.swap_remove(name)
  if @barred.get(name) is some((_, reason)) and (is_request or @reasons_heard.has(reason)) {
    @barred.swap_remove(name)
  }
}

fn End.remove(edit self, name: Text) {
  @session.remove(name)
  @note_removal(name)
}

fn End.end(edit self, name: Text, edit peer: End) {
  @ending_count += 1
  reason = "ending {@ending_count}"
  @session.end(name, reason)
  expect @session.has_pending_changes()

  @note_removal(name)
  @endings.push(Ending { name, number: @ending_count, reason, arrived: @arrived })
  @ended.add(name)
  @hung_up.add(name)
  is_on_its_way = peer.requests.get(name) is some(request) and not @arrived.has((name, request))
  if not is_on_its_way { peer.barred[name] = (@session.start, reason) }
}

fn End.hold(edit self) {
  (before, was_pending) = (copy @wishes, @session.has_pending_changes())
  @session.hold()
  if @held is none {
    @held = before
    @must_be_silent = true
    for name, _ in before { @wishes[name].direction = :paused }
  }

  expect @session.has_pending_changes() == (was_pending or @wishes != before)
}

fn End.resume(edit self) {
  (before, was_pending) = (copy @wishes, @session.has_pending_changes())
  @session.resume()
  @must_be_silent = false
  for name, channel in @held.take() else Map() { @wishes[name] = channel }
  expect @session.has_pending_changes() == (was_pending or @wishes != before)
}

fn End.note_removal(edit self, name: Text) {
  was_wished = @wishes.swap_remove(name) is not none
  if was_wished or @heard.has(name) { @may_hide.add(name) }
  @requests.swap_remove(name)
  if edit @held is some(held) { held.swap_remove(name) }
  @asked_for.swap_remove(name)
  for request in @arrived {
    if request.0 == name { @hidden.add(request) }
  }
}

fn End.position(self, pick: u8) -> Int? {
  if @inbox.is_empty() { none } else { Int(pick) % @inbox.size }
}

fn End.letter(self, message: Message) -> Letter {
  Letter { message, requests: @requests, endings: @endings, ending_count: @ending_count }
}

fn End.note_sent(edit self, message: Message) {
  expect message.start == @session.start and message.meant_for == @paired_with
  expect message.requests.all((name, _) => @requests.has(name))
  expect Set.of(message.endings.keys()) == Set.of(@endings.map(ending => ending.name))
  @sent.push(@letter(message))
  match message.kind {
    :offer => {
      @offered = message.channels
      @offered_endings = @endings.size
    }
    :answer => {
      @our_half = message.channels
      @their_half = @heard
      @endings_before_half = @endings_before_heard
      @holds_an_offer = false
      @ended_in_offer = Set()
    }
  }

  for name, channel in message.channels {
    expect @wishes.get(name) == channel
    if not receives(channel) { continue }
    for format in channel.formats { @consents.add((message.start, name, format)) }
  }
}

fn End.expected_refusal(self, message: Message) -> Refusal? {
  peer = @paired_with else message.start
  addressee = message.meant_for else @session.start
  if message.start > peer { return :peer_restarted }
  if message.start < peer or addressee != @session.start { :old_session } else { none }
}

fn End.receive(edit self, letter: Letter, peer: End) {
  before = copy @session
  outcome = @session.receive(letter.message) catch refusal {
    expect @expected_refusal(letter.message) == refusal and @session == before
    if refusal == :peer_restarted { @recover(letter, peer) }
    return
  }

  @note_received(letter, outcome, before)
}

fn End.recover(edit self, letter: Letter, peer: End) {
  message = letter.message
  @restart(@wishes, @held)
  before = copy @session
  outcome = @session.recover(message) catch refusal {
    expect @expected_refusal(message) == refusal and @session == before
    return
  }

  @requests.retain((name, _) => not message.channels.has(name) and not message.endings.has(name))

  // Carrying a channel over isn't wanting it anew, so the new start's hang-ups still count.
  for ending in peer.endings {
    if message.start != peer.session.start or @requests.has(ending.name) { continue }
    @barred[ending.name] = (message.start, ending.reason)
  }

  @note_received(letter, outcome, before)
}

fn End.note_received(edit self, letter: Letter, outcome: Outcome, before: Session) {
  message = letter.message
  expect @expected_refusal(message) is none
  if outcome == :overruled { @overruled_starts.add(message.start) }
  if outcome is :stale | :overruled { return }
  if @paired_with is none {
    @paired_with = message.start

    // An offer that we overruled is lost if we then pair with an earlier start than its sender.
    if @overruled_starts.any(start => start > message.start) { @has_lost_a_message = true }
  }

  if outcome == :rolled_back {
    expect @session.role == :polite and @session.has_pending_changes()
    expect @session.agreed() == before.agreed()
    @offered = none
  }

  @hear_endings(letter.endings, message.kind)
  match message.kind {
    :offer => {
      @hear(letter)
      @holds_an_offer = true
    }
    :answer => {
      @our_half = @offered.take() else panic("an answer to no offer was accepted")
      @their_half = message.channels
      @endings_before_half = letter.ending_count
      if not @holds_an_offer { @hear(letter) }
      @endings.remove_range(0, @offered_endings)
    }
  }
}

fn End.hear_endings(edit self, endings: [Ending], kind: Kind) {
  for at, ending in endings {
    if @reasons_heard.has(ending.reason) { continue }
    @reasons_heard.add(ending.reason)

    name = ending.name
    if endings[at + 1..].any(later => later.name == name) { continue }
    @latest_endings[name] = ending.number
    @hung_up.add(name)
    if kind == :offer { @ended_in_offer.add(name) }
    if @requests.get(name) is some(request) and not ending.arrived.has((name, request)) { continue }
    if @wishes.has(name) { expect @session.has_pending_changes() }
    if @wishes.has(name) or @asked_for.has(name) {
      @notices.push(Notice { name, reason: ending.reason })
    }

    @note_removal(name)
  }
}

fn End.hear(edit self, letter: Letter) {
  for name, _ in @heard {
    if letter.message.channels.has(name) { continue }
    if @counts_as_listed(name) { @drops.add(name) }
    @asked_for.swap_remove(name)
  }

  for name, request in letter.requests {
    if @arrived.has((name, request)) { continue }
    @arrived.add((name, request))
    @asked_for.add(name)
    @ended.swap_remove(name)
  }

  @heard = letter.message.channels
  @endings_before_heard = letter.ending_count
}

fn End.follow_reports(edit self, peer: End) {
  expected = @expected_devices()
  hung_up = replace(edit @hung_up, Set())
  report = @session.take_changes()
  for name, _ in @devices {
    expect report.has(:stop(name)) == (hung_up.has(name) or not expected.has(name))
  }

  before = @devices.filter((name, _) => not hung_up.has(name))
  for change in report {
    match change {
      :start(name, terms) => expect @devices.put(name, terms) is none
      :change(name, terms) => expect @devices.put(name, terms) is some(earlier) and earlier != terms
      :stop(name) => expect @devices.swap_remove(name) is not none
    }
  }

  expect @session.take_notices() == replace(edit @notices, [])
  for name, terms in @devices {
    expect @wishes.has(name) and not peer.is_barred(name, self)
    if @latest_endings.get(name) is some(number) { expect number <= @endings_before_half }
    if @must_be_silent { expect terms == Terms { sends: none, receives: none } }
    if terms.receives is not none { expect receives(@wishes[name]) }
    if terms.sends is some(format) {
      start = @paired_with else panic("an end that isn't paired sends")
      expect sends(@wishes[name]) and peer.consents.has((start, name, format))
    }

    was = before.get(name)
    for (format, earlier) in [(terms.sends, was?.sends), (terms.receives, was?.receives)] {
      if format is some(begun) and format != earlier { expect @wishes[name].formats.has(begun) }
    }
  }

  expect @devices == expected
}

// Sends all that this end has to say, and has the peer take in all that's on its way.
fn End.speak(edit self, edit peer: End) {
  for _ in 0..2 { @act(edit peer, :send) }
  while not peer.inbox.is_empty() { peer.act(edit self, :deliver(0)) }
}

fn End.expect_invitations(self) {
  invited = @session.invitations()
  expect @heard.all((name, _) => invited.has(name) or @wishes.has(name) or @may_hide.has(name))
  expect Set.of(invited.keys()) == @asked_for.difference(Set.of(@wishes.keys()))
  for name, invitation in invited {
    theirs = @heard[name]
    expect sends(invitation) == receives(theirs) and receives(invitation) == sends(theirs)
    expect invitation.formats == theirs.formats
  }
}

fn End.expect_invitations_from(edit self, peer: End) {
  expect @heard == peer.wishes
  expect peer.wishes.all((name, _) => @session.peer_channel(name) is not none)
  expect @wishes.all((name, _) => not @is_barred(name, peer))
  expect @endings.is_empty() and @session.messages_to_resend().all(sent => sent.endings.is_empty())
  @may_hide.retain(name => peer.wishes.has(name))
  @expect_invitations()

  invited = @session.invitations()
  for name, request in peer.requests {
    expect invited.has(name) or @wishes.has(name) or @hidden.has((name, request))
  }
}

fn expect_settled(edit ann: End, edit bob: End) {
  expect ann.session.is_idle() and bob.session.is_idle()
  expect (ann.paired_with else bob.session.start) == bob.session.start
  expect (bob.paired_with else ann.session.start) == ann.session.start
  expect ann.session.agreed() == expected_agreement(ann.wishes, bob.wishes)
  expect bob.session.agreed() == expected_agreement(bob.wishes, ann.wishes)
  ann.expect_invitations_from(bob)
  bob.expect_invitations_from(ann)

  ann.follow_reports(bob)
  bob.follow_reports(ann)
  expect ann.devices == ann.session.agreed() and bob.devices == bob.session.agreed()
}

fn play(steps: [(Role, Action)]) {
  var ann = End { session: Session.new(:polite, 100) }
  var bob = End { session: Session.new(:impolite, 7) }
  for (role, action) in steps {
    if role == :polite { ann.act(edit bob, action) } else { bob.act(edit ann, action) }
    if ann.session.is_idle() and bob.session.is_idle() { expect_settled(edit ann, edit bob) }
  }

  // The edits stop, and the network recovers. Only what was lost needs resending.
  if bob.has_lost_a_message { ann.act(edit bob, :resend) }
  if ann.has_lost_a_message { bob.act(edit ann, :resend) }
  for _ in 0..4 {
    ann.speak(edit bob)
    bob.speak(edit ann)
  }

  expect_settled(edit ann, edit bob)
}

test "two ends settle on what their lists allow" (steps: List<(Role, Action)>) { play(steps) }

test "a new start has to resend an offer that was overruled before its old start's answer arrived" {
  play([
    (:impolite, :end(:audio)),
    (:impolite, :send),
    (:polite, :deliver(0)),
    (:polite, :send),
    (:polite, :restart),
    (:polite, :send),
    (:impolite, :deliver(1)),
    (:impolite, :deliver_a_copy(0)),
  ])
}

// Generated lists are short, so these runs are what reach the later rounds.
test "two ends settle after a long, busy session" (seed: u32) {
  var rng = random.new(seed)
  play(long_run(edit rng, Mix {}))
}

test "two ends never need to resend if nothing is lost" (seed: u32) {
  var rng = random.new(seed)
  play(long_run(edit rng, Mix {}).filter(((_, action)) => action is not :lose(_) | :resend))
}

test "two ends recover from restarts, with the old starts' messages still on their way" (
  seed: u32,
) {
  var rng = random.new(seed)
  play(long_run(edit rng, Mix { restarts: 1, empty_restarts: 1 }))
}

// Endings would take most channels away from the runs above before much else happened to them.
test "two ends settle when they keep ending names and wanting them again" (seed: u32) {
  var rng = random.new(seed)
  restarts = if rng.below(4) == 0 { 1 } else { 0 }
  play(long_run(edit rng, Mix { restarts, endings: 4, wants: 6 }))
}

test "two ends settle when they keep holding and resuming, with edits and endings between" (
  seed: u32,
) {
  var rng = random.new(seed)
  restarts = if rng.below(4) == 0 { 1 } else { 0 }
  play(long_run(edit rng, Mix { restarts, endings: 2, wants: 4, holds: 5, resumptions: 3 }))
}

test "two ends settle when one restarts in the middle of a call, and soon hangs up" (seed: u32) {
  var rng = random.new(seed), steps = List<(Role, Action)>()
  for role in Role.all {
    for name in Name.all { steps.push((role, :want(name, :both_ways, [:new]))) }
  }

  for _ in 0..3 {
    for role in Role.all { steps.extend([(role, :send), (role.other(), :deliver(0))]) }
  }

  restarter = Role.all[rng.below(2)]
  steps.push((restarter, if rng.below(4) == 0 { :restart_empty } else { :restart }))
  play(
    steps + List.filled_by(rng.below(40), _ => match rng.below(4) {
      0 => (restarter, Action.end(Name.all[rng.below(2)]))
      else => (Role.all[rng.below(2)], everyday_action(edit rng))
    })
  )
}

// How many steps in 60 are of each of these kinds, on average. The rest are everyday actions.
type Mix {
  restarts: Size = 0,
  empty_restarts: Size = 0,
  endings: Size = 0,
  wants: Size = 0,
  holds: Size = 0,
  resumptions: Size = 0,
}

fn long_run(edit rng: random.Rng, mix: Mix) -> List<(Role, Action)> {
  List.filled_by(200, _ => {
    role = Role.all[rng.below(2)]
    name = Name.all[rng.below(2)]
    choices = List.filled_by(mix.restarts, _ => Action.restart)
      + List.filled_by(mix.empty_restarts, _ => Action.restart_empty)
      + List.filled_by(mix.endings, _ => Action.end(name))
      + List.filled_by(mix.wants, _ => Action.want(name, :both_ways, [:new]))
      + List.filled_by(mix.holds, _ => Action.hold)
      + List.filled_by(mix.resumptions, _ => Action.resume)
    (role, choices.get(rng.below(60)) else everyday_action(edit rng))
  })
}

fn everyday_action(edit rng: random.Rng) -> Action {
  name = Name.all[rng.below(2)]
  pick = u8(rng.below(256))
  match rng.below(20) {
    0..=1 =>
      :want(name, Direction.all[rng.below(4)], List.filled_by(2, _ => Format.all[rng.below(3)]))
    2 => :remove(name)
    3 => :resend
    4 => :lose(pick)
    5 => :deliver_a_copy(pick)
    6..=7 => :report
    8..=11 => :send
    12 => :accept_invitations
    13 => :set_direction(name, Direction.all[rng.below(4)])
    14 => :ask_to_offer
    else => :deliver(pick)
  }
}
