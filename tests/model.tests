// A slow, plain model of one end, written from the spec's words. It never looks at a Session or
// calls the package's code, so that a slip there can't change it too. two_ends.tests compares them.
import offers { Channel, Channels, Direction, Kind, Message, Notice, Outcome, Refusal, Terms }

// A request goes by its name, and by which of its end's calls of `want` made it.
pub type Request = (Text, Int)

// An ending, with all the peer's requests that had arrived when it was made. No two have one
// reason.
pub data Ending { name: Text, number: Int, reason: Text, arrived_requests: Set<Request> }

// A message, and what only the model knows of it: the requests that stood when it was made, the
// endings that were pending, and how many its sender had ever made.
pub data Letter {
  message: Message,
  requests: Map<Text, Int>,
  endings: List<Ending>,
  ending_count: Int,
}

pub data Model {
  start: Int,
  paired_with: Int? = none,

  // --- Our list ---
  wishes: Channels = Map(),
  // The channels that we've listed ever since the hold began, as they were then.
  held: Channels? = none,

  // --- Rounds ---
  // The lists that the messages held: our offer that's out, the peer's latest, and the two halves
  // of the last round that we completed.
  offered: Channels? = none,
  heard: Channels = Map(),
  our_half: Channels = Map(),
  their_half: Channels = Map(),
  holds_an_offer: Bool = false,

  // --- Requests ---
  // For each name that we've requested and still list, which `want` made the latest request.
  requests: Map<Text, Int> = Map(),
  want_count: Int = 0,
  // The names that we've heard the peer drop since we last wanted them.
  drops: Set<Text> = Set(),
  arrived_requests: Set<Request> = Set(),
  // The names with a request that's neither hidden nor withdrawn.
  asked_for: Set<Text> = Set(),

  // --- Our endings ---
  // Those that are pending, in the order that we made them, and how many of them our offer holds.
  pending_endings: List<Ending> = [],
  endings_in_our_offer: Int = 0,
  ending_count: Int = 0,
  // The names that we've ended since a request for them last arrived.
  ended_since_request: Set<Text> = Set(),

  // --- The peer's endings ---
  // The reasons of those that have arrived, and the notices that we've yet to take.
  reasons_heard: Set<Text> = Set(),
  notices: List<Notice> = [],
  // The names whose ending arrived in the offer that we hold.
  ended_in_their_offer: Set<Text> = Set(),

  // --- Reports ---
  // What an application that follows the reports would be running.
  devices: Map<Text, Terms> = Map(),
  // The names that we've ended, or whose ending has arrived, since the last report.
  ended_since_report: Set<Text> = Set(),
}

pub fn sends(channel: Channel) -> Bool { channel.direction is :both_ways | :send_only }
pub fn receives(channel: Channel) -> Bool { channel.direction is :both_ways | :receive_only }
fn lists(channel: Channel, format: Text?) -> Bool { channel.formats.any(each => format == each) }

// The agreement that two desired lists should end in, as the first end sees it.
pub fn expected_agreement(ours: Channels, theirs: Channels) -> Map<Text, Terms> {
  var expected = Map<Text, Terms>()
  for name, mine in ours {
    other = theirs.get(name) else continue
    my_order = mine.formats.filter(format => other.formats.has(format))
    their_order = other.formats.filter(format => mine.formats.has(format))
    if my_order.is_empty() { continue }

    var terms = Terms { sends: none, receives: none }
    if sends(mine) and receives(other) { terms.sends = their_order[0] }
    if receives(mine) and sends(other) { terms.receives = my_order[0] }
    expected[name] = terms
  }

  expected
}

pub fn Model.agreed(self) -> Map<Text, Terms> { expected_agreement(@our_half, @their_half) }

pub fn Model.mismatches(self) -> List<Text> {
  agreed = @agreed()
  @our_half.keys().filter(name => @their_half.has(name) and not agreed.has(name)).sorted()
}

pub fn Model.invited(self) -> Set<Text> { @asked_for.difference(Set.of(@wishes.keys())) }

// The channel that would fit the peer's, as last heard, in every way that it wants to run.
pub fn Model.peer_channel(self, name: Str) -> Channel? {
  if not @counts_as_listed(name) { return none }
  theirs = @heard[name]
  Direction.all
    .map(direction => Channel { ..theirs, direction })
    .first_where(ours => sends(ours) == receives(theirs) and receives(ours) == sends(theirs))
}

// What's agreed, less what either end is ending, and what our wishes or our unanswered offer do
// without. A format that we've dropped is only used where it's in use already.
pub fn Model.expected_devices(self) -> Map<Text, Terms> {
  var expected = Map<Text, Terms>()
  for name, agreed in @agreed() {
    if @is_ending(name) or @ended_in_their_offer.has(name) { continue }
    wish = @wishes.get(name) else continue
    offer = (@offered else @wishes).get(name) else continue
    var terms = copy agreed
    if not (sends(wish) and sends(offer)) { terms.sends = none }
    if not (receives(wish) and receives(offer)) { terms.receives = none }
    now = if @ended_since_report.has(name) { none } else { @devices.get(name) }
    if terms.sends != now?.sends and not lists(wish, terms.sends) { terms.sends = none }
    if terms.receives != now?.receives and not lists(wish, terms.receives) { terms.receives = none }
    expected[name] = terms
  }

  expected
}

fn Model.is_ending(self, name: Str) -> Bool { @pending_endings.any(ending => ending.name == name) }

fn Model.counts_as_listed(self, name: Str) -> Bool {
  @heard.has(name) and not (@is_ending(name) and @ended_since_request.has(name))
}

pub fn Model.would_request(self, name: Str) -> Bool {
  not @counts_as_listed(name) and (not @wishes.has(name) or @drops.has(name))
}

pub fn Model.want(edit self, name: Text, channel: Channel) {
  @want_count += 1
  if @would_request(name) { @requests[name] = @want_count }
  @wishes[name] = channel
  @drops.swap_remove(name)
}

pub fn Model.remove(edit self, name: Text) {
  @wishes.swap_remove(name)
  @requests.swap_remove(name)
  if edit @held is some(held) { held.swap_remove(name) }
  @asked_for.swap_remove(name)
}

// Returns the reason that it gave the ending.
pub fn Model.end(edit self, name: Text) -> Text {
  @remove(name)
  @ending_count += 1
  reason = "ending {@ending_count}"
  @pending_endings.push(Ending {
    name,
    number: @ending_count,
    reason,
    arrived_requests: @arrived_requests,
  })

  @ended_since_request.add(name)
  @ended_since_report.add(name)
  reason
}

pub fn Model.hold(edit self) {
  if @held is not none { return }
  @held = @wishes
  for name in @wishes.keys() { @wishes[name].direction = :paused }
}

pub fn Model.resume(edit self) {
  for name, channel in @held.take() else Map() { @wishes[name] = channel }
}

pub fn Model.send(edit self, message: Message) -> Letter {
  match message.kind {
    :offer => {
      @offered = message.channels
      @endings_in_our_offer = @pending_endings.size
    }
    :answer => {
      @our_half = message.channels
      @their_half = @heard
      @holds_an_offer = false
      @ended_in_their_offer = Set()
    }
  }

  Letter { message, requests: @requests, endings: @pending_endings, ending_count: @ending_count }
}

pub fn Model.refusal(self, message: Message) -> Refusal? {
  peer = @paired_with else message.start
  addressee = message.meant_for else @start
  if message.start > peer { return :peer_restarted }
  if message.start < peer or addressee != @start { :old_session } else { none }
}

// What `recover` does before the message is taken in.
pub fn Model.carry_over(edit self, message: Message) {
  @requests.retain((name, _) => not message.channels.has(name) and not message.endings.has(name))
}

// The endings that arrive with a letter. Of two that end one name, only the later counts.
pub fn Model.new_endings(self, letter: Letter) -> List<Ending> {
  var arriving = List<Ending>()
  for at, ending in letter.endings {
    is_replaced = letter.endings[at + 1..].any(later => later.name == ending.name)
    if not (is_replaced or @reasons_heard.has(ending.reason)) { arriving.push(ending) }
  }

  arriving
}

pub fn Model.is_spared_by(self, ending: Ending) -> Bool {
  @requests.get(ending.name) is some(request)
    and not ending.arrived_requests.has((ending.name, request))
}

// Whether a message has the latest news of the peer's list. An overtaken answer doesn't.
pub fn Model.is_latest_news(self, message: Message) -> Bool {
  message.kind == :offer or not @holds_an_offer
}

// Takes in a letter that was accepted or rolled back for.
pub fn Model.take_in(edit self, letter: Letter, outcome: Outcome) {
  message = letter.message
  if @paired_with is none { @paired_with = message.start }
  if outcome == :rolled_back { @offered = none }

  for ending in @new_endings(letter) { @hear_ending(ending, message.kind) }
  for ending in letter.endings { @reasons_heard.add(ending.reason) }
  if @is_latest_news(message) { @hear_list(letter) }
  match message.kind {
    :offer => @holds_an_offer = true
    :answer => {
      @our_half = @offered.take() else panic("an answer to no offer was accepted")
      @their_half = message.channels
      @pending_endings.remove_range(0, @endings_in_our_offer)
    }
  }
}

fn Model.hear_ending(edit self, ending: Ending, kind: Kind) {
  name = ending.name
  @ended_since_report.add(name)
  if kind == :offer { @ended_in_their_offer.add(name) }
  if @is_spared_by(ending) { return }
  if @wishes.has(name) or @asked_for.has(name) {
    @notices.push(Notice { name, reason: ending.reason })
  }

  @remove(name)
}

fn Model.hear_list(edit self, letter: Letter) {
  for name, _ in @heard {
    if letter.message.channels.has(name) { continue }
    if @counts_as_listed(name) { @drops.add(name) }
    @asked_for.swap_remove(name)
  }

  for name, request in letter.requests {
    if @arrived_requests.has((name, request)) { continue }
    @arrived_requests.add((name, request))
    @asked_for.add(name)
    @ended_since_request.swap_remove(name)
  }

  @heard = letter.message.channels
}
