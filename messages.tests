import ./channels { Channel, Direction }

const on_the_wire = `{"kind":"offer","from":"polite","start":100,"meant_for":7,"round":1,"channels":{"audio":{"direction":"both_ways","formats":["opus"]}},"requests":{"audio":3}}`

test "a message has a fixed form in JSON" {
  message = json.decode<Message>(on_the_wire)
  expect message.kind == :offer and message.channels["audio"].formats == ["opus"]
  expect message.requests == Map.of_pairs([("audio", 3)])
  expect json.encode(message) == on_the_wire
}

test "a message that's for any start leaves that out, and a start number keeps every digit" {
  message = Message { ..json.decode<Message>(on_the_wire), start: Int.max_value(), meant_for: none }
  text = on_the_wire.replace(`100,"meant_for":7`, "9223372036854775807")
  expect json.encode(message) == text and json.decode<Message>(text) == message
}

const with_endings = `{"kind":"answer","from":"polite","start":100,"round":2,"channels":{},"requests":{},"endings":{"video":{"number":2,"reason":"busy","request_heard":3},"chat":{"number":1,"reason":""}}}`

test "endings have a fixed form in JSON" {
  message = json.decode<Message>(with_endings)
  expect message.endings["video"] == Ending { number: 2, reason: "busy", request_heard: 3 }
  expect message.endings["chat"] == Ending { number: 1, reason: "", request_heard: none }
  expect json.encode(message) == with_endings
}

test "a message from before there were endings holds none" {
  expect json.decode<Message>(on_the_wire).endings.is_empty()
}

test "a damaged ending isn't read" {
  (good, bad) = each(
    (`"number":2`, `"number":0`),
    (`"number":2,`, ""),
    (`"reason":"busy",`, ""),
    (`"request_heard":3`, `"request_heard":0`),
    (`"chat"`, `"video"`),
  )

  expect json.try_decode<Message>(with_endings.replace(good, bad)) is none
}

test "any message reads back as it was written" (message: Message) {
  expect json.decode<Message>(json.encode(message)) == message
}

test "a damaged message isn't read" {
  (good, bad) = each(
    (`"round":1`, `"round":0`),
    (`both_ways`, `sideways`),
    (`"channels"`, `"chanels"`),
    (`{"audio":{`, `{"audio":{"direction":"paused","formats":[]},"audio":{`),
    (`"start":100,`, ""),
    (`"start":100`, `"start":1.5`),
    (`"requests"`, `"request"`),
    (`"audio":3`, `"audio":0`),
  )

  expect json.try_decode<Message>(on_the_wire.replace(good, bad)) is none
}

// The two ends may run different releases, so renaming a case mustn't change what's sent.
test "each kind, role and direction has a fixed word in JSON" {
  (kind, kind_word) = each((Kind.offer, "offer"), (Kind.answer, "answer"))
  (from, role_word) = each((Role.polite, "polite"), (Role.impolite, "impolite"))
  (direction, direction_word) = each(
    (Direction.both_ways, "both_ways"),
    (Direction.send_only, "send_only"),
    (Direction.receive_only, "receive_only"),
    (Direction.paused, "paused"),
  )

  channels: Channels = Map.of_pairs([("audio", Channel { direction, formats: ["opus"] })])
  text = on_the_wire
    .replace("offer", kind_word)
    .replace("polite", role_word)
    .replace("both_ways", direction_word)

  message = Message {
    kind,
    from,
    start: 100,
    meant_for: 7,
    round: 1,
    channels,
    requests: Map.of_pairs([("audio", 3)]),
  }

  expect json.encode(message) == text
  expect json.decode<Message>(text) == message
}
