const on_the_wire = `{"kind":"offer","from":"polite","round":1,"channels":{"audio":{"direction":"both_ways","formats":["opus"]}}}`

test "a message has a fixed form in JSON" {
  message = json.decode<Message>(on_the_wire)
  expect message.kind == :offer and message.channels["audio"].formats == ["opus"]
  expect json.encode(message) == on_the_wire
}

test "any message reads back as it was written" (message: Message) {
  expect json.decode<Message>(json.encode(message)) == message
}

test "a damaged message isn't read" {
  (good, bad) = each(
    (`"round":1`, `"round":0`),
    (`both_ways`, `sideways`),
    (`"channels"`, `"chanels"`),
    (`{"audio":`, `{"audio":{"direction":"paused","formats":[]},"audio":`),
  )

  expect json.try_decode<Message>(on_the_wire.replace(good, bad)) is none
}
