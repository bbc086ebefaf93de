fn opus(direction: Direction) -> Channel { Channel { direction, formats: ["opus"] } }

fn both_ways(formats: List<Text>) -> Channel { Channel { direction: :both_ways, formats } }

test "a channel runs only the ways that both ends allow" {
  expect agree(opus(:both_ways), opus(:both_ways)) == Terms { sends: "opus", receives: "opus" }
  expect agree(opus(:both_ways), opus(:receive_only)) == Terms { sends: "opus", receives: none }
  expect agree(opus(:both_ways), opus(:send_only)) == Terms { sends: none, receives: "opus" }
  expect agree(opus(:send_only), opus(:send_only)) == Terms { sends: none, receives: none }
}

test "a channel that either end pauses is still agreed" {
  other = opus(each(Direction.all))
  expect agree(opus(:paused), other) == Terms { sends: none, receives: none }
  expect agree(other, opus(:paused)) == Terms { sends: none, receives: none }
}

test "each end receives its favorite of the shared formats" {
  ours = both_ways(["av1", "vp9", "vp8"])
  theirs = both_ways(["h264", "vp8", "vp9"])
  expect agree(ours, theirs) == Terms { sends: "vp8", receives: "vp9" }
}

test "there are no terms without a shared format" {
  expect agree(both_ways(["opus"]), both_ways(each([], ["pcmu"], ["OPUS"]))) is none
}
