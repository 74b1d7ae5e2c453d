fn adding(number: SegmentNumber, size: Size) -> Update {
  Update { added: NewSegment { number, size } }
}

test "a message is live from when it's added until it's removed or its segment is dropped" {
  first = Place { segment: 0, slot: 0 }
  second = Place { segment: 0, slot: 1 }
  var manifest = Manifest()
  manifest.apply(adding(0, 2))
  expect manifest.is_live(first) and manifest.is_live(second)
  manifest.apply(Update { removed: [first] })
  expect not manifest.is_live(first) and manifest.is_live(second)
  manifest.apply(Update { dropped: [0] })
  expect not manifest.is_live(second)
}

test "a snapshot and the updates after it replay to the same manifest" {
  var manifest = Manifest(), replayed = Manifest()
  manifest.apply(adding(3, 2))
  expect replayed.replay(manifest.record())
  update = Update { ..adding(4, 1), removed: [Place { segment: 3, slot: 1 }] }
  manifest.apply(update)
  expect replayed.replay(update.record())
  expect replayed == manifest
}

test "a record that's unreadable or reuses a segment's number is refused" {
  var manifest = Manifest()
  manifest.apply(adding(0, 1))
  manifest.apply(Update { dropped: [0] })
  expect not manifest.replay(adding(0, 1).record()) and not manifest.replay("junk")
}
