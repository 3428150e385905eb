fn Ring.live_bytes(self) -> List<u8> {
  var bytes = List<u8>()
  while @start + bytes.size < @end { bytes.extend(@read(@first_piece(@start + bytes.size, @end))) }
  bytes
}

test "the oldest chunk makes way for new bytes" {
  var ring = Ring.new(2, 3)
  ring.append("abcde")
  expect ring.live_bytes().utf8() == "abcde"
  ring.append("f")
  expect ring.start == 0
  ring.append("g")
  expect ring.live_bytes().utf8() == "cdefg" and ring.start == 2 and ring.end == 7
}

type Few = Int where 1 <= it <= 5

test "the live bytes are the end of the stream" (size: Few, count: Few, appends: List<List<u8>>) {
  var ring = Ring.new(size, count), stream = List<u8>()
  for bytes in appends {
    opened = ring.opened + ring.chunks_to_open(bytes.size)
    ring.append(bytes)
    expect ring.opened == opened and opened == ring.end.ceil_div(size)
    stream.extend(bytes)
    expect ring.live_bytes() == stream[ring.start..]
    expect ring.end - ring.start >= min(stream.size, ring.largest_append())
  }
}

test "appending flows around a pinned chunk, until its last pin is gone" {
  var ring = Ring.new(2, 3)
  ring.append("abcd")
  piece = ring.first_piece(2, 4)
  ring.pin(piece.chunk)
  ring.pin(piece.chunk)
  ring.append("efghijkl")
  expect ring.read(piece).utf8() == "cd" and ring.live_bytes().utf8() == "ijkl"

  ring.unpin(piece.chunk)
  ring.append("mn")
  expect ring.read(piece).utf8() == "cd" and ring.unpinned == 2

  // The freed chunk is used before any live one is given up.
  ring.unpin(piece.chunk)
  ring.append("op")
  expect ring.live_bytes().utf8() == "klmnop" and ring.unpinned == 3
}

test "the newest chunk is still filled after it's pinned" {
  var ring = Ring.new(3, 3)
  ring.append("a")
  piece = ring.first_piece(0, 1)
  ring.pin(piece.chunk)
  ring.append("bcd")
  expect ring.read(piece).utf8() == "a" and ring.live_bytes().utf8() == "abcd"
}

test "a chunk that's unpinned while it's live keeps its turn" {
  var ring = Ring.new(2, 3)
  ring.append("abcdef")
  chunk = ring.first_piece(2, 4).chunk
  ring.pin(chunk)
  ring.unpin(chunk)
  ring.append("gh")
  expect ring.live_bytes().utf8() == "cdefgh"
}

test "a hold pins each chunk that's opened, and older ones make way for them" {
  var ring = Ring.new(2, 4)
  ring.append("abcde")
  ring.hold_newest(2)
  expect ring.unpinned == 2
  ring.append("fghij")
  expect ring.held == 4 and ring.unpinned == 0 and ring.live_bytes().utf8() == "cdefghij"

  ring.hold_newest(0)
  ring.append("kl")
  expect ring.held == 0 and ring.unpinned == 4 and ring.live_bytes().utf8() == "efghijkl"
}

test "a chunk that has a pin and is held counts once, until both are gone" {
  var ring = Ring.new(2, 4)
  ring.append("abcdef")
  first = ring.first_piece(0, 2).chunk
  second = ring.first_piece(2, 4).chunk
  ring.pin(first)
  expect ring.unpinned_among_newest(3) == 2
  ring.hold_newest(3)
  ring.pin(second)
  expect ring.unpinned == 1 and ring.unpinned_among_newest(3) == 0

  ring.unpin(first)
  expect ring.unpinned == 1
  ring.hold_newest(1)
  expect ring.unpinned == 2 and ring.is_pinned(second) and not ring.is_pinned(first)
}
