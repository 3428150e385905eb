fn Ring.live_bytes(self) -> List<u8> {
  var bytes = List<u8>()
  while @start + bytes.size < @end { bytes.extend(@read(@first_piece(@start + bytes.size, @end))) }
  bytes
}

test "the oldest chunk makes way for new bytes" {
  var ring = Ring.new(2, 3)
  ring.append("abcde")
  expect ring.live_bytes().utf8() == "abcde"
  ring.append("f")
  expect ring.start == 0
  ring.append("g")
  expect ring.live_bytes().utf8() == "cdefg" and ring.start == 2 and ring.end == 7
}

type Few = Int where 1 <= it <= 5

test "the live bytes are the end of the stream" (size: Few, count: Few, appends: List<List<u8>>) {
  var ring = Ring.new(size, count), stream = List<u8>()
  for bytes in appends {
    ring.append(bytes)
    stream.extend(bytes)
    expect ring.live_bytes() == stream[ring.start..]
    expect ring.end - ring.start >= min(stream.size, ring.largest_append())
  }
}
