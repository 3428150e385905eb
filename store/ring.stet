// A circle of chunks that holds the latest part of an endless stream of bytes.
//
// A position counts bytes from the start of the stream. The live bytes are those from start up to
// end, and they fill their chunks with no gaps, so a division finds the chunk for a position.
//
// A chunk is pinned if it has a pin or is held. It's then never reused, and nothing is ever moved,
// so a Piece of it stays valid.
// - A chunk that only has pins still leaves the live bytes in its turn.
// - A hold covers the newest chunks and each one that's opened after them, so they all stay live.
//   For this, chunks are numbered from 0 in the order in which they're opened.

pub type ChunkSize = Size where it >= 1

// A run of bytes inside one chunk.
pub data Piece { chunk: Size, start: Size, end: Size }

type Chunk { bytes: List<u8>, pins: Size = 0, is_live: Bool = false, is_held: Bool = false }

fn Chunk.is_pinned(self) -> Bool { @pins > 0 or @is_held }

// A spare chunk has nothing to keep. No list could hold enough clips to reach the limit on pins.
fn Chunk.can_be_pinned(self) -> Bool { (@is_live or @pins > 0) and @pins <= Size.max_items() }

pub type Ring {
  pub readonly chunk_size: ChunkSize,
  chunks: List<Chunk>,
  live: Deque<Size>,            // The chunks that hold the live bytes, oldest first.
  spare: List<Size>,            // The chunks that are neither live nor pinned.
  pub readonly unpinned: Size,  // How many chunks aren't pinned.
  pub readonly held: Size = 0,  // How many of the newest chunks are held.
  pub readonly opened: Size = 0,
  pub readonly start: Int = 0,
  pub readonly end: Int = 0,
  pub readonly stream: ProofOnly<List<u8>> = proof_only([]),  // Every byte that was ever appended.
}
  // The live chunks hold the end of the stream, and all but the newest are full.
  claim 0 <= @start <= @end and @end == @stream.size
  claim (@live.size - 1) * @chunk_size <= @end - @start <= @live.size * @chunk_size
  claim every i, chunk in @live {
    chunk < @chunks.size
      and @chunks[chunk].is_live
      and holds_part(@chunks[chunk].bytes, @stream, @start + i * @chunk_size, @chunk_size)
  }

  claim every i in 0..@live.size {
    every j in 0..i { @live[i] != @live[j] }
  }

  claim @start + @live.size * @chunk_size == @opened * @chunk_size

  // The held chunks are the newest.
  claim @held <= @live.size and @held == @chunks.count(chunk => chunk.is_held)
  claim every i, chunk in @live { @chunks[chunk].is_held == (i >= @live.size - @held) }
  claim every chunk in @chunks { chunk.is_live or not chunk.is_held }

  // No chunk goes missing: it's live, pinned or spare.
  claim @live.size == @chunks.count(chunk => chunk.is_live)
  claim @spare.size == @chunks.count(chunk => not chunk.is_live and chunk.pins == 0)
  claim @unpinned == @chunks.count(chunk => not chunk.is_pinned())
  claim every i in @spare {
    i < @chunks.size and @chunks[i].pins == 0 and not @chunks[i].is_live
  }
  claim every i in 0..@spare.size {
    every j in 0..i { @spare[i] != @spare[j] }
  }

// All the memory is set aside here, so that appending never has to ask for more.
pub fn Ring.new(chunk_size: ChunkSize, chunk_count: Size) -> Ring {
  require chunk_count >= 1
  claim result.unpinned == chunk_count and result.chunk_size == chunk_size
  claim result.start == 0 and result.end == 0 and result.held == 0
  claim every chunk: Int { result.pins(chunk) == 0 }

  var live = Deque<Size>()
  live.reserve(chunk_count)
  chunks = List.filled_by(chunk_count, _ => empty_chunk(chunk_size))
  spare = List.filled_by(chunk_count, i => Size(i))
  Ring { chunk_size, chunks, live, spare, unpinned: chunk_count }
}

fn empty_chunk(chunk_size: ChunkSize) -> Chunk {
  var bytes = List<u8>()
  bytes.reserve(chunk_size)
  Chunk { bytes }
}

// The most bytes that are sure to be live after they've been appended. They may begin anywhere in a
// chunk, which costs up to one more.
pub fn Ring.largest_append(self) -> Int { (@unpinned - 1) * @chunk_size }

// How many chunks would be opened to append so many bytes.
pub fn Ring.chunks_to_open(self, size: Size) -> Size {
  claim never panics
  claim @end + size <= (@opened + result) * @chunk_size
  claim result == 0 or (@opened + result - 1) * @chunk_size < @end + size

  max(0, size - @room_in_newest()).ceil_div(@chunk_size)
}

fn Ring.room_in_newest(self) -> Size {
  used = (@end - @start) - (@live.size - 1) * @chunk_size
  @chunk_size - used
}

// Adds bytes to the stream, in place of the oldest ones if there's no other room.
pub fn Ring.append(edit self, bytes: [u8]) {
  require @held == 0 or @chunks_to_open(bytes.size) <= @unpinned
  claim @stream == old @stream + bytes
  claim @opened == old @opened + (old self).chunks_to_open(bytes.size)
  claim @keeps_each_pin(old self) and @keeps_all_it_can(old self) and @keeps_holding(old self)

  var done: Size = 0
  while done < bytes.size {
    // The claims above hold for the bytes so far, and no chunk is opened until it's needed.
    invariant done <= bytes.size and @stream == old @stream + bytes[..done]
    invariant @opened == old @opened
      or (@opened > old @opened and (@opened - 1) * @chunk_size < @end)
    invariant @keeps_each_pin(old self) and @keeps_all_it_can(old self)
    invariant @keeps_holding(old self)

    if @room_in_newest() == 0 { @open_chunk() }
    size = min(@room_in_newest(), bytes.size - done)
    @chunks[@live[@live.size - 1]].bytes.extend(bytes[done..done + size])
    @stream = proof_only(@stream + bytes[done..done + size])
    @end += size
    done += size

    // Only the newest chunk has changed, and the others are full.
    prove holds_part(
      @chunks[@live[@live.size - 1]].bytes,
      @stream,
      @start + (@live.size - 1) * @chunk_size,
      @chunk_size,
    )
    prove every i in 0..@live.size - 1 { @start + (i + 1) * @chunk_size <= @end - size }
  }
}

fn Ring.open_chunk(edit self) {
  proved require @held == 0 or @unpinned > 0
  proved require @end - @start == @live.size * @chunk_size
  claim @end - @start == (@live.size - 1) * @chunk_size and @stream == old @stream
  claim @opened == old @opened + 1
  claim @keeps_each_pin(old self) and @keeps_all_it_can(old self) and @keeps_holding(old self)

  while @spare.is_empty() {
    invariant @end - @start == @live.size * @chunk_size and @stream == old @stream
    invariant @keeps_each_pin(old self) and @keeps_all_it_can(old self)
    invariant @keeps_holding(old self)

    @give_up_oldest_chunk()
  }

  chunk = @spare.pop() else panic("the loop leaves a spare chunk")
  @chunks[chunk].bytes.clear()
  @chunks[chunk].is_live = true
  @live.push_back(chunk)
  @opened += 1
  if @held > 0 {
    @chunks[chunk].is_held = true
    @held += 1
    @unpinned -= 1
  }
}

fn Ring.give_up_oldest_chunk(edit self) {
  proved require @held == 0 or @unpinned > 0
  proved require @end - @start == @live.size * @chunk_size and @spare.is_empty()
  claim @end - @start == @live.size * @chunk_size and @stream == old @stream
  claim @keeps_each_pin(old self) and @keeps_all_it_can(old self) and @keeps_holding(old self)

  // With no spare chunks, an unpinned one has to be live. So the oldest isn't held.
  prove @unpinned + @held <= @live.size + @spare.size
  chunk = @live.pop_front() else panic("the caller leaves a chunk unpinned")
  @start += @chunk_size
  @chunks[chunk].is_live = false
  if @chunks[chunk].pins == 0 { @spare.push(chunk) }
  prove every i in 0..@live.size {
    @live[i] == (old @live)[i + 1]
      and @live[i] != chunk
      and @start + i * @chunk_size == old @start + (i + 1) * @chunk_size
  }
}

pub fn Ring.is_pinned(self, chunk: Size) -> Bool { @chunks[chunk].is_pinned() }

// Keeps the bytes of a live or pinned chunk. If it's the newest, the rest of it is still filled.
pub fn Ring.pin(edit self, chunk: Size) {
  require @chunks[chunk].can_be_pinned()
  claim every other: Int { @pins(other) == (old self).pins(other) + Int(other == chunk) }
  claim every other: Int { @contents(other) == (old self).contents(other) }
  claim every other: Int { @is_held(other) == (old self).is_held(other) }
  claim @unpinned == old @unpinned - Int((old self).is_unpinned(chunk))

  if not @is_pinned(chunk) { @unpinned -= 1 }
  @chunks[chunk].pins += 1
}

pub fn Ring.unpin(edit self, chunk: Size) {
  require @chunks[chunk].pins > 0
  claim every other: Int { @pins(other) == (old self).pins(other) - Int(other == chunk) }
  claim every other: Int { @contents(other) == (old self).contents(other) }
  claim @unpinned == old @unpinned + Int(@is_unpinned(chunk))

  @chunks[chunk].pins -= 1
  if @chunks[chunk].is_pinned() { return }
  @unpinned += 1
  if not @chunks[chunk].is_live { @spare.push(chunk) }
}

pub fn Ring.pin_all(edit self, chunks: [Size]) {
  require every chunk in chunks { chunk < @chunks.size and @chunks[chunk].can_be_pinned() }
  proved require every i in 0..chunks.size {
    every j in 0..i { chunks[j] != chunks[i] }
  }

  claim never panics
  claim every chunk: Size {
    @pins(chunk) == (old self).pins(chunk) + Int(chunks.has(chunk))
  }

  claim every chunk: Int { @contents(chunk) == (old self).contents(chunk) }
  claim @unpinned == old @unpinned - chunks.count(chunk => (old self).is_unpinned(chunk))
  claim every chunk: Size {
    @is_unpinned(chunk) == ((old self).is_unpinned(chunk) and not chunks.has(chunk))
  }

  for index, chunk in chunks {
    invariant every later in chunks[index..] { @pins(later) == (old self).pins(later) }

    @pin(chunk)
  }
}

pub fn Ring.unpin_all(edit self, chunks: [Size]) {
  proved require every i in 0..chunks.size {
    every j in 0..i { chunks[j] != chunks[i] }
  }

  claim every chunk: Size {
    @pins(chunk) == (old self).pins(chunk) - Int(chunks.has(chunk))
  }

  claim every chunk: Int { @contents(chunk) == (old self).contents(chunk) }
  claim @unpinned >= old @unpinned

  for index, chunk in chunks {
    invariant every later in chunks[index..] { @pins(later) == (old self).pins(later) }

    @unpin(chunk)
  }
}

// Holds this many of the newest chunks, in place of those that were held.
pub fn Ring.hold_newest(edit self, count: Size) {
  require count <= @live.size
  claim @held == count
  claim every chunk: Int {
    @pins(chunk) == (old self).pins(chunk) and @contents(chunk) == (old self).contents(chunk)
  }

  claim if count <= old @held {
    @unpinned >= old @unpinned
  } else {
    @unpinned == old @unpinned - (old self).unpinned_among_newest(count)
  }

  while @held < count {
    invariant @held >= old @held and (@held == old @held or @held <= count)
    invariant @unpinned
      == old @unpinned - (old self).newest(@held).count(chunk => (old self).is_unpinned(chunk))

    @held += 1
    chunk = @live[@live.size - @held]
    @chunks[chunk].is_held = true
    if @chunks[chunk].pins == 0 { @unpinned -= 1 }
  }

  while @held > count {
    chunk = @live[@live.size - @held]
    @held -= 1
    @chunks[chunk].is_held = false
    if @chunks[chunk].pins == 0 { @unpinned += 1 }
  }
}

// How many more chunks would be pinned if this many of the newest were held.
pub fn Ring.unpinned_among_newest(self, count: Size) -> Size {
  require count <= @live.size
  claim result == @newest(count).count(chunk => @is_unpinned(chunk))

  var unpinned: Size = 0
  for age in 0..count {
    invariant unpinned == @newest(age).count(chunk => @is_unpinned(chunk))

    if not @is_pinned(@live[@live.size - 1 - age]) { unpinned += 1 }
  }

  unpinned
}

// Returns where the live bytes from one position up to another are, or as many of them as are in
// the first one's chunk.
pub fn Ring.first_piece(self, from: Int, to: Int) -> Piece {
  require @start <= from < to <= @end
  claim result.start < result.end and result.end - result.start <= to - from
  claim if from >= @held_start() { @is_held(result.chunk) }
  claim @bytes_of(result) == @stream[from..from + (result.end - result.start)]

  offset = from - @start
  start = offset % @chunk_size
  Piece { chunk: @live[offset / @chunk_size], start, end: min(start + (to - from), @chunk_size) }
}

pub fn Ring.read(self, piece: Piece) -> [u8] { @chunks[piece.chunk].bytes[piece.start..piece.end] }

// Says whether the live bytes from a position on begin with these.
pub fn Ring.has_at(self, position: Int, bytes: [u8]) -> Bool {
  require @start <= position <= @end - bytes.size
  claim result == (@stream[position..position + bytes.size] == bytes)

  var done: Size = 0
  while done < bytes.size {
    part = @read(@first_piece(position + done, position + bytes.size))
    if part != bytes[done..done + part.size] { return false }
    done += part.size
  }

  true
}

// The claims above are written in terms of these.

pub spec fn Ring.pins(self, chunk: Int) -> Int { @chunks.get(chunk)?.pins else 0 }

pub spec fn Ring.is_held(self, chunk: Int) -> Bool { @chunks.get(chunk)?.is_held else false }

pub spec fn Ring.is_unpinned(self, chunk: Int) -> Bool { @pins(chunk) == 0 and not @is_held(chunk) }

spec fn Ring.newest(self, count: Int) -> [Size] { @live.items().last_items(max(0, count)) }

// The position at which the held chunks start.
pub spec fn Ring.held_start(self) -> Int { (@opened - @held) * @chunk_size }

pub spec fn Ring.contents(self, chunk: Int) -> [u8] {
  if 0 <= chunk < @chunks.size { @chunks[chunk].bytes } else { [] }
}

pub spec fn Ring.bytes_of(self, piece: Piece) -> [u8]? {
  @contents(piece.chunk).slice(piece.start, piece.end)
}

// The bytes are those of the stream from a position on, up to a full chunk of them.
spec fn holds_part(bytes: [u8], stream: [u8], position: Int, chunk_size: Int) -> Bool {
  bytes.size == min(chunk_size, stream.size - position) and appears_at(stream, bytes, position)
}

// Bytes are only given up when there are enough others to fill all the unpinned chunks but one.
pub spec fn Ring.keeps_all_it_can(self, before: Ring) -> Bool {
  @chunk_size == before.chunk_size
    and @start >= before.start
    and (@start == before.start or @end - @start >= (@unpinned - 1) * @chunk_size)
}

// If any chunks were held, so is each that has been opened since, and no other has changed.
pub spec fn Ring.keeps_holding(self, before: Ring) -> Bool {
  added = if before.held > 0 { @opened - before.opened } else { 0 }
  added >= 0 and @held == before.held + added and @unpinned == before.unpinned - added
}

// No pin has changed, and each chunk that has one still begins with all the bytes that it had.
// keeps_holding covers those that are only held.
pub spec fn Ring.keeps_each_pin(self, before: Ring) -> Bool {
  @chunks.size == before.chunks.size and every i, chunk in before.chunks {
    @chunks[i].pins == chunk.pins
      and if chunk.pins > 0 {
        chunk.bytes.size <= @chunks[i].bytes.size
          and @chunks[i].bytes[..chunk.bytes.size] == chunk.bytes
      }
  }
}

// If the piece could be read before, it reads the same now.
pub spec fn Ring.has_kept(self, piece: Piece, before: Ring) -> Bool {
  bytes = before.bytes_of(piece) else return true
  @bytes_of(piece) == bytes
}
