// Playing only a run of a clip's slices, as a caller does who skips ahead or stops early.

import sideline { Header, Settings, Slice, Store }
import sim
import tasks
import ./support/packets { texts_in }

data HandedOver { bytes: Text }

// A refusal is a panic, and it has to come before the first packet.
fn expect_refused(slices: [Slice]) {
  sim.allow_panics(1)
  expect tasks.isolated(() => {
    sideline.each_packet(slices, (_, bytes) => { fail HandedOver { bytes: bytes.utf8_lossy() } })
  }) fails tasks.StopReport(_)
}

// The key frame is in three chunks, and its sound is in the last of them.
fn store_with_split_key_frame() -> Store {
  var store =
    Store.new(Settings { chunk_count: 100, chunk_size: 4, reserve: 1s, peak_bytes_per_second: 20 })
  store.record(Header { kind: :key_frame, time: 0s, duration: 1s }, "0123456789")
  store.record(Header { kind: :sound, time: 0s, duration: 1s }, "ab")
  store
}

test "a list of whole packets is played" {
  var store = store_with_split_key_frame()
  clip = store.mark(0s, 0s)
  slices = store.slices(clip)
  expect slices.map(slice => slice.starts_packet) == [true, false, false, true]
  expect texts_in(slices) == ["0123456789", "ab"]
  expect texts_in(slices[3..]) == ["ab"]
  expect texts_in(slices[4..]).is_empty()
}

test "a list that starts or ends in the middle of a packet is refused" {
  var store = store_with_split_key_frame()
  clip = store.mark(0s, 0s)
  (from, to) = each((0, 2), (2, 4), (1, 4))
  expect_refused(store.slices(clip)[from..to])
}

type ChunkSize = Int where 1 <= it <= 5
type PacketSize = Int where 1 <= it <= 7
type PacketSizes = List<PacketSize> where 1 <= it.size <= 4

test "any run of slices gives whole packets, or is refused" (
  chunk_size: ChunkSize,
  sizes: PacketSizes,
) {
  var store =
    Store.new(Settings { chunk_count: 80, chunk_size, reserve: 0s, peak_bytes_per_second: 10 })

  // The only sound is last, so the packets play in the order that they're recorded.
  var packets = List<Text>()
  for second, size in sizes {
    packets.push("{second}".repeat(size))
    store.record(Header { kind: :key_frame, time: second * 1s, duration: 1s }, packets[second])
  }

  end = (sizes.size - 1) * 1s
  packets.push("ssh")
  store.record(Header { kind: :sound, time: end, duration: 1s }, "ssh")

  clip = store.mark(0s, end)
  slices = if each(true, false) { store.slices(clip) } else { store.replay(0s, end) }
  for from in 0..slices.size {
    for to in from + 1..=slices.size {
      if whole_count(packets, slices[..from]) is some(first)
          and whole_count(packets, slices[..to]) is some(last) {
        expect texts_in(slices[from..to]) == packets[first..last]
      } else {
        expect_refused(slices[from..to])
      }
    }
  }
}

// How many of the first packets have just as many bytes as the slices do, if any number has.
fn whole_count(packets: [Text], slices: [Slice]) -> Int? {
  totals = List.filled_by(packets.size + 1, count => packets[..count].sum(packet => packet.size))
  totals.find(slices.sum(slice => slice.bytes.size))
}
