// AVCHD cameras call their clips 00000.MTS, 00001.MTS and so on, on every card. But the stream's
// own clock (its PCR) runs on from one piece of a take to the next, and shows where they meet.
import io

// Each packet is a 4-byte timestamp and then an MPEG transport packet.
const packet_bytes = 192
const sync_byte = 0x47

// The standard has the clock sent at least every 0.1 s.
const max_gap = 9000
const ticks_per_lap = 1 << 33

// This is over 0.2 s at any AVCHD bit rate.
const search_bytes = packet_bytes * 4096

// There are 90,000 to a second.
pub type Ticks = Int where 0 <= it < ticks_per_lap

pub data StreamClock { first: Ticks, last: Ticks }

pub fn StreamClock.follows(self, before: StreamClock) -> Bool {
  0 < (@first - before.last).floor_mod(ticks_per_lap) <= max_gap
}

// Returns none unless the file is such a stream.
pub fn read_clock(file: io.File) -> StreamClock? {
  end = file.size() / packet_bytes * packet_bytes
  length = min(end, search_bytes)
  head = file.read_exact(0, length) else fail file.error(:changed)
  tail = file.read_exact(end - length, length) else fail file.error(:changed)
  StreamClock { first: try times_in(head).first(), last: try times_in(tail).last() }
}

fn times_in(packets: [u8]) -> List<Ticks> { packets.chunks(packet_bytes).filter_map(time_in) }

fn time_in(packet: [u8]) -> Ticks? {
  [_, _, _, _, sync, _, _, control, extra_bytes, flags, ..] = packet else return none
  has_clock =
    sync == sync_byte and (control & 0x20) != 0 and extra_bytes >= 7 and (flags & 0x10) != 0
  if not has_clock { return none }
  Int(try packet.be32(10)) * 2 + Int((try packet.get(14)) >> 7)
}
