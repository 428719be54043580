// Reads a packet file: CCSDS space packets (CCSDS 133.0-B), back to back. A packet's secondary
// header begins with four bytes of coarse counter and then the fine counter, both big-endian.
import ./counters { FineBytes, Reading }

const header_bytes = 6
const coarse_bytes = 4

// With its heading, a file's spreadsheet then fits in Excel's 1,048,576 rows.
pub const max_packets = 1_000_000

pub const max_file_gib = 4
pub const max_file_bytes = max_file_gib << 30

// All that's kept of a packet. One with no clock reading, such as an idle packet, still has a row.
pub data Packet { apid: u16, sequence: u16, reading: Reading? }

// An offset is that of the packet's first byte in the file.
pub type BadFile =
  | empty
  | not_a_packet(offset: Int)
  | cut_short(offset: Int)
  | too_many_packets
  | too_large

// Takes a file in chunks of any size, and holds only the bytes of the packet that it's in.
pub type Reader {
  fine_bytes: FineBytes,
  packets: List<Packet> = [],
  unread: List<u8> = [],
  offset: Int = 0,                                          // where `unread` begins in the file
  pub readonly file: ProofOnly<List<u8>> = proof_only([]),  // every chunk so far
}

pub fn Reader.new(fine_bytes: FineBytes) -> Reader {
  claim result.is_caught_up(fine_bytes) and result.file == []

  Reader { fine_bytes }
}

// A reader that has failed can't be used again.
pub fn Reader.add(edit self, chunk: [u8]) {
  proved require @is_caught_up(@fine_bytes)
  claim @file == old @file + chunk
  claim if succeeds { @is_caught_up(old @fine_bytes) }
  claim succeeds == may_begin_file(@file, @fine_bytes)

  proof chunks_join(@file, chunk, @fine_bytes)
  @file = proof_only(@file + chunk)
  @unread.extend(chunk)
  if @offset + @unread.size > max_file_bytes { fail BadFile.too_large }

  var at = 0
  while @unread.be16(at + 4) is some(length_field) {
    invariant 0 <= at <= @unread.size and @packets.size <= max_packets
    invariant packets_in(@file, @fine_bytes) == @packets + packets_in(@unread[at..], @fine_bytes)
    invariant leftover(@file) == leftover(@unread[at..])

    // Packets have no marker to search for, so nothing after a bad header could be trusted.
    version = @unread[at] >> 5
    if version != 0 { fail BadFile.not_a_packet(@offset + at) }

    end = at + header_bytes + Int(length_field) + 1
    if end > @unread.size { break }
    if @packets.size == max_packets { fail BadFile.too_many_packets }
    @packets.push(read_packet(@unread[at..end], @fine_bytes))
    at = end
  }

  @unread.remove_range(0, at)
  @offset += at
}

pub fn Reader.finish(take self) -> List<Packet> {
  proved require @is_caught_up(@fine_bytes)
  claim succeeds == is_packet_file((old self).file, (old self).fine_bytes)
  claim if succeeds { result == packets_in((old self).file, (old self).fine_bytes) }

  if not @unread.is_empty() { fail BadFile.cut_short(@offset) }
  if @packets.is_empty() { fail BadFile.empty }
  @packets
}

fn read_packet(bytes: [u8], fine_bytes: FineBytes) -> Packet {
  require bytes.size > header_bytes
  claim result == packet_of(bytes, fine_bytes)

  identity = read_number(bytes[0..2])
  is_telemetry = (identity & 0x1000) == 0
  has_secondary_header = (identity & 0x0800) != 0
  Packet {
    apid: u16(identity & 0x07ff),
    sequence: u16(read_number(bytes[2..4]) & 0x3fff),
    reading: if is_telemetry and has_secondary_header {
      read_counters(bytes[header_bytes..], fine_bytes)
    } else {
      none
    },
  }
}

// Returns none if the packet is too short to hold both counters.
fn read_counters(bytes: [u8], fine_bytes: FineBytes) -> Reading? {
  fine = try bytes.slice(coarse_bytes, coarse_bytes + fine_bytes)
  Reading { coarse: read_number(bytes[..coarse_bytes]), fine: read_number(fine) }
}

fn read_number(bytes: [u8]) -> u32 {
  require bytes.size <= 4
  claim result == big_endian(bytes)

  var value: u32 = 0
  for byte in bytes { value = value * 256 + byte }
  value
}

// The rest of this file says what a file holds. None of it runs.

// The size of the packet that these bytes begin with, or 0 if they don't begin with a whole one.
spec fn first_size(bytes: [u8]) -> Int {
  claim result == 0 or 7 <= result <= bytes.size

  if bytes.size < 6 or bytes[0] >= 32 { return 0 }
  size = 7 + bytes[4] * 256 + bytes[5]
  if size <= bytes.size { size } else { 0 }
}

// The first byte has three bits of version, a bit for a command, one for a secondary header, and
// the top three of the APID.
spec fn packet_of(bytes: [u8], fine_bytes: FineBytes) -> Packet {
  require bytes.size >= 7

  has_counters = bytes[0] / 8 % 4 == 1 and bytes.size >= 10 + fine_bytes
  Packet {
    apid: u16(bytes[0] % 8 * 256 + bytes[1]),
    sequence: u16(bytes[2] % 64 * 256 + bytes[3]),
    reading: if has_counters {
      Reading {
        coarse: u32(big_endian(bytes[6..10])),
        fine: u32(big_endian(bytes[10..10 + fine_bytes])),
      }
    } else {
      none
    },
  }
}

// The whole packets that these bytes begin with.
pub spec fn packets_in(bytes: [u8], fine_bytes: FineBytes) -> [Packet] {
  decreases bytes.size

  size = first_size(bytes)
  if size == 0 { return [] }
  [packet_of(bytes[..size], fine_bytes)] + packets_in(bytes[size..], fine_bytes)
}

// What follows those packets.
spec fn leftover(bytes: [u8]) -> [u8] {
  decreases bytes.size

  size = first_size(bytes)
  if size == 0 { bytes } else { leftover(bytes[size..]) }
}

pub spec fn is_packet_file(file: [u8], fine_bytes: FineBytes) -> Bool {
  leftover(file) == []
    and 1 <= packets_in(file, fine_bytes).size <= 1_000_000
    and file.size <= 4_294_967_296
}

// Whether these bytes have no header of another version, and aren't already too much.
spec fn may_begin_file(bytes: [u8], fine_bytes: FineBytes) -> Bool {
  rest = leftover(bytes)
  (rest.size < 6 or rest[0] < 32)
    and packets_in(bytes, fine_bytes).size <= 1_000_000
    and bytes.size <= 4_294_967_296
}

pub spec fn Reader.is_caught_up(self, fine_bytes: FineBytes) -> Bool {
  @fine_bytes == fine_bytes
    and @packets == packets_in(@file, fine_bytes)
    and @packets.size <= max_packets
    and @unread == leftover(@file)
    and @offset + @unread.size == @file.size
    and @file.size <= max_file_bytes
}

// It makes no difference where a file is cut into chunks.
proof fn chunks_join(earlier: [u8], chunk: [u8], fine_bytes: FineBytes) {
  decreases earlier.size
  claim packets_in(earlier + chunk, fine_bytes)
    == packets_in(earlier, fine_bytes) + packets_in(leftover(earlier) + chunk, fine_bytes)
  claim leftover(earlier + chunk) == leftover(leftover(earlier) + chunk)

  size = first_size(earlier)
  if size > 0 { chunks_join(earlier[size..], chunk, fine_bytes) }
}

// A good file is never refused partway through.
pub proof fn good_file_begins_well(earlier: [u8], rest: [u8], fine_bytes: FineBytes) {
  require is_packet_file(earlier + rest, fine_bytes)
  claim may_begin_file(earlier, fine_bytes)

  chunks_join(earlier, rest, fine_bytes)
}

// If packets are sent back to back, then each comes out once, in order, and nothing else does.
pub proof fn none_is_lost_or_repeated(sent: [List<u8>], fine_bytes: FineBytes) {
  require every bytes in sent {
    bytes.size >= 7 and bytes[0] < 32 and bytes.size == 7 + big_endian(bytes[4..6])
  }

  decreases sent.size

  spec file = sent.flat_map(bytes => bytes)
  claim leftover(file) == [] and packets_in(file, fine_bytes).size == sent.size
  claim every i, bytes in sent {
    packets_in(file, fine_bytes)[i] == packet_of(bytes, fine_bytes)
  }

  if sent.last() is some(last) {
    earlier = sent[..sent.size - 1]
    none_is_lost_or_repeated(earlier, fine_bytes)
    chunks_join(earlier.flat_map(bytes => bytes), last, fine_bytes)
  }
}
