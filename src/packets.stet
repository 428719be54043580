// Reads a packet file: CCSDS space packets (CCSDS 133.0-B), back to back. A packet's secondary
// header begins with four bytes of coarse counter and then the fine counter, both big-endian.
import ./counters { FineBytes, Reading }

const header_bytes = 6
const coarse_bytes = 4

// With its heading, a file's spreadsheet then fits in Excel's 1,048,576 rows.
pub const max_packets = 1_000_000

// All that's kept of a packet. One with no clock reading, such as an idle packet, still has a row.
pub data Packet { apid: u16, sequence: u16, reading: Reading? }

// An offset is that of the packet's first byte in the file.
pub type BadFile = empty | not_a_packet(offset: Int) | cut_short(offset: Int) | too_many_packets

// Takes a file in chunks of any size, and holds only the bytes of the packet that it's in.
pub type Reader {
  fine_bytes: FineBytes,
  packets: List<Packet> = [],
  unread: List<u8> = [],
  offset: Int = 0,  // where `unread` begins in the file
}

pub fn Reader.new(fine_bytes: FineBytes) -> Reader { Reader { fine_bytes } }

pub fn Reader.add(edit self, chunk: [u8]) {
  @unread.extend(chunk)
  var at = 0
  while @unread.be16(at + 4) is some(length_field) {
    // Packets have no marker to search for, so nothing after a bad header could be trusted.
    version = @unread[at] >> 5
    if version != 0 { fail BadFile.not_a_packet(@offset + at) }

    end = at + header_bytes + Int(length_field) + 1
    if end > @unread.size { break }
    if @packets.size == max_packets { fail BadFile.too_many_packets }
    @packets.push(read_packet(@unread[at..end], @fine_bytes))
    at = end
  }

  @unread.remove_range(0, at)
  @offset += at
}

pub fn Reader.finish(take self) -> List<Packet> {
  if not @unread.is_empty() { fail BadFile.cut_short(@offset) }
  if @packets.is_empty() { fail BadFile.empty }
  @packets
}

fn read_packet(bytes: [u8], fine_bytes: FineBytes) -> Packet {
  require bytes.size > header_bytes

  identity = big_endian(bytes[0..2])
  is_telemetry = (identity & 0x1000) == 0
  has_secondary_header = (identity & 0x0800) != 0
  Packet {
    apid: u16(identity & 0x07ff),
    sequence: u16(big_endian(bytes[2..4]) & 0x3fff),
    reading: if is_telemetry and has_secondary_header {
      read_counters(bytes[header_bytes..], fine_bytes)
    } else {
      none
    },
  }
}

// Returns none if the packet is too short to hold both counters.
fn read_counters(bytes: [u8], fine_bytes: FineBytes) -> Reading? {
  fine = try bytes.slice(coarse_bytes, coarse_bytes + fine_bytes)
  Reading { coarse: big_endian(bytes[..coarse_bytes]), fine: big_endian(fine) }
}

fn big_endian(bytes: [u8]) -> u32 {
  require bytes.size <= 4

  var value: u32 = 0
  for byte in bytes { value = value * 256 + byte }
  value
}
