import codec

fn bytes_of(hex: Str) -> List<u8> {
  codec.from_hex(hex.replace(" ", "")) else panic("that's hex")
}

fn read_file(file: [u8], fine_bytes: FineBytes = 2, chunk_size: Int = 4_096) -> List<Packet> {
  var reader = Reader(fine_bytes)
  for chunk in file.chunks(chunk_size) { reader.add(chunk) }
  reader.finish()
}

test "the fine counter is as wide as was declared" {
  file = bytes_of("0fff ffff 0008 fedcba98 01020304 ee")
  (fine_bytes, fine) = each((1, 0x01), (2, 0x0102), (3, 0x010203), (4, 0x01020304))
  reading = Reading { coarse: 0xfedcba98, fine: u32(fine) }
  expect read_file(file, fine_bytes) == [Packet { apid: 2_047, sequence: 16_383, reading }]
}

test "a packet with no secondary header, too short a one, or a command's, has no reading" {
  hex = each(
    "0064 c001 0005 00000001 0002",
    "0864 c001 0004 00000001 00",
    "1864 c001 0005 00000001 0002",
  )
  expect read_file(bytes_of(hex)) == [Packet { apid: 100, sequence: 1, reading: none }]
}

test "the largest packet is read" {
  file = bytes_of("0864 c001 ffff") + List.filled(65_536, u8(0))
  expect read_file(file + file).size == 2
}

test "a damaged file is refused, with the place" {
  good = "0864 c001 0005 00000001 0002"
  size = each(1, 5, 100)
  expect read_file([], 2, size) fails :empty
  expect read_file(bytes_of("{good} 08"), 2, size) fails :cut_short(12)
  expect read_file(bytes_of("{good} 0864 c001 0005 00000001 00"), 2, size) fails :cut_short(12)
  expect read_file(bytes_of("{good} {good} 2864 c001 0000 00"), 2, size) fails :not_a_packet(24)
}

type Apid = u16 where it < 2_048
type Sequence = u16 where it < 16_384
type ChunkSize = Int where 1 <= it <= 40
data Sent { apid: Apid, sequence: Sequence, coarse: u32, fine: u16, payload_size: u8 }

test "a file reads back, however it's cut into chunks" (sent: List<Sent>, chunk_size: ChunkSize) {
  var file = List<u8>()
  for packet in sent {
    file.put_be16(0x0800 + packet.apid)
    file.put_be16(0xc000 + packet.sequence)
    file.put_be16(5 + u16(packet.payload_size))
    file.put_be32(packet.coarse)
    file.put_be16(packet.fine)
    file.grow_by(packet.payload_size, 0xff)
  }

  if sent.is_empty() { return }
  expect read_file(file, 2, chunk_size) == sent.map(packet => Packet {
    apid: packet.apid,
    sequence: packet.sequence,
    reading: Reading { coarse: packet.coarse, fine: packet.fine },
  })
}

test "any bytes are read or refused, without a panic" (file: List<u8>, fine_bytes: FineBytes) {
  _ = read_file(file, fine_bytes) catch _ { return }
}
