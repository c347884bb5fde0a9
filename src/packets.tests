// Builds datagrams as a sender would. It shares nothing with the parsers.

pub fn media(ssrc: u32, sequence: u16, timestamp: u32) -> List<u8> {
  var bytes: List<u8> = [0x80, 111]
  bytes.put_be16(sequence)
  bytes.put_be32(timestamp)
  bytes.put_be32(ssrc)
  bytes.extend("audio")
  bytes
}

pub fn sender_report(ssrc: u32, wall_time: Moment, timestamp: u32) -> List<u8> {
  var bytes: List<u8> = [0x80, 200, 0, 6]
  bytes.put_be32(ssrc)
  bytes.put_be32(u32.wrap(wall_time.seconds() + 2_208_988_800))
  bytes.put_be32(u32((wall_time.micros().floor_mod(1_000_000) << 32) / 1_000_000))
  bytes.put_be32(timestamp)
  bytes.grow_by(8, 0)
  bytes
}

pub fn goodbye(ssrc: u32) -> List<u8> { concat([[0x81, 203, 0, 1], ssrc.be_bytes()]) }
