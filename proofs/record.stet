// Laws about a record's bytes.

part of record

pub proof fn reads_back(contents: Contents) { claim decode(encode(contents).bytes) == contents }

pub proof fn shows_a_changed_byte(sound: [u8], damaged: [u8], at: Size, byte: u8) {
  require decode(sound) is not none
  require at < sound.size and byte != sound[at] and damaged == sound.with_item_at(at, byte)

  claim decode(damaged) is none

  if at < checksum_at { crc.crc32_shows_change(0, sound[..checksum_at], at, byte) }

  // Otherwise it's the checksum that changed, or the last byte.
  prove if checksum_at <= at < size - 1 {
    damaged[..checksum_at] == sound[..checksum_at]
      and damaged.load_le32(checksum_at) != sound.load_le32(checksum_at)
  }
}
