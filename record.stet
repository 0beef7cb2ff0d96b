// The bytes of a saved record. They're the same on every processor:
//
//     0..352    44 figures of 8 bytes each, starting with the record's number
//     352       the version of this layout
//     353..357  the CRC-32 of all of the above
//     357       byte 0 again
//
// Numbers are little-endian, so both ends hold the low byte of the record's number. The record that
// it's written over has another, so a write that stops partway leaves ends that differ. The
// checksum alone would miss one such write in four billion.

part proofs/record

import crc
import ./curve
import ./sale
import ./shutoff
import ./totals
import ./units { Figure }

// Kiosks keep records, so a change to the figures or their order needs a new version.
const version = 1

const coasting_at = 8
const shutoff_at = coasting_at + 8
const curve_at = shutoff_at + 8 * shutoff.figure_count
const totals_at = curve_at + 8 * curve.figure_count
const sale_at = totals_at + 8 * totals.figure_count
const version_at = sale_at + 8 * sale.figure_count
const checksum_at = version_at + 1
pub const size = checksum_at + 5

pub type Slot = first | second

// What the kiosk has to store, and where.
pub data Record { bytes: [u8; size], number: Int, slot: Slot }

// Each part of the driver says what its own figures mean.
pub data Contents {
  number: Figure,
  coasting: Figure,
  shutoff: shutoff.Figures,
  curve: curve.Figures,
  totals: totals.Figures,
  sale: sale.Figures,
}

pub fn encode(contents: Contents) -> Record {
  claim holds(result.bytes, contents) and result.number == contents.number
  claim (result.slot is :first) == (contents.number % 2 == 1)
  claim never panics

  var bytes = [u8(0); size]
  bytes.store_le64(0, u64(contents.number))
  bytes.store_le64(coasting_at, u64(contents.coasting))
  store(edit bytes, shutoff_at, contents.shutoff)
  store(edit bytes, curve_at, contents.curve)
  store(edit bytes, totals_at, contents.totals)
  store(edit bytes, sale_at, contents.sale)
  bytes[version_at] = version
  bytes.store_le32(checksum_at, crc.crc32(0, bytes[..checksum_at]))
  bytes[size - 1] = bytes[0]

  slot: Slot = if contents.number % 2 == 1 { :first } else { :second }
  Record { bytes, number: contents.number, slot }
}

// Returns none if the bytes are damaged. Whether the figures make sense is left to the caller.
pub fn decode(bytes: [u8]) -> Contents? {
  claim if result is some(contents) { holds(bytes, contents) }
  claim every contents: Contents {
    if holds(bytes, contents) { result == contents }
  }

  claim never panics

  if not is_intact(bytes) { return none }
  Contents {
    number: try Figure.of(bytes.load_le64(0)),
    coasting: try Figure.of(bytes.load_le64(coasting_at)),
    shutoff: try load<shutoff.figure_count>(bytes, shutoff_at),
    curve: try load<curve.figure_count>(bytes, curve_at),
    totals: try load<totals.figure_count>(bytes, totals_at),
    sale: try load<sale.figure_count>(bytes, sale_at),
  }
}

fn is_intact(bytes: [u8]) -> Bool {
  bytes.size == size
    and bytes[size - 1] == bytes[0]
    and bytes[version_at] == version
    and bytes.load_le32(checksum_at) == crc.crc32(0, bytes[..checksum_at])
}

fn store(edit bytes: [u8; size], at: Size, figures: [Figure]) {
  require at + 8 * figures.size <= size

  claim has_figures(bytes, at, figures)
  claim every i in 0..at { bytes[i] == (old bytes)[i] }

  for i, figure in figures { bytes.store_le64(at + 8 * i, u64(figure)) }
}

fn load<n>(bytes: [u8], at: Size) -> [Figure; n]? {
  require at + 8 * n <= bytes.size

  claim (result is not none) == every i in 0..n { bytes.load_le64(at + 8 * i) < 1 << 63 }
  claim if result is some(found) { has_figures(bytes, at, found) }

  var figures: [Figure; n] = [0; n]
  for i in 0..n { figures[i] = try Figure.of(bytes.load_le64(at + 8 * i)) }
  figures
}

// The claims are written in these terms, which are never compiled.

pub spec fn holds(bytes: [u8], contents: Contents) -> Bool {
  bytes.size == size
    and bytes[size - 1] == bytes[0]
    and bytes[version_at] == version
    and bytes.load_le32(checksum_at) == crc.crc32_of(0, bytes[..checksum_at])
    and bytes.load_le64(0) == contents.number
    and bytes.load_le64(coasting_at) == contents.coasting
    and has_figures(bytes, shutoff_at, contents.shutoff)
    and has_figures(bytes, curve_at, contents.curve)
    and has_figures(bytes, totals_at, contents.totals)
    and has_figures(bytes, sale_at, contents.sale)
}

spec fn has_figures(bytes: [u8], at: Size, figures: [Figure]) -> Bool {
  at + 8 * figures.size <= bytes.size
    and every i in 0..figures.size { bytes.load_le64(at + 8 * i) == figures[i] }
}
