// A model of the kiosk's storage, for the laws about power cuts.

part of proved

// A write goes from the first byte to the last, and may stop anywhere.
type Slots { first: [u8; record_size], second: [u8; record_size] }
pub type Written = Int where 0 <= it <= record_size

// Whether one slot has this driver's record, if it has made one, and the other awaits the next.
spec fn Slots.keep(self, saved: Dispenser) -> Bool {
  next = saved.last_record + 1
  if next == 1 { return awaits(@first, 1) and awaits(@second, 2) }
  saved.has_room_to_count()
    and if next % 2 == 1 {
      awaits(@first, next) and saved.is_saved_in(@second)
    } else {
      awaits(@second, next) and saved.is_saved_in(@first)
    }
}

// Whether a slot is torn, blank or has the record from two before, and doesn't end as `next` will.
spec fn awaits(slot: [u8; record_size], next: Int) -> Bool {
  end = slot[record_size - 1]
  number = slot.load_le64(0)
  end != next % 256
    and (slot[0] != end or number is 0 | 0xffff_ffff_ffff_ffff or number == next - 2)
}

fn Slots.write(edit self, record: Record, written: Written) {
  match record.slot {
    :first => overwrite(edit @first, record.bytes, written)
    :second => overwrite(edit @second, record.bytes, written)
  }
}

fn overwrite(edit slot: [u8; record_size], bytes: [u8; record_size], written: Written) {
  claim if written == 0 { slot == old slot } else { slot[0] == bytes[0] }
  claim if written == record_size {
    slot == bytes
  } else {
    slot[record_size - 1] == (old slot)[record_size - 1]
  }

  slot[..written].copy_from(bytes[..written])
}
