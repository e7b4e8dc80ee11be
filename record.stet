// The bytes that the firmware keeps while the rickshaw is off. They hold a header, the gauge's
// state, zeros, and at the end a checksum of all that.

must not panic

import crc
import ./pack { BadPack, Pack }
import ./saved { Reader, Saved, Writer }

export const record_size = 512

// Plain bytes, which can be copied to any storage and back.
pub data Record { bytes: [u8; record_size] }

pub const blank = Record { bytes: [0; record_size] }

// Why a gauge wasn't resumed.
pub type Refusal =
  // The record is damaged or blank, or came from a zeroed gauge.
  | damaged
  // It was saved under a description that differs in some field.
  | other_pack
  // The description is one that `Gauge.new` refuses.
  | bad_pack(BadPack)

// Raise this when a saved type's fields change, so that older records are refused and not misread.
// A new last field doesn't need that, if zero is the right value for them.
const layout: u8 = 1

// A whole description wouldn't fit beside the state, so its checksum stands for it.
data Header is Saved { layout: u8, pack_checksum: u64 }

pub fn Record.of<State: Saved>(pack: Pack, state: State) -> Record {
  proved require Header.max_size() + State.max_size() <= saved.capacity

  var writer = Writer {}
  Header { layout, pack_checksum: checksum_of(pack) }.write(edit writer)
  state.write(edit writer)

  var record = blank
  record.bytes[..saved.capacity].copy_from(writer.bytes)
  record.bytes.store_le64(saved.capacity, crc.crc64(0, writer.bytes))
  record
}

// Returns the state that was saved under this description.
pub fn Record.open<State: Saved>(self, pack: Pack) -> State fails Refusal {
  contents = @bytes[..saved.capacity]
  if crc.crc64(0, contents) != @bytes.load_le64(saved.capacity) { fail :damaged }

  var reader = Reader { rest: contents }
  header = Header.read(edit reader) else fail :damaged
  if header.layout != layout { fail :damaged }
  if header.pack_checksum != checksum_of(pack) { fail :other_pack }
  State.read(edit reader) else fail :damaged
}

fn checksum_of(pack: Pack) -> u64 {
  var writer = Writer {}
  Saved.write(pack, edit writer)
  crc.crc64(0, writer.bytes)
}
