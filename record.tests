import ./charge { Level }
import ./samples { lead_acid }

test "a record gives back what was saved" (pack: Pack, state: Int) {
  expect Record.of(pack, state).open<Int>(pack) == state
}

fn reread<From: Saved, To: Saved>(value: From) -> To {
  Record.of(lead_acid(), value).open<To>(lead_acid())
}

test "a description that differs in any one number is another pack's" {
  var numbers = reread<Pack, [Int; 34]>(lead_acid())
  numbers[each(0..34)] += 1
  other = reread<[Int; 34], Pack>(numbers)
  expect Record.of(lead_acid(), 1).open<Int>(other) fails :other_pack
}

test "a record with a good checksum is still refused if its state can't be true" {
  expect Record.of(lead_acid(), -1).open<Level>(lead_acid()) fails :damaged
}

test "a record with another layout is refused as damaged" {
  var record = Record.of(lead_acid(), 1)
  record.bytes[0] = layout + 1
  record.bytes.store_le64(saved.capacity, crc.crc64(0, record.bytes[..saved.capacity]))
  expect record.open<Int>(lead_acid()) fails :damaged
}
