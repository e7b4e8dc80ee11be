// Power can fail during a write, and the firmware's description can change.

import ../../gauge { Gauge }
import ../../pack { Pack }
import ../../record { Record, Refusal, record_size }
import ../../samples { lead_acid }
import ../rickshaw { after_a_fare, after_a_hill }

fn refusal(record: Record, pack: Pack = lead_acid()) -> Refusal? {
  _ = Gauge.resume(pack, record, 600, 90, :parked) catch why { return why }
  none
}

test "a record with any one bit changed is damaged" {
  whole = after_a_fare().gauge.save()
  expect refusal(whole) is none
  for bit in 0..record_size * 8 {
    var record = copy whole
    record.bytes[bit / 8] ^= 1 << (bit % 8)
    expect refusal(record) == :damaged
  }
}

test "a blank record is damaged" {
  expect refusal(Record { bytes: [each<u8>(0, 255); record_size] }) == :damaged
}

test "a record that was only partly written over another is damaged" {
  (first, second) = (after_a_fare().gauge.save(), after_a_hill().gauge.save())
  for size in 0..=record_size {
    var torn = copy second
    torn.bytes[..size].copy_from(first.bytes[..size])
    expect refusal(torn) == if torn == first or torn == second { none } else { :damaged }
  }
}

test "a record that was saved under another description is refused as that" {
  smaller = Pack { ..lead_acid(), min_capacity_mah: 89_000 }
  expect refusal(after_a_fare().gauge.save(), smaller) == :other_pack
}

test "a resume refuses a bad description, as a new gauge does" {
  bad = Pack { ..lead_acid(), min_capacity_mah: 0 }
  expect refusal(after_a_fare().gauge.save(), bad) == :bad_pack(:capacity)
}

test "a damaged record is refused even with no clock" {
  blank = Record { bytes: [0; record_size] }
  expect Gauge.resume(lead_acid(), blank, none, 90, :parked) fails :damaged
}
