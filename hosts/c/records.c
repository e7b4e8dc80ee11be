// Saves and resumes as firmware does, and then with bytes, times and currents that it never should.
#include "battery.h"
#include <stdio.h>
#include <string.h>

_Static_assert(sizeof(gauge_Record) == gauge_record_size && gauge_record_size <= 512, "a record's size");
_Static_assert(gauge_BreakKind_unknown == 0 && gauge_BreakKind_parked == 1 &&
               gauge_BreakKind_maybe_charged == 2 && gauge_BreakKind_charged == 3, "the kinds' numbers");

enum { CHECKED_BYTES = gauge_record_size - 8 };

static int failures;

#define EXPECT(condition) \
  if (!(condition)) failures++, printf("FAILED: %s, of a record\n", #condition)

static void feed(gauge_Gauge *gauge, int seconds, int milliamps, int meters_per_hour) {
  gauge_Reading reading = {
    .elapsed_ms = 1000, .milliamps = {true, milliamps}, .millivolts = {true, 49000 - milliamps * 3 / 100},
    .decicelsius = {true, 250}, .meters_per_hour = {true, meters_per_hour},
  };

  for (int i = 0; i < seconds; i++) {
    gauge_Estimate now = gauge_Gauge_update(gauge, &reading);
    EXPECT(0 <= now.low && now.low <= now.charge && now.charge <= now.high && now.high <= gauge_full);
    EXPECT(gauge_Gauge_advise(gauge, 1000, 1000).wh_per_km > 0);
  }
}

// Gives a record the right CRC-64, so that its damage gets past the checksum.
static void mend_checksum(gauge_Record *record) {
  uint64_t crc = UINT64_MAX;
  for (int i = 0; i < CHECKED_BYTES; i++) {
    crc ^= record->bytes.data[i];
    for (int bit = 0; bit < 8; bit++) crc = crc >> 1 ^ (crc & 1 ? 0xc96c5795d7870f42 : 0);
  }

  for (int i = 0; i < 8; i++) record->bytes.data[CHECKED_BYTES + i] = ~crc >> 8 * i;
}

static void check_forgeries(const gauge_Pack *pack, const gauge_Record *whole) {
  const uint32_t extremes[] = {0, 1, 600, UINT32_MAX / 1000 + 1, UINT32_MAX};
  uint64_t seed = 1;
  int accepted = 0, refused = 0;
  for (int i = 0; i < 100000 && failures == 0; i++) {
    gauge_Record record = *whole;
    for (int changes = 0; changes <= i % 4; changes++) {
      int at = (int)uniform(&seed, 0, CHECKED_BYTES);
      record.bytes.data[at] = (uint8_t)uniform(&seed, 0, 256);
    }

    mend_checksum(&record);
    gauge_U32OrNone seconds = {i % 7 != 0, extremes[i % 5]};
    gauge_BreakKind kind = i / 25 % 4;
    gauge_GaugeOrRefusal resumed = gauge_Gauge_resume(pack, &record, seconds, extremes[i / 5 % 5], kind);
    if (resumed.kind != gauge_GaugeOrRefusal_ok) {
      refused++;
      continue;
    }

    accepted++;
    feed(&resumed.ok, 5, 0, 0);
    feed(&resumed.ok, 3, 30000, 20000);
  }

  EXPECT(accepted > 10000 && refused > 10000);
}

// The driver pulls away with the very first reading after a night's charge.
static void check_charged(const gauge_Pack *pack, const gauge_Record *record) {
  gauge_U32OrNone night = {true, 28800};
  gauge_GaugeOrRefusal resumed = gauge_Gauge_resume(pack, record, night, 90, gauge_BreakKind_charged);
  EXPECT(resumed.kind == gauge_GaugeOrRefusal_ok);
  if (resumed.kind != gauge_GaugeOrRefusal_ok) return;

  feed(&resumed.ok, 1, 30000, 5000);
  gauge_Estimate now = gauge_Gauge_estimate(&resumed.ok);
  EXPECT(now.phase == gauge_Phase_tracking && now.low > 99 * gauge_percent);
}

int main(void) {
  const gauge_Pack *pack = &kinds[0].description;
  gauge_Gauge gauge = gauge_Gauge_new(pack).ok;
  feed(&gauge, 600, 0, 0);
  feed(&gauge, 60, 30000, 20000);
  feed(&gauge, 10, 0, 0);

  gauge_Gauge before = gauge;
  gauge_Record record = gauge_Gauge_save(&gauge);
  EXPECT(memcmp(&gauge, &before, sizeof gauge) == 0);

  gauge_U32OrNone seconds = {true, 600};
  gauge_GaugeOrRefusal resumed = gauge_Gauge_resume(pack, &record, seconds, 90, gauge_BreakKind_parked);
  EXPECT(resumed.kind == gauge_GaugeOrRefusal_ok &&
         gauge_Gauge_estimate(&resumed.ok).charge == gauge_Gauge_estimate(&gauge).charge);

  resumed = gauge_Gauge_resume(&kinds[1].description, &record, seconds, 90, gauge_BreakKind_parked);
  EXPECT(resumed.kind == gauge_GaugeOrRefusal_failed && resumed.failed.kind == gauge_Refusal_other_pack);

  static const gauge_Gauge zeroed;
  gauge_Record of_zeroed = gauge_Gauge_save(&zeroed);
  resumed = gauge_Gauge_resume(pack, &of_zeroed, seconds, 90, gauge_BreakKind_parked);
  EXPECT(resumed.kind == gauge_GaugeOrRefusal_failed && resumed.failed.kind == gauge_Refusal_damaged);

  check_charged(pack, &record);
  check_forgeries(pack, &record);
  return failures > 0;
}
