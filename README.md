# Rickshaw battery gauge
This library tells the driver of an electric rickshaw whether the battery will cover the next fare and the ride home.
Firmware in C gives it a description of the pack, and then regular readings of the current, the voltage, the
temperature and, if there is one, the speed. The gauge estimates the remaining charge, says how unsure it is, and
answers `go` or `charge_first` for a distance. It allocates nothing, and needs no clock or operating system.

## What the gauge shows
- **The needle** is the one figure to show the driver, and is called `charge`. It's kept steady, so that it doesn't
  plunge on a hill or bounce back at the next stop.
- **The two ends,** `low` and `high`, are the least and the most that the pack may hold. The span between them is
  called the range, and the wider it is, the less the gauge knows. Advice goes by the low end, and never by the needle.
- **The phase** says how far to trust the needle. A new gauge is `lost`, and its needle means nothing until a few
  seconds of a resting pack's voltage have set it. It's then `settling`, and the needle jumps with the voltage. Once
  the rickshaw drives off or has rested for five minutes it's `tracking`, and the needle follows the count of the
  current that has flowed. Half an hour without a believable current makes it `lost` again.
- **Each sensor** is reported as `good`, as `missing`, or as `wild` if its reading isn't believed. `agreement` says
  whether the voltage agrees with the count.
- **The plan** is the Wh/km that the next trip is expected to take, which is learned from recent driving. **The
  distance on offer,** `range_meters`, is the longest fare and ride home that would get `go`.

## Using it
Build the library from this folder. That writes gauge.h, which documents every field, and the files to link.

    stet release gauge.stet --lib c --freestanding -o dist/c

This program describes a pack, gives the gauge twenty minutes of readings at a stand, and asks about a fare.

```c
#include "gauge.h"
#include <stdio.h>

int main(void) {
  gauge_Pack pack = {
    .min_capacity_mah = 90000, .max_capacity_mah = 100000, .min_charge_efficiency_percent = 80,
    .instant_micro_ohms = 30000, .slow_micro_ohms = 15000, .recovery_seconds = 90,
    .max_discharge_milliamps = 90000, .max_charge_milliamps = 20000, .reading_interval_ms = 1000,
    .current_tolerance_milliamps = 200, .voltage_tolerance_millivolts = 150,
    .voltage_noise_millivolts = 50, .usual_wh_per_km = 50, .usual_km_per_hour = 20,
  };
  for (int i = 0; i < gauge_curve_points; i++) pack.rest_millivolts.data[i] = 46000 + 250 * i;

  gauge_GaugeOrBadPack made = gauge_Gauge_new(&pack);
  if (made.kind != gauge_GaugeOrBadPack_ok) return 1;  // made.failed says which part is wrong.
  gauge_Gauge gauge = made.ok;

  // Update at every interval, even when parked or charging. Leave out a sensor that didn't answer.
  gauge_Reading reading = {
    .elapsed_ms = 1000, .milliamps = {true, 0}, .millivolts = {true, 49000},
    .decicelsius = {true, 250}, .meters_per_hour = {true, 0},
  };
  for (int second = 0; second < 1200; second++) gauge_Gauge_update(&gauge, &reading);

  gauge_Estimate now = gauge_Gauge_estimate(&gauge);
  gauge_Advice advice = gauge_Gauge_advise(&gauge, 8000, 5000);  // The fare and the ride home, in m.
  printf("%.0f%% (%.0f to %.0f): %s\n", (double)now.charge / gauge_percent,
         (double)now.low / gauge_percent, (double)now.high / gauge_percent,
         advice.verdict == gauge_Verdict_go ? "go" : "charge first");
}
```
Saved as main.c, that prints `60% (57 to 64): go`:

    cc -O2 -Idist/c main.c dist/c/gauge_rt.c dist/c/libgauge.a -o dist/main && dist/main

The firmware gives the length of the ride home, from the drop-off to where the driver can charge. It may leave the
speed out, but the gauge then misses more faults, as the known limits below explain.

A static gauge stays zeroed if its description was refused. It's then `lost` at 0%, with ends of 0 and 100%,
every sensor missing and no distance on offer, whatever it's given.

Never pass an old value again in place of one that didn't arrive. A whole reading that repeats itself,
speed and all, can look just like a parked rickshaw.

## Saving and resuming
The time for which the gauge is off is called a break. To carry on after one, the firmware stores a record of 512
plain bytes. Save one at any time, and always as the key is turned off.

```c
// Store this with the time. Power can fail during a write, so keep the one before it too.
gauge_Record key_off(const gauge_Gauge *gauge) { return gauge_Gauge_save(gauge); }

// `seconds` is the time since the save, or {false, 0} with no clock.
bool key_on(gauge_Gauge *gauge, const gauge_Pack *pack, const gauge_Record *record,
            gauge_U32OrNone seconds, gauge_BreakKind kind) {
  uint32_t off_milliamps = 90;  // The most that's drawn while off, with the pack's self-discharge.
  gauge_GaugeOrRefusal resumed = gauge_Gauge_resume(pack, record, seconds, off_milliamps, kind);
  if (resumed.kind == gauge_GaugeOrRefusal_ok) {
    *gauge = resumed.ok;
    return true;
  }

  // resumed.failed.kind is gauge_Refusal_damaged, gauge_Refusal_other_pack or gauge_Refusal_bad_pack.
  gauge_GaugeOrBadPack made = gauge_Gauge_new(pack);
  if (made.kind == gauge_GaugeOrBadPack_ok) *gauge = made.ok;
  return made.kind == gauge_GaugeOrBadPack_ok;
}
```
The kind of break covers all the time since the record was saved. Give the first one that you're sure of:

| `gauge_BreakKind_` | When | The low end falls by | The high end rises by |
|-|-|-|-|
| `parked` | It was saved at key-off, and you know that no charger has been on | the current while off | nothing |
| `charged` | It was saved at key-off, and the charger has since reported that it finished | the current while off, from 100% | all the way to 100% |
| `maybe_charged` | It was saved at key-off | the current while off | the charging limit |
| `unknown` | It may have been driven since, as after a reset, or if the record isn't the latest | the discharge limit | the charging limit |

Each of those is what that current could move in the smallest pack. Any other value for the kind stops the
program. With no seconds you get a new gauge that keeps only the plan. A swapped pack needs a new gauge.

The plan and the phase carry over, so the driver can pull away at once. An unknown break is a gap in the
readings, and half an hour of it leaves the gauge `lost`. After five minutes of any other kind, the needle
jumps if the voltage rules it out before the rickshaw moves. So with a reading each second, a night's charge
shows within ten seconds.

Give `charged` only on the charger's own report that it filled the pack during this break, and not because it
was plugged in or its current stopped. The gauge then doesn't wait for the voltage. It's `tracking` whatever its
phase was, with the needle halfway between the new ends. The low end and the distance on offer only rise at the
first reading with a believed current, so update before you ask for advice. **A false report can be believed until
the voltage contradicts it.** The break counts as `maybe_charged` if the charging limit couldn't have brought the
saved high end to 100% in that time. So does one that ends within five minutes of driving, or of a gap that could
have hidden some.

Count the first reading's `elapsed_ms` from the resume. Until then every sensor is missing, so advice plans
for 0 C or colder. Saving and resuming each take about 6 KB of stack.

## The simulated days
The C program in hosts/c/ drives made-up lead-acid, LFP and NMC packs, whose true charge is known, through
twelve-hour days with hills, traffic and charging stops. The first command below builds it and checks 2,550 days, with
healthy sensors, with faults in each of the four, with a restart on the move, and with the key turned off.

    test/hosts.sh
    dist/demo lfp 7            # One day's diary, for a pack and a seed.
    dist/demo nmc 3 silence    # The same, with an hour of faulty sensors. `dist/demo help` lists faults.
    dist/demo lfp 7 healthy switches-off
    dist/check lfp 400         # A longer check of one pack, with 400 days for each fault.
    slow/days.sh               # The same for all three, which takes about ten minutes.

With healthy sensors the needle is about 1% from the truth on average, and the range is about 7 to 11% wide.

A driver who switches off at every wait and for charging, and turns the key ten seconds before each ends, is
refused about as often as one whose gauge stays on. These are the same 100 days for each pack. Nobody was left
short, or refused with over 40% to spare.

| Pack | Refused, staying on | Refused, switching off | Taken, staying on | Taken, switching off |
|-|-:|-:|-:|-:|
| Lead-acid | 146 | 146 | 1,732 | 1,730 |
| LFP | 121 | 120 | 1,836 | 1,828 |
| NMC | 163 | 163 | 1,707 | 1,705 |

## How it works
The gauge's filter keeps bounds, and not a mean and a variance, so an error in the voltage curve can't average into
false confidence. `Estimator.update` in gauge.stet takes each reading through these steps.

1. It screens the reading (sensors.stet), and treats what can't be true as missing until that has passed. The current
   and the voltage have to move together (crosscheck.stet), and can't both stand still through a drive (freeze.stet).
   The temperature and the speed can't jump (thermometer.stet, speedometer.stet).
2. It counts the current, which moves the range and slowly widens it (tracker.stet, charge.stet).
3. It notes any driving, which keeps the needle steady for the next five minutes (flow.stet).
4. While the pack is idle, its voltage narrows the range again, allowing for sag and cold (voltmeter.stet, model.stet).
5. It learns the plan (consumption.stet), which includes what's drawn at stops of under five minutes (stop.stet).

Advice takes the low end, less a 5% reserve and more in the cold, and spends it at the plan plus 30% (advice.stet).
A record holds the estimator with a checksum (record.stet, saved.stet), and each part allows for the break in its own
way (resume.stet, breaks.stet). NOTES.md has the finer rules.

**A load** is a current that's taken for the motor's, in every rule. It's one above the least of 4.5 A, half
of what usual driving draws, and what would empty the smallest pack in 20 hours. The first two are never
taken as less than the current sensor's tolerance plus 1 A, so that a parked rickshaw isn't under load.
A lone current beyond the pack's limits is no load. It's lone if the readings on each side of it show neither a
load nor another such current. The pack is **idle** when there's no load, and no charger that would fill the smallest
pack in under 20 hours.

## What's proved
`stet prove` shows that the rules below hold for every input. The claims are in gauge.stet, rules.stet, resume.stet,
promises.stet and sensors.stet, and on each step of the filter. Three gaps run through these rules:
- They take the gauge's word for which readings are good. Spotting a false reading that's within range, and
  believing a true one, are only tested. A sensor that fools the gauge can still leave a driver short.
- The rules on breaks start from the saved state, which always fits in a record. That `resume` reads it back
  unchanged, and passes on the seconds, current and kind that it was given, is only tested.
- A resume with no seconds makes a new gauge. Its needle drops to 0% and then jumps, even just after a hill.

### Advice
- **`go` means that the low end covers the trip.** Less a reserve, it holds 30% more energy than the fare and the
  ride home take at the planned Wh/km. The reserve is 5%, and a further 0.6% for each degree below 20 C. Without
  a good temperature, that's for 0 C or the last good one if it was colder. A fare that fits with a milliamp-hour
  to spare always gets `go`.
- **The planned Wh/km follows what was used.** It's at least three quarters of the usual figure, and at least
  each of two averages, over 5 and 25 km, that take in every believed load. After d km with the motor pulling all
  the way at some Wh/km or more, it's at least d / (d + 5) of that. Bad readings between don't undo this, but
  their distance doesn't count. That the plan keeps up with traffic that stops, leaves out waits and isn't
  needlessly high is only tested.
- **A missing or wild speed can't undercut the plan,** which stays at or above its value when the motor
  last pulled with a good speed. With no believed load, the plan doesn't fall whatever the speed reads.

### The needle
The needle is always between the two ends. These rules hold it steady, but not the low end or the distance on offer,
which can drop at once.
- **No plunge.** Under load, the needle falls by no more than the measured current took from the smallest
  pack described, whatever the voltage does. With no believable current, it falls by at most 0.25% a minute.
  While `tracking`, and for five minutes after a load, it falls at most 1% a minute faster than the current
  explains. The one exception is the jump after a long break, which never comes within five minutes of a load.
- **No bounce.** For five minutes after any reading that shows a load, the needle rises by no more than the
  measured current put into the smallest pack. That holds in every phase, and for an overload of two readings
  or more. It doesn't hold for a load that the gauge never saw, or for a lone current beyond the pack's limits.

### The range
The first two rules are about one step each. That the whole filter keeps the true charge in the range is only tested.
- **Counting the current keeps the true charge in the range,** for any pack that fits the description. A believed
  current has to be within the sensor's tolerance plus 2%, and any other within the pack's limits. Nothing else
  moves the range under load, with no good voltage, or on a charger that would fill the smallest pack in under
  20 hours.
- **Narrowing the range by the voltage keeps it there,** if the pack's rested voltage is within the bounds that
  the gauge worked out for it. Working those out from sag, cold and sensor error, over a few readings, is only
  tested.
- **It admits knowing less.** A sensor that's left out, or a current that's over two intervals late, is reported
  as missing. A reading that's out of range is reported as wild. While the current is missing or wild, both ends
  move outward until they reach empty and full. While the voltage is, the range widens unless an end is at empty
  or full. The one exception is when the low end rises after a charged break.
- **A dropped reading doesn't clear a stuck sensor.** Once the current or the voltage is seriously doubted as stuck,
  a reading in which it's missing or out of range leaves it so, and neither of the two is believed. That the doubt
  outlasts a spike or a break, and the same for a frozen pair or a stuck speed, is only tested.
- **A high voltage can't outbid the current,** once the gauge has believed a load, or an inflow of over 1 A more
  than the sensor's tolerance. The needle and the low end then stay at or below the most that counting allows,
  though the high end may show 100%. That a higher voltage replaces a low start before then is only tested.

### Breaks
- **A break keeps the true charge in the range,** if it was as the firmware said, and moves neither end outward by
  more than that takes. A parked or maybe charged one leaves the needle and the phase as they were.
- **A charged break goes on from a full pack.** The gauge is `tracking`, and the high end is 100%. From the first
  believed current, the low end goes on from 100% less what could be drawn while off. The needle is halfway between
  those two at once. If the break counts as maybe charged, the needle and the phase stay, and the low end doesn't rise.
- **A break gains no distance.** Until the first reading, the low end and the distance on offer are no higher, and
  the plan is the same.

### Descriptions and crashes
- A description is refused if its current sensor's zero could make a resting pack look loaded or wild. In any
  that's accepted, usual driving is a load, if it draws over 1 A more than that sensor's tolerance.
- No description, reading, distance, record, time or current crashes the gauge, even one that has no description.
  That zeroed memory reads as such a gauge is only tested, from C.

## What's only tested
`stet test --scripts` runs the tests and the simulated days. Each module's own tests are beside it. Those of the whole
gauge are in gauge.tests and tests/, with faulty sensors in tests/faults/ and turns of the key in tests/breaks/. They
check the following, which isn't proved. None of it has met a real battery.
- The whole filter keeps the true charge in the range, on generated drives, on packs at the limits of their
  description and on the simulated days.
- The gauge is accurate, refuses few fares needlessly, and leaves no simulated driver short.
- Sensors within their described error and noise are believed, and false speeds don't pass for a freeze.
- A frozen current, one that sticks on a charger and a speed that sticks in traffic are found out.
- The gauge recovers from a spike, a glitch, a silence or skipped readings, and a lone impossible current doesn't hide
  a charge.
- A damaged record or another description's is refused, each by a 64-bit checksum. A record's layout has only grown
  at its end, so older ones still resume.
- After a break the needle jumps to the voltage, healthy sensors are believed and stuck ones are still doubted. The
  break counts as rest or as a gap.

## Known limits
None of the days that the script simulates leaves a driver short, but they do show many of these.

### Limits that can leave a driver short
- **The range is only as honest as the description.** A pack that has worn below `min_capacity_mah` holds less than
  the gauge offers, so set that low.
- **A sensor that sticks or shifts to a believable value can be believed.** With a fault that lasts an hour, the
  simulated days fail if the low end is more than 8% above the truth with a voltage that's stuck or 1.5 V high, 6% with
  a stuck current, 4% with one that's 3 A low, or at all with any other fault. With both frozen it's 8%, or 20% if they
  froze on a charger. Those figures are for a voltage with 60 mV of noise, and the more noise that's described, the
  harder it is to spot a fault. A voltage that stayed 1.5 V high all day left a driver short on 6 days in 120.
- **A stuck voltage that flickers by 1 mV is believed again at a long stand.** After a long drive, the gauge then
  offered 52 km on a true 21%. One spike can also clear the doubt about a stuck sensor if there's nothing to compare it
  with, as straight after a break.
- **A voltage that goes wrong while the gauge is off is believed,** since nothing can be compared across a break.
  With one that was stuck or 1.5 V high for an hour, the low end was up to 28% above the truth on the days with the key
  turned off. A new gauge likewise believes any higher voltage that lasts, until it has seen a load or a charger.
- **Without a working speedometer, a frozen current and voltage aren't found out,** and nor is a stuck current with no
  voltage. A freeze left such a driver short on 40 days in 120. It only shows once the rickshaw is driven, and speeds
  that are wild, or over 30 seconds apart, show nothing.
- **A current that sticks on a charger is believed until the low end passes all that the voltage allows.** On the
  example's curve, with an accurate voltage, that's under 6% too high. A flat curve hides much more. With one that's
  flat from 20% to 80%, the low end reached 80% on a true 34%, and on the simulated LFP packs it was up to 24% too high.
  - With no voltage it's never found out, and with a frozen one it may never be. With no thermometer or many dropped
    currents it takes longer.
  - If the false current flickers, or is gentle enough to count as idle, it's only reported for a while each time that
    the low end passes the voltage. The low end is still held down, but a flickering one takes the needle up.
  - A current that's stuck from the start can let a charger pass for a fuller pack, if that's plugged in within ten
    minutes and the curve is flat.
- **A false report of a finished charge is believed until the voltage contradicts it,** which takes four idle readings.
  That can follow a power cut in a long break. If the rickshaw has driven off by then, or the break was under five
  minutes, the low end still drops at once, but the needle only by 1% a minute. A gauge whose saved high end was
  already 100% can't tell that a break was too short.
- **The plan can be too low.** It's an average, so it lags. The last 5 km can have taken up to 1.6 times the plan, and
  more after a restart or a spell with no believed current. The 30% margin and the reserves covered that on the
  simulated days. A restart with no record takes the plan back to the usual figure.
  - With no speedometer the usual speed is supposed, so slow, heavy going is planned too low. A speedometer that always
    reads high, as with a wrong wheel size, also looks like an easy road.
  - Lights and fans that come to a load look like driving in a jam, if there's no speedometer or if they draw over half
    of what usual driving does. The description has no field for them.
  - Driving that draws less than a load looks like coasting. After five minutes of it the speed is called wild, and
    it's left out of the plan. That matters most with a coarse current sensor.
- **A first temperature that's falsely warm hides the cold.** It's believed, and the true ones after it are wild. A
  pack at -15 C whose thermometer wakes at 85 C is planned for as 0 C for about a quarter of an hour.

### Limits that can send a driver to charge needlessly
- **A new gauge starts from the voltage,** and so does one after a long gap or unknown break, or a restart with no
  record or no clock. On a flat curve such as LFP's, that leaves it very unsure until the pack nears either end. If it
  starts on the move, it's `lost` and refuses fares until it has stood for five minutes. If it's made at a stop just
  after a hill, it shows too little at first, and climbs while it's `settling`.
- **A pack that rests above its curve,** as on a float charger, is only reported as `voltage_says_more`. A new gauge
  stays `lost` and offers nothing, though the pack is full.
- **A voltage that reads low can leave the gauge too low until the next charge,** since a true voltage above the count
  is only reported. That goes for one at key-on, and for one that a new gauge drives off on. With a voltage that's
  1.5 V low, the high end was as much as 35% below the truth. A dip of ten seconds just before or after a charged break
  can lose most of that charge.
- **A charge that isn't reported may be slow to show.** It only shows at once if the voltage rules out the needle,
  which may not happen with a small charge, a flat curve or no thermometer. Then, or if the rickshaw moves within four
  readings, the needle and the low end climb by 1% a minute at rest. Creeping counts as driving off, and so does a
  parked speedometer that flickers above zero.
- **A healthy current and voltage can stay in doubt while one of them reads exactly the same.** The range widens
  meanwhile, until no fare is offered. A sensor that sticks and then goes silent does the same until it gives another
  value.
  - They're doubted until the current changes if a glitch in the voltage doesn't end where the voltage was seen at that
    stop. So they are if a new gauge's voltage jumps after its first ten minutes, which may be a charger that a stuck
    sensor has missed.
  - After a glitch of over six seconds in the current, they're doubted until the voltage changes.
  - A parked speedometer that shows five minutes of likely, changing speeds of 5 km/h or more, beside a perfectly steady
    current and voltage, is taken for a freeze. Both are then wild until either changes.
- **A thermometer that's absent, failed or falsely cold costs distance.** Without one, the range is wider and advice
  plans for 0 C. One that fails to -40 or 85 C is believed in the end, and the healthy current and voltage are called
  wild in its place. One reading of -40 C at key-on cuts 30 km on offer to 9 for about ten minutes.
- **A sensor that's left out of many readings costs distance too.** Dropped currents wear a parked gauge down, and a
  current in only one reading in three never finds the pack. A sparse temperature makes the advice flicker. A sparse
  speed loses most of each coast, and takes that many times longer to be found stuck, or to be believed again after a
  spike.
- **A speed can be misjudged at a stand.** Fans that come to a load, with a speed that flickers above zero, look like
  very hard going and raise the plan. A speed that stays exactly the same is called wild after 30 seconds in all at
  odds with the motor, even if it's true. Short loads in a long wait can do that, and so can short coasts with a coarse
  speedometer.
