# Reviews

## 2027-01-07, at 4ac5723
Two bugs. Everything here was seen from C, through the released library. Unless it says otherwise, the pack is
README.md's, with a true 90 Ah, at 25 C. Readings come each second and are true, sag included, except that the
voltage flickers by 1 mV and a moving speed by 0.1 km/h. Each run starts with 20 minutes of standing at 0 A.

### Bug 1: one dropped reading makes a stuck sensor believed, and the driver is left short
**Input.** Start at 90%. From then on the voltage reads exactly 50,500 mV. Drive for 150 minutes at 20 km/h,
drawing 40 A and 10 A by turns for 30 s each. Stand for a minute, *leave the voltage out of one reading,* and stand
for 15 minutes more. The pack holds 20.6%.

**Right answer.** The current and the voltage stay `wild`, and no fare gets `go`. That's what happens if no reading
is left out: `lost`, 0 to 100%, 0 km. NOTES.md says that after a serious mismatch both are wild "for as long as one
of them stays exactly unchanged", and the voltage never gave another value. By rule 5, a missing reading can't make
the gauge surer.

**What it did.** Five minutes after the dropped reading, every sensor is `good` and 28.6 km is on offer. Ten minutes
later it's `tracking` at **90.0% (86.2 to 95.3), and says `go` to 52 km. The pack is empty after 15 km.**

The same happens:
- after a break, or with one out-of-range voltage in place of the missing one, or with a voltage that's only read
  in every second reading.
- with a fault of just an hour (45 minutes of that drive, then the stand). The low end is 86.0% and the truth is
  69.2%, where README.md's figure for an hour's stuck voltage is 8% too high.
- with a stuck current. Start at 40%, with the current stuck at 0. Drive as above for 30 minutes, stand for ten, and
  charge at 20 A for 16, leaving the current out once after the first minute. It shows 49.3% (46.2 to 55.4), all
  `good`, and offers 26 km on a true 32.0%. With nothing left out, both are `wild` and it offers none.

### Bug 2: ten wild speeds at a stand make it refuse every fare on a pack at 80%
**Input.** Stand at 80%, with healthy sensors that read a steady 0 A and 50,000 mV, as a converter with 100 mV steps
would. The speed is 0, except that once a minute, ten times, one reading says 999 km/h. Stand for an hour more.

**Right answer.** Only the speed is `wild`, and 45.8 km stays on offer, as it does if the voltage flickers by 1 mV.
NOTES.md calls the other two frozen only after "five minutes of driving at a changing speed". This was ten seconds
of a speed that the gauge itself reported as wild. Rule 6 says not to send a driver to charge with plainly enough.

**What it did.** At the tenth spike the current and the voltage turn `wild`. Half an hour later the gauge is `lost`
and offers 13.8 km, and after an hour it's at **0 to 100% and offers 0 km.** Eight more hours and a turn of the key
don't clear it. Ten seconds' driving and five minutes' rest do. Ten one-second blips of 8 km/h do the same harm.

### For the owner to decide
These follow README.md or NOTES.md, so they aren't counted as bugs, but each can hurt a driver.

Offered too much, with no sensor reported as wild:
- **A voltage that's stuck but flickers by 1 mV** is believed again at any long stand. Bug 1's drive then ends at
  90% and 52 km on a true 20.6%, with no reading dropped. README.md only says "believed for a while".
- **A false `charged`.** On a pack at 15%, a driver who pulls away within three seconds is offered 60 km, and runs
  out after 9 km without a stop, with the needle at 85%. A four-second stop takes the offer to 0, but the needle
  still shows 69% half an hour later. With no voltage, the report is never contradicted. After a night that was
  `maybe_charged` and no reading, a `charged` break of 5 s is believed too.
- **A current stuck at 0, with no speedometer and a frozen or missing voltage.** After three hours' driving it
  offers over 50 km on a true 6.7%. README.md names the frozen voltage, but not the missing one.
- **A voltage that's 1.5 V high** from the start, or from a maybe charged break, shows 59 to 60% and offers 33 km
  on a true 30%. The last ticket keeps the second as a limit.
- **A jam with 5 A of fans and no speedometer** plans on 38 Wh/km while using 125, and offers 52 km.
- **A speedometer that reads double** plans on 38 Wh/km while using 73.
- **The plan lags.** At 44%, after a road that took 20 A, 23.0 km is offered. At 35 A the pack lasts for 22.9.
- **A pack that has worn to 50 Ah** is offered 52 km at 90%, and lasts for 44.

Sent to charge with plenty:
- **Parked for two hours with 5 A of fans,** and a speedometer that flickers to 1 km/h every 20 s. The plan goes from
  51 to 149 Wh/km, and 75% is offered 14 km, against 38 without the flicker. README.md only warns of a low plan.
- **A ten-second dip of 1 V just before key-off,** with a current that rests at exactly 0, spoils a true `charged`.
  The full pack is offered 12 km, and none an hour later, as both sensors are still wild.
- **A voltage that's 2 V low for the first ten seconds** spoils it too. After a short drive and an hour's rest,
  95.8% is shown as 56% and offered 21 km.
- **A full pack that rests 1 V above the curve,** as on a float charger. A new gauge offers nothing, and one that
  was saved at 15% and resumed as maybe charged offers 3 km, both after an hour.
- **One reading of 0.5 km/h at key-on** hides an unreported charge. Ten minutes later, 99.5% is shown as 25%. The
  last ticket keeps this as a limit.
- **Dropped currents wear a parked gauge down.** With one in five missing, 86% is shown as 63% after eight hours.

Other:
- After `charged`, advice before the first reading still uses the old low end (15 km, and then 40). The ticket
  doesn't ask for that wait. It's the first open question in NOTES.md.
- A kind of break that's none of the four stops the program, so firmware mustn't take it unchecked from storage.
- NOTES.md says that a new gauge shows 0% and refuses every fare until it has had four idle readings. After two
  hours on a charger it offers 16 km without one. That answer is safe, so the note may be what's wrong.

### Tried, and nothing found
- 4,000 random descriptions on three curves, with readings 10 ms to 10 s apart, and the true pack and sensors often at
  the limits of the description. Over 288 million readings and 47,000 true breaks of all four kinds, the truth never
  left the range, and no run had its current doubted in over 2% of its readings.
- Every flipped bit of a record, and a write that's cut short at every byte. All were refused.
- The longest break with the largest current, the extremes of each reading, and distances that add up past 32 bits.
- The build from before `charged` against this one, on 27 breaks of the other three kinds. The answers and the
  records were the same.

## 2027-01-07, a second look, at e0eba58
Four more bugs. The code is as it was above, and so are the pack, the readings and the 20 minutes at the start. This
review looked at the speedometer, the thermometer, chargers, the first reading after a break, and sensors that are
read at different rates. Everything was seen from C, through the released library. The current while off is 90 mA.

### Bug 3: a stuck speedometer is `good` for hours in stop-and-go traffic
**Input.** Start at 90%. For two hours, drive for 25 s at 30 A and 20 km/h, and stand for 25 s at 0 A, by turns.
All that time the speed reads (a) exactly 20,000 m/h, or (b) exactly 0. The pack then holds 56.7%, and the road has
taken 74 Wh/km.

**Right answer.** The speed is `wild`, the plan is 74, and 20.4 km is on offer. That's what happens in both cases if
each turn lasts 35 s. The speed was exactly the same for two hours, and at odds with the motor for one of them.
NOTES.md's 30 seconds may mean 30 in a row, but (a) breaks rule 5 and (b) breaks rules 5 and 6.

**What it did.** The speed was never `wild` in the two hours.
- (a) It plans on 40 Wh/km and **says `go` to 37.7 km. The pack is empty after 34.** Ten minutes at a stand get the
  speed called wild, but 38.6 km is then on offer.
- (b) It plans on 349 Wh/km and offers 4.3 km. **That plan stays once the speed is found out.** After an hour's
  cruise at 50 Wh/km and a `charged` night, the full pack is offered 8.6 km. Leaving the speed out from then on
  doesn't clear it, and nor does a resume with no seconds.

### Bug 4: a current that sticks on a charger fills the gauge, though the voltage never rises
**Input.** Use the resistances of hosts/c's LFP pack, which are 16,000 and 8,000 micro-ohms and 45 s. Start at 30%.
From then on the current reads exactly -20,000 mA. Charge at 20 A for ten minutes, until the mains fail, and stand for
eight hours. The voltage is healthy, and shows a pack that's resting at 33.7%.

**Right answer.** The gauge says that something is wrong, and offers no more than the pack holds, by rule 5. Twice
what the pack could take was counted in, and the voltage stayed flat. With README.md's resistances, the same input
ends `wild`, `lost` and at 0 km. README.md names this harm only for a current and a voltage that freeze together, and
otherwise says "believed for a while".

**What it did.** Both sensors are `wild` for 40 s and then `good`. After an hour the low end is 10% above the truth.
In the morning it's `tracking` and `agrees` at **100% (100 to 100), and says `go` to 60 km. The pack lasts for 30.**

README.md's own pack does it with a 6 A charger that runs for half an hour: 83% and 37 km, on a true 33%. So do
hosts/c's batteries from 20% at 25 C. The low end finished over 8% too high in 22 of 50 LFP packs at 25 A, in 20 of 50
NMC packs at 20 A, and in 10 of 50 lead-acid packs at 10 A.

### Bug 5: one impossible current at key-on hides a night's charge
**Input.** Start at 15%. Drive for 10 s at 10 A and 10 km/h, stand for 10 s, and save. Resume as `maybe_charged` after
28,800 s, on a pack that's rested at 99.5%. *The first reading says 999,000 mA,* where the limit is 90,000. Stand for
two minutes, drive for ten at 20 A and 20 km/h, and stand for ten.

**Right answer.** It shows 97.6% after the two minutes, and offers 54 km then and at the end. That's what happens if
the reading is -999,000 mA, or is left out. README.md says that a night's charge shows within ten seconds, and
NOTES.md that a wild reading only starts the four idle readings again. The rule against bouncing covers "any reading
that shows a load", but the gauge itself reports that the pack can't have given this one.

**What it did.** With every sensor `good` since that reading, it shows 15.0% after the two minutes. At the end it
**shows 16.5% and offers 6 km, on a true 95.8%.**

A new gauge at 80% refuses every fare for five minutes after such a first reading. With one every four minutes, it's
still `lost` and offers 0 km after eight hours at a stand. With -999,000 mA it offers 45.8 km.

### Bug 6: a speed that's read less often than the current has its times stretched
**Input.** The reading interval is 100 ms. The speed comes once a second, as from a GPS, and is left out of the other
readings, as README.md asks. Start at 90%.
- (a) Drive at 20 km/h, for a minute at 20 A and then at 10 A. As that minute ends, one speed says 999 km/h.
- (b) The speed reads exactly 0. For two hours, drive for 60 s at 30 A and 20 km/h, and stand for 60 s, by turns.

**Right answer.** By NOTES.md, (a) is wild for a minute, and (b) is wild after 30 seconds, which leaves a plan of 74
and 20.4 km on offer. Both happen if the speed is in every reading.

**What it did.** In (a) the true speeds are `wild` for **ten minutes,** or for 100 with a 10 ms interval. In (b) the
speed is never `wild`, the plan is 349, and **56.7% is offered 4.3 km.**

### For the owner to decide
These follow README.md or NOTES.md, or aren't ruled out by them, and aren't in the first review's list.

Offered too much:
- **Slow, heavy going with no speedometer,** and no fans. After two hours at 15 A and 10 km/h it plans on 40 Wh/km and
  offers 37.7 km, and the pack lasts for 34. README.md calls the speed optional, and doesn't warn of this.
- **One false temperature at key-on is believed, and the true ones after it are wild.** Some thermometers read 85 C as
  they power up. A pack at -15 C is then planned for as 0 C for about 16 minutes, and offered 24.8 km in place of 19.1.

Sent to charge with plenty:
- **The same with one reading of -40 C,** on a pack at 25 C. The offer is 7.5 km in place of 30.6, for ten minutes.
- **A thermometer that fails to -40 or 85 C** is `good` within 15 minutes, and the healthy current and voltage are
  called wild in its place. After 45 minutes of traffic, 76% is `lost` and offered under 5 km.
- **A healthy speed that's in one reading in ten** loses most of each coast. On a road that's half coasting and takes
  50 Wh/km, the plan is 87, and the offer is 21.6 km in place of 36.8.
- **A healthy temperature that's in one reading in ten** makes the advice flicker. At 40% and 25 C, the offer is
  18.3 km after a reading that has it, and 10.6 a second later.
- **A current that's in one reading in three** never finds a new gauge's pack. After an hour at a stand, 80% is `lost`
  and offered nothing. NOTES.md says that the four idle readings needn't be in a row.
- **With no thermometer, a night's charge doesn't show in ten seconds,** even from 60% to full on a steep curve. As
  `maybe_charged`, it still shows 60% then. README.md only warns of a small charge or a flat curve.
- **A low voltage that's believed while the gauge is `lost` can keep it so.** In random runs, a pack at 82% was still
  `lost` at 4% and offered nothing, after three hours' rest with every sensor `good`.

### Tried, and nothing found
- 3,000 random runs in which each sensor came and went, stuck or gave garbage, at intervals of 10 ms to 10 s. All
  600,000 records that were saved in them resumed, from unaligned storage too, and no break gained range or changed the
  plan. In the 1,500 that went on to three hours' healthy rest, the low end never finished above the truth.
- A voltage that's exactly stuck, with no reading dropped, on 4,960 drives with sudden, gentle and jittery currents, at
  intervals of 100 ms to 10 s. Half an hour into the next stand, the low end was never 8% above the truth.
- A current that changes between readings and is only sampled, each second or each ten. In 1,000 drives from 95% to
  15%, the low end never passed the truth.
- A voltage that's 3 V low for 1 to 8 minutes at a stand, with a current that flickers. An hour later the range on
  offer was back to within a tenth. After 16 minutes it was a fifth short, as README.md allows.
