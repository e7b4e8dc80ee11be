# Reviews

## 2027-01-07, at 4ac5723
Two bugs. Everything here was seen from C, through the released library. Unless it says otherwise, the pack is
README.md's, with a true 90 Ah, at 25 C. Readings come each second and are true, sag included, except that the
voltage flickers by 1 mV and a moving speed by 0.1 km/h. Each run starts with 20 minutes of standing at 0 A.

### Bug 1: one dropped reading makes a stuck sensor believed, and the driver is left short
**Input.** Start at 90%. From then on the voltage reads exactly 50,500 mV. Drive for 150 minutes at 20 km/h,
drawing 40 A and 10 A by turns for 30 s each. Stand for a minute, *leave the voltage out of one reading,* and stand
for 15 minutes more. The pack holds 20.6%.

**Right answer.** The current and the voltage stay `wild`, and no fare gets `go`. That's what happens if no reading
is left out: `lost`, 0 to 100%, 0 km. NOTES.md says that after a serious mismatch both are wild "for as long as one
of them stays exactly unchanged", and the voltage never gave another value. By rule 5, a missing reading can't make
the gauge surer.

**What it did.** Five minutes after the dropped reading, every sensor is `good` and 28.6 km is on offer. Ten minutes
later it's `tracking` at **90.0% (86.2 to 95.3), and says `go` to 52 km. The pack is empty after 15 km.**

The same happens:
- after a break, or with one out-of-range voltage in place of the missing one, or with a voltage that's only read
  in every second reading.
- with a fault of just an hour (45 minutes of that drive, then the stand). The low end is 86.0% and the truth is
  69.2%, where README.md's figure for an hour's stuck voltage is 8% too high.
- with a stuck current. Start at 40%, with the current stuck at 0. Drive as above for 30 minutes, stand for ten, and
  charge at 20 A for 16, leaving the current out once after the first minute. It shows 49.3% (46.2 to 55.4), all
  `good`, and offers 26 km on a true 32.0%. With nothing left out, both are `wild` and it offers none.

### Bug 2: ten wild speeds at a stand make it refuse every fare on a pack at 80%
**Input.** Stand at 80%, with healthy sensors that read a steady 0 A and 50,000 mV, as a converter with 100 mV steps
would. The speed is 0, except that once a minute, ten times, one reading says 999 km/h. Stand for an hour more.

**Right answer.** Only the speed is `wild`, and 45.8 km stays on offer, as it does if the voltage flickers by 1 mV.
NOTES.md calls the other two frozen only after "five minutes of driving at a changing speed". This was ten seconds
of a speed that the gauge itself reported as wild. Rule 6 says not to send a driver to charge with plainly enough.

**What it did.** At the tenth spike the current and the voltage turn `wild`. Half an hour later the gauge is `lost`
and offers 13.8 km, and after an hour it's at **0 to 100% and offers 0 km.** Eight more hours and a turn of the key
don't clear it. Ten seconds' driving and five minutes' rest do. Ten one-second blips of 8 km/h do the same harm.

### For the owner to decide
These follow README.md or NOTES.md, so they aren't counted as bugs, but each can hurt a driver.

Offered too much, with no sensor reported as wild:
- **A voltage that's stuck but flickers by 1 mV** is believed again at any long stand. Bug 1's drive then ends at
  90% and 52 km on a true 20.6%, with no reading dropped. README.md only says "believed for a while".
- **A false `charged`.** On a pack at 15%, a driver who pulls away within three seconds is offered 60 km, and runs
  out after 9 km without a stop, with the needle at 85%. A four-second stop takes the offer to 0, but the needle
  still shows 69% half an hour later. With no voltage, the report is never contradicted. After a night that was
  `maybe_charged` and no reading, a `charged` break of 5 s is believed too.
- **A current stuck at 0, with no speedometer and a frozen or missing voltage.** After three hours' driving it
  offers over 50 km on a true 6.7%. README.md names the frozen voltage, but not the missing one.
- **A voltage that's 1.5 V high** from the start, or from a maybe charged break, shows 59 to 60% and offers 33 km
  on a true 30%. The last ticket keeps the second as a limit.
- **A jam with 5 A of fans and no speedometer** plans on 38 Wh/km while using 125, and offers 52 km.
- **A speedometer that reads double** plans on 38 Wh/km while using 73.
- **The plan lags.** At 44%, after a road that took 20 A, 23.0 km is offered. At 35 A the pack lasts for 22.9.
- **A pack that has worn to 50 Ah** is offered 52 km at 90%, and lasts for 44.

Sent to charge with plenty:
- **Parked for two hours with 5 A of fans,** and a speedometer that flickers to 1 km/h every 20 s. The plan goes from
  51 to 149 Wh/km, and 75% is offered 14 km, against 38 without the flicker. README.md only warns of a low plan.
- **A ten-second dip of 1 V just before key-off,** with a current that rests at exactly 0, spoils a true `charged`.
  The full pack is offered 12 km, and none an hour later, as both sensors are still wild.
- **A voltage that's 2 V low for the first ten seconds** spoils it too. After a short drive and an hour's rest,
  95.8% is shown as 56% and offered 21 km.
- **A full pack that rests 1 V above the curve,** as on a float charger. A new gauge offers nothing, and one that
  was saved at 15% and resumed as maybe charged offers 3 km, both after an hour.
- **One reading of 0.5 km/h at key-on** hides an unreported charge. Ten minutes later, 99.5% is shown as 25%. The
  last ticket keeps this as a limit.
- **Dropped currents wear a parked gauge down.** With one in five missing, 86% is shown as 63% after eight hours.

Other:
- After `charged`, advice before the first reading still uses the old low end (15 km, and then 40). The ticket
  doesn't ask for that wait. It's the first open question in NOTES.md.
- A kind of break that's none of the four stops the program, so firmware mustn't take it unchecked from storage.
- NOTES.md says that a new gauge shows 0% and refuses every fare until it has had four idle readings. After two
  hours on a charger it offers 16 km without one. That answer is safe, so the note may be what's wrong.

### Tried, and nothing found
- 4,000 random descriptions on three curves, with readings 10 ms to 10 s apart, and the true pack and sensors often at
  the limits of the description. Over 288 million readings and 47,000 true breaks of all four kinds, the truth never
  left the range, and no run had its current doubted in over 2% of its readings.
- Every flipped bit of a record, and a write that's cut short at every byte. All were refused.
- The longest break with the largest current, the extremes of each reading, and distances that add up past 32 bits.
- The build from before `charged` against this one, on 27 breaks of the other three kinds. The answers and the
  records were the same.
