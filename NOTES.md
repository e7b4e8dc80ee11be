# Notes

## Rules that must always hold
1. I'm never told to go when the low end of the estimate wouldn't cover the trip and the ride home.
2. If my pack and sensors are as described, and each break was as the firmware said, my true charge is between the
   low end and the high end.
3. The gauge doesn't plunge on a hill, or bounce back at the next stop.
4. When readings go missing or turn wild, the gauge says so and admits that it knows less. Such a reading never
   clears the doubt about a stuck sensor.
5. I'm not sent to charge when there's plainly enough.
6. If my pack and sensors are as described, they're believed, except as the rules below and README.md's limits say.
7. No description, reading, distance, record, time or current that the firmware passes in crashes the gauge, even
   one that's only zeroed.
8. Switching off and on never gains me range. Until the first reading, the low end is no higher than at the
   save, and the plan is no lower.
9. Records that are already saved still resume.

## Other rules that a user would notice

### The needle and the two ends
- A new gauge is `lost` until it has had four idle readings over at least three seconds. Its low end starts at 0%,
  so it refuses every fare until then, unless a charge has lifted that. Its range stays wide for some minutes, as
  the pack may just have been worked or charged.
- Those readings needn't be in a row. A load or a wild reading starts them again, and so do gaps in which
  the charge may have moved by 0.5%.
- The needle never jumps within five minutes of a load, or of moving with a good speed of 5 km/h or more.
  Time without a believable current adds to that wait, up to five minutes. One gap of five minutes or more ends it.
- While `tracking`, the needle is only corrected while the pack is idle and the speed is under 5 km/h, or missing,
  or has shown half an hour of rolling with no load. It's only corrected upward after five minutes of
  that, and each second without a believable current takes back ten.
- A voltage that says less than the count drops the low end at once. One that says more, or is above the
  curve, only makes the high end 100%.
- But until a gauge has seen a load or a charger, a voltage that has been higher than an earlier one for five
  minutes at rest, by more than the described noise, replaces it. The needle jumps up to it, even after a break.
- A doubted load or charger ends that too, unless it's beyond the pack's limits. A charger here is any inflow
  of over 1 A more than the current's tolerance, or enough to fill the smallest pack in under 20 hours.
- Each end is shown a further 0.05% out, for noise.

### The current and the voltage
- When they don't move together, both are wild for ten times as long as that lasted, up to five minutes. After a
  serious mismatch, that goes on for as long as one of them stays exactly unchanged. One bad reading is never serious.
- If it's an idle current that stays unchanged, the doubt also fades once the voltage has been back where it
  was, and calm, for half an hour. That allows for recovery from a drive, and for what the current has used.
  A higher voltage that an unused gauge saw in its first ten minutes counts as where it was. One voltage
  counts for at most 20 seconds of the half hour.
- On a charger that would fill the smallest pack in under 20 hours, both are wild once the low end has been above all
  that the voltage allows for 30 seconds. That lasts until five minutes after the current changes. A break starts the
  30 seconds again. On a gentler charger, the voltage is reported as saying less, and the low end drops.
- Both are wild too once they've stayed exactly the same through five minutes of driving at a changing
  speed of 5 km/h or more, or one minute if the current shows a load. That ends when either changes.
- That driving is the time between two such speeds that are at most 30 seconds apart, so a blip adds none. A speed
  that would be wild whatever the current showed adds none either, and nor does the minute after it.
- A spike is no change in a stuck or frozen sensor. It's a current and voltage that don't follow from the reading
  before, or a speed that rises too fast and doesn't stay there.
- A missing current or a break of five minutes between two currents beyond the pack's limits leaves each of them
  lone. An inflow is never a load, however many come in a row.

### The temperature and the speed
- A temperature is wild if it has changed by more than 3 C plus 0.1 for each second since the last good
  one. After such a jump from one reading to the next, five readings are wild.
- With no good temperature, the range supposes that the pack is between -20 and 50 C.
- A speed is wild if it's over three times the usual one, or rises by more than 6 km/h plus 6 for each second.
  Whatever made it wild, it stays so until a minute after it has changed.
- For five minutes after moving, a zero isn't at odds with a load of up to half the usual driving current,
  which may be lights and fans.
- The slowest of the last two speeds and the usual one stands in for a wild speed, and the usual one for
  a speed that's stuck. The slower of the last and the usual one stands in for a missing speed, for 20 seconds.
  With no speed at all, the rickshaw is supposed to move at its usual one whenever there's a load.

### The plan and the advice
- Braking earns no credit in the planned Wh/km, and a new gauge starts from the described usual figure.
- When a missing or wild speed comes back, the plan goes on from what was measured, unless the guesses came to more.
- A coast lowers the plan only once the motor pulls again, and counts for at most 2 km. It counts for nothing if the
  speed turned wild.
- What's drawn at a stop only counts once the rickshaw drives on. A stop of five minutes is a wait, and none of its
  small current counts. Nor does any before a new gauge's first drive.
- Driving on is a load at any speed but zero, or rolling at a good 5 km/h or more. So creeping with no load
  is part of the stop, and in a wait its distance doesn't count either.
- A distance of zero always gets `go`, even from a zeroed gauge, whose planned Wh/km reads 1.

### After a break
- Any break but an unknown one counts toward the five minutes after a load, the pack's recovery, and the
  five minutes that make a stop a wait. What's drawn while off isn't in the plan.
- The needle's jump after a long break stays within the range. It can still come, through further breaks of any
  length, until a believed load, a good speed above zero or an unknown break.
- A voltage or temperature that changed over a break isn't wild for that. A thermometer that had jumped, and
  still reads about the same, is doubted for as long as if the gauge had stayed on.
- A stuck or frozen sensor stays wild while it reads the same, even if it's slow to answer after the break.
  A break isn't part of the calm half hour that forgives a glitch. Lesser doubt of the current and voltage
  fades over it.
- With no seconds, the kind of break and the current make no difference. The new gauge doesn't keep a coast or
  a stop that hadn't yet counted toward the plan.
- A bad description is reported before a damaged record, and that before another description's, with or
  without the seconds.
- After a charged break, the low end falls as in any gap until the first believed current. A save and another timed
  break before then don't lose the charge. The half hour without a believable current that leaves the gauge `lost`
  starts again.
- Whether a break was long enough to fill the pack goes by the high end that was shown, which is 100% if the voltage
  last said more than the count.
