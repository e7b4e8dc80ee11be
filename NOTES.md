# Notes

## Open questions
- **Should a speed that's wild only because it's at odds with the motor count toward a freeze?** The ticket says
  that a wild speed mustn't. But a current that's frozen at zero makes true speeds wild, for all but four minutes
  of the ticket's own six-minute drive. So those count. A parked speedometer that shows five minutes of likely,
  changing speeds beside a perfectly steady pack is then taken for a freeze.

## Rules that must always hold
1. I'm never told to go when the low end of the estimate wouldn't cover the trip and the ride home.
2. If my pack and sensors are as described, my true charge is between the low end and the high end.
3. The gauge doesn't plunge on a hill.
4. The gauge doesn't bounce back at the next stop.
5. When readings go missing or turn wild, the gauge says so and admits that it knows less.
6. I'm not sent to charge when there's plainly enough.
7. No description, reading or distance that the firmware passes in crashes the gauge, even one that's only zeroed.
8. If a break was as the firmware said, a true charge that was in the range still is.
9. Switching off and on never gains me range. Until the first reading, the low end is no higher than at the
   save, and the plan is no lower.
10. No bytes, time or current that the firmware passes in can crash the gauge.
11. A reading that's missing or wild never clears the doubt about a stuck sensor.
12. If my pack and sensors are as described, they're believed, except as the rules below say.
13. Records that are already saved still resume.

## Other rules that a user would notice
- The voltage only narrows the range with no load, and never on a charger that would fill the smallest pack in
  under 20 hours.
- On such a charger, the current and the voltage are wild once the low end has been above all that the voltage
  allows for 30 seconds. That lasts until five minutes after the current changes. A break starts the 30 seconds
  again. On a gentler charger, the voltage is reported as saying less, and the low end drops.
- A new gauge shows 0% and refuses every fare until it has had four idle readings over at least three
  seconds, or five minutes' rest if it started on the move. Its range stays wide for some minutes, as the
  pack may just have been worked or charged.
- Those readings needn't be in a row. A load or a wild reading starts them again, and so do gaps in which
  the charge may have moved by 0.5%.
- Until the rickshaw then drives off or has rested for five minutes, the needle jumps with the voltage.
  It starts over in this way after half an hour without a believable current.
- It never jumps within five minutes of a load, or of moving with a good speed of 5 km/h or more.
  Time without a believable current adds to that wait, up to five minutes. One gap of
  five minutes or more ends the wait.
- After that, the needle is only corrected while the pack is idle and the speed is under 5 km/h, or missing,
  or has shown half an hour of rolling with no load. It's only corrected upward after five minutes of
  that, and each second without a believable current takes back ten.
- A lone current beyond the pack's limits is wild, but it's no load. It's lone unless the reading just before or
  after it shows a load or is beyond the limits too. A missing current or a break of five minutes separates two
  readings. An inflow is never a load, however many come in a row.
- A reading that's more than two intervals late has no current, so the pack's limits are supposed.
- When voltage and current don't move together, both are wild for ten times as long as that lasted, up to
  five minutes. After a serious mismatch, that goes on for as long as one of them stays exactly unchanged.
  One bad reading is never serious.
- A value that's missing, late or out of range is no change in a stuck or frozen sensor. Nor is a spike: a current
  and voltage that don't follow from the reading before, or a speed that rises too fast and doesn't stay there.
- If it's an idle current that stays unchanged, the doubt also fades once the voltage has been back where it
  was, and calm, for half an hour. That allows for recovery from a drive, and for what the current has used.
  A higher voltage that an unused gauge saw in its first ten minutes counts as where it was. One voltage
  counts for at most 20 seconds of the half hour.
- Both are wild too once they've stayed exactly the same through five minutes of driving at a changing
  speed of 5 km/h or more, or one minute if the current shows a load. That ends when either changes.
- That driving is the time between two such speeds that are at most 30 seconds apart, so a blip adds none. A speed
  that would be wild whatever the current showed adds none either, and nor does the minute after it.
- A temperature is wild if it has changed by more than 3 C plus 0.1 for each second since the last good
  one. After such a jump from one reading to the next, five readings are wild.
- A speed is wild if it's over three times the usual one, or rises by more than 6 km/h plus 6 for each
  second. So is one that has been at odds with the motor for 30 seconds in all while it stayed exactly the same,
  or that shows five minutes of rolling with no load. It stays wild until a minute after it has changed.
- For five minutes after moving, a zero isn't at odds with a load of up to half the usual driving current,
  which may be lights and fans.
- The slowest of the last two speeds and the usual one stands in for a wild speed, and the usual one for
  a speed that's stuck. The slower of the last and the usual one stands in for a missing speed, for 20 seconds.
- A voltage that says less than the count drops the low end at once. One that says more, or is above the
  curve, only makes the high end 100%. So a swapped pack needs a new gauge.
- But until a gauge has seen a load or a charger, a voltage that has been higher than an earlier one for five
  minutes at rest, by more than the described noise, replaces it. The needle jumps up to it. That goes for
  after a break too.
- A doubted load or charger ends that too, unless it's beyond the pack's limits. A charger here is any inflow
  of over 1 A more than the current's tolerance, or enough to fill the smallest pack in under 20 hours.
- Below 20 C, a further 0.6% is held back for each degree. With no temperature, it plans for 0 C, or for
  the last one if that was colder. The range then supposes that the pack is between -20 and 50 C.
- While the speed is missing or wild, the planned Wh/km doesn't fall below what was last measured.
  When the speed comes back, the plan goes on from what was measured, unless the guesses came to more.
- A coast lowers the planned Wh/km only once the motor pulls again, and counts for at most 2 km. It counts
  for nothing if the speed turned wild.
- What's drawn at a stop of under five minutes counts toward the Wh/km once the rickshaw drives on. A longer
  stop is a wait, and none of its small current counts. Nor does any before a new gauge's first drive.
- Driving on is a load at any speed but zero, or rolling at a good 5 km/h or more. So creeping with no load
  is part of the stop, and in a wait its distance doesn't count either.
- Braking earns no credit in the planned Wh/km, and a new gauge starts from the described usual figure.
- Without a speed, the rickshaw is supposed to move at its usual one whenever there's a load.
- A distance of zero always gets `go`, even from a zeroed gauge, whose planned Wh/km reads 1.

### After a break
- The plan and the phase carry over, and every sensor is missing until the first reading. But an unknown break
  is a gap, so half an hour of it leaves the gauge lost, and a charged one leaves it tracking.
- A parked or maybe charged break counts toward the five minutes after a load, the pack's recovery, and the
  five minutes that make a stop a wait. What's drawn while off isn't in the plan.
- After those two kinds the needle stays where it was. If the break lasted five minutes, the needle jumps to
  any voltage that rules it out, within the range. One that's above the whole range is only reported.
- That lasts, through further such breaks of any length, until a believed load, a good speed above zero or an
  unknown break.
- A voltage or temperature that changed over a break isn't wild for that. A thermometer that had jumped, and
  still reads about the same, is doubted for as long as if the gauge had stayed on.
- A stuck or frozen sensor stays wild while it reads the same, even if it's slow to answer after the break.
  A break isn't part of the calm half hour that forgives a glitch. Lesser doubt of the current and voltage
  fades over it.
- With no seconds, the kind of break and the current make no difference. The new gauge doesn't keep a coast or
  a stop that hadn't yet counted toward the plan.
- A bad description is reported before a damaged record, and that before another description's, with or
  without the seconds.

### After a charged break
- It's no exception to rules 4, 5 or 9.
- The high end is 100%, and the low end is 100% less what the current while off could take in the whole break.
  The needle is halfway. The low end that's shown has the usual further 0.05% off, for noise.
- Until the first reading with a believed current, the low end is no higher than at the save, and falls as in any
  gap. A save and another timed break before then don't lose the charge.
- It counts as maybe charged if the charging limit couldn't have brought the saved high end to 100%. That's the
  high end that was shown, which is 100% if the voltage last said more than the count.
- It also counts as maybe charged if it ends within the five minutes after a load in which the needle never jumps.
- The half hour without a believable current that leaves the gauge lost starts again.
- In all else it's like a maybe charged break. So after one of under five minutes, a lower voltage drops the low
  end at once, but only moves the needle by 1% a minute.
