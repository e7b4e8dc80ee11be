# Notes

## Open questions
- **Where does distance come from?** SPEC.md lists current, voltage and temperature, but energy per
  kilometer needs distance too. A reading may carry a speed. Without one, the gauge supposes that the
  rickshaw moves at its described usual speed whenever the motor pulls.
- **Who knows the way home?** The firmware. It passes the fare's distance and the ride home from the
  drop-off separately, so that neither is forgotten, and the advice covers both.

## Rules that must always hold
1. I'm never told to go when the low end of the estimate wouldn't cover the trip and the ride home.
2. If my pack and sensors are as described, my true charge is between the low end and the high end.
3. The gauge doesn't plunge on a hill.
4. The gauge doesn't bounce back at the next stop.
5. When readings go missing or turn wild, the gauge says so and admits that it knows less.
6. I'm not sent to charge when there's plainly enough.
7. Nothing that the firmware passes in crashes the gauge.
