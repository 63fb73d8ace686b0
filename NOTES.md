# Notes

## Rules that must always hold
In rules 3 and 4, a pond's oxygen is its believed reading, or the stand-in for one that isn't believed.

1. No motor is started sooner after stopping than its minimum rest, or stopped sooner after starting than its minimum run. One that a cancelled plan asked to switch, and that's next reported unavailable, may have been switched, so it waits a full rest or run from when it's back.
2. Only a believed reading above the high threshold stops a motor, and it stops every one that has had its minimum run.
3. Between the two thresholds, only the forecast of a calm, warm night starts a motor.
4. A pond that's low on oxygen gets air, and more as the oxygen falls, if it has a motor that may start. No forecast takes air away. At or below the high threshold, lower oxygen never gets less.
5. Every plan is confirmed or cancelled, and the record of motor states is always what the caller reported.
6. A motor that's unavailable is never switched, and never counted on for air.
7. A reading that isn't believed never gets less air than it would if believed. Once a watched pond has gone its grace time without a believed reading, or has none, every plan on such a reading starts every motor that may start, and raises the probe alarm.
8. While a pond has a stuck level, no reading within the band of it is believed.
9. A reading at or below critical always raises the critical alarm.

## Other rules
- A motor that someone else switched begins a full minimum run or rest at the report that shows it. One that was started by hand is stopped like any other.
- A report with several faults is refused for the first of these: an open plan, a time that's too early, an unknown motor, and a missing motor.
- A pond with several bad settings is refused for the first of these: thresholds out of order, no aerators, the early start's level, the early start's number, and a repeated name.
