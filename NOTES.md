# Notes

## Open questions
None.

## Rules that must always hold
In rules 3 to 5, a pond's oxygen is its believed reading, or the stand-in for one that isn't believed.

1. No motor is started sooner after stopping than its minimum rest.
2. No motor is stopped sooner after starting than its minimum run.
3. Between the two thresholds nothing stops a motor, and only the forecast of a calm, warm night starts one.
4. A pond that's low on oxygen gets air, and more as the oxygen falls, if it has a motor that may start. No forecast takes air away, and lower oxygen never gets less.
5. A believed reading above the high threshold stops every motor that has had its minimum run.
6. Every plan is confirmed or cancelled, and the record of motor states is always what the caller reported.
7. A reading that isn't believed never stops a motor, and never gets less air than it would if believed.
8. Once a watched pond has gone its grace time without a believed reading, or has none, every plan on an unbelieved reading starts every motor that may start, and raises the probe alarm.
9. A reading at or below critical always raises the critical alarm.
10. A motor that's unavailable is never switched, and never counted on for air.
11. Without a dropout time, or with one of zero, no motor keeps its clock through a dropout.
12. While a pond has a stuck level, no reading within the band of it is believed.
13. A motor that a cancelled plan asked to switch, and that's next reported unavailable, waits a full rest or run from when it's back.

## Other rules
- Aerators take turns. The rested one that has gone longest without being asked to start goes first, and ties go in the order of setup. A cancelled start counts as a turn.
- A motor that someone else switched begins a full minimum run or rest at the report that shows it. One that was started by hand is stopped like any other.
- A motor's rest counts from its first report. So after the control program restarts, a pond goes one minimum rest without a new start, however low its oxygen is.
- Aerators that have started stay on until a believed reading is above the high threshold, even after dawn or once a failed probe is back.
- A pond needs at least one aerator, distinct names for them, `critical < low < below <= high`, and an early start of between one and all of its aerators.
- Nothing is saved. A control program that restarts makes new ponds, which know nothing of earlier readings.
