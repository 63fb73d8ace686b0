# Notes

## Open questions
- **What should a pond do when its probe gives no reading?** SPEC.md doesn't say. We call for every aerator, and stop none, since wasted power costs less than a dead pond.
- **Does a calm, warm night keep aerators on above the high threshold?** We say no: "off above a higher one" always holds. The forecast starts aerators only below a threshold of its own, between the other two, so that a pond near the high one doesn't hunt on and off all night.
- **If oxygen is already low, should a plan ask for the forecast before it starts anything?** We say yes, whenever a calm, warm night would call for more than the reading does. A slow lookup then delays that start. The alternative is to ask only once the reading is satisfied, which holds the night's aerators back for as long as oxygen keeps falling.
- **Should a motor that we've never seen be started at once?** We say no. It may have stopped a second ago, so its rest counts from its first report. After the control program restarts, a pond can therefore go one minimum rest without a new start, however low its oxygen is.

## Rules that must always hold
1. No motor is started sooner after stopping than its minimum rest.
2. No motor is stopped sooner after starting than its minimum run.
3. Between the two thresholds nothing stops a motor, and only the forecast of a calm, warm night starts one.
4. A pond that's low on oxygen gets air, and more as the oxygen falls, if it has a motor that may start. No forecast takes air away, and a lower reading never gets less.
5. Above the high threshold, every motor that has had its minimum run is stopped.
6. Every plan is confirmed or cancelled, and the record of motor states is always what the caller reported.

## Other rules
- Aerators take turns. The rested one that has gone longest without being asked to start goes first, and ties go in the order of setup. A cancelled start counts as a turn.
- A motor that someone else switched, or that comes back from being unavailable, begins a full minimum run or rest at the report that shows it. One that was started by hand is stopped like any other.
- Aerators that have started stay on until oxygen is above the high threshold, even after dawn or once a failed probe is back.
- A pond needs at least one aerator, distinct names for them, `critical < low < below <= high`, and an early start of between one and all of its aerators.
- Nothing is saved. A control program that restarts makes new ponds.
