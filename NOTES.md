# Notes

## Open questions
- **What should a pond do when its probe gives no reading?** SPEC.md doesn't say. We call for every aerator, and stop none, since wasted power costs less than a dead pond.
- **Does a calm, warm night keep aerators on above the high threshold?** We say no: "off above a higher one" always holds. The forecast starts aerators only below a threshold of its own, between the other two, so that a pond near the high one doesn't hunt on and off all night.
- **Should a pond accept `below` equal to `high`?** It does. That leaves the night no hysteresis, so readings of 6.99 and 7.01 around a `high` of 7 switch motors as often as their minimum times allow. The alternative is to demand a gap, whose size you'd have to choose.
- **If oxygen is already low, should a plan ask for the forecast before it starts anything?** We say yes, whenever a calm, warm night would call for more than the reading does. A slow lookup then delays that start. The alternative is to ask only once the reading is satisfied, which holds the night's aerators back for as long as oxygen keeps falling.
- **Should a motor that we've never seen be started at once?** We say no. It may have stopped a second ago, so its rest counts from its first report. After the control program restarts, a pond can therefore go one minimum rest without a new start, however low its oxygen is.
- **Should a motor that was only out of reach begin a new rest?** It does, since it may have run meanwhile. So if a link drops more often than the minimum rest, its motors never start, even at critical oxygen, and each plan shows a shortfall. The alternative is to keep the old timer, and risk a short rest.
- **Should a cancelled start begin a rest?** It doesn't, since the record holds only what was reported. If a caller starts a motor, stops it again and cancels, without reporting it as running, the next plan may start it at once. The alternative is a rest after every cancelled start, which would keep air from a pond whose motor was never touched.
- **Is a `readonly` lookup the right limit?** It can't call a weather service over HTTP, so the caller fetches between rounds. Yet it can print, wait or panic. A plain function could use HTTP but could switch anything, and a `pure` one couldn't even read a file.

## Rules that must always hold
1. No motor is started sooner after stopping than its minimum rest.
2. No motor is stopped sooner after starting than its minimum run.
3. Between the two thresholds nothing stops a motor, and only the forecast of a calm, warm night starts one.
4. A pond that's low on oxygen gets air, and more as the oxygen falls, if it has a motor that may start. No forecast takes air away, and a lower reading never gets less.
5. Above the high threshold, every motor that has had its minimum run is stopped.
6. Every plan is confirmed or cancelled, and the record of motor states is always what the caller reported.

## Other rules
- Aerators take turns. The rested one that has gone longest without being asked to start goes first, and ties go in the order of setup. A cancelled start counts as a turn.
- A motor that someone else switched, or that comes back from being unavailable, begins a full minimum run or rest at the report that shows it. One that was started by hand is stopped like any other.
- Aerators that have started stay on until oxygen is above the high threshold, even after dawn or once a failed probe is back.
- A pond needs at least one aerator, distinct names for them, `critical < low < below <= high`, and an early start of between one and all of its aerators.
- Nothing is saved. A control program that restarts makes new ponds.
