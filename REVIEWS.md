# Reviews

## 2027-01-07, of 87fec01
**No bug found.** The cases below could hurt a farm, but each follows a ticket or README.md, so they're for the owner to decide.

### What was tried
All of it was from a separate program that added the package with `stet add`.
- The demo, a release of the README's example, and `stet prove deps`.
- 5,000 runs of 300 rounds, with up to 8 motors behind a link that loses a quarter of its reports, half-done plans, many ties, and odd names (empty, blank, with a newline, and two spellings of é). By the motors' true switching times, none of the 144,000 switches was early.
- The edge of the dropout time, the first and last possible times, and the largest settings. Nothing panicked.
- 24 plans for 20,000 and for 200,000 aerators: 0.06 s and 1.1 s, or 0.06 s and 1.6 s with a dropout time.
- About 20 ways to lose or forge a plan, edit a pond, skip a setting's check, or switch something from a lookup, beyond those in test/misuse.sh. None compiled.
- The gaps that README.md and NOTES.md name.

### For the owner to decide
The pond has critical 2, low 4 and high 7, and aerators a and b, with a minimum run of 20 minutes and rest of 15. Its dropout time is 10. A watch has a jump of 1.00, a band of 0.02, a stuck time of 60 and a grace of 15. Times are in minutes. The worst come first.

1. **One stray reading makes a frozen probe believed again.** A watched probe is frozen at 7.70 from 0. At 60 it's stuck, so both motors start and the probe alarm is raised. It gives one 9.90 at 80, which is rightly jumped, but begins a new stretch. So 7.70 at 85 is believed, stops both motors and ends the alarm, and the pond has no air or alarm until 155. Likewise, a frozen probe that flickers between 6.50 and 6.53 is never stuck. The README's limits name neither. Should a stuck probe stay doubted until it's serviced?
2. **A false high that's believed stops every motor, and their rest then keeps them off at critical oxygen.** The README names these ways for a watch to be fooled. Should it take two high readings to stop motors after a low one, or after a service?
   - 6.50 at 0, 1.50 at 5, no reading from 10 to 20, and a bubble's 7.40 at 25. That stops both motors, and 1.50 at 30 starts neither until 40.
   - 1.50 at 0, a service, and 7.80 at 5 with the probe still in the air. That stops both, and 1.50 at 10 starts neither.
   - A probe that drifts up from 2.00 by 0.90 a round is believed throughout, and stops both at 30.
3. **A switch that's hidden by a short dropout gets no rest or run** (open question 2 in NOTES.md). This falls short of SPEC.md's rule on minimum times, even for a caller that does as the `cancel` row of the README says. A plan at 0 starts a, which trips. The caller cancels, and reports a as unavailable. It's back, stopped, at 1, and 1.50 starts it again, a minute into its rest. With no dropout time, it waits. So too, a motor that's away from 0 to 9, and was run by hand or tripped and restarted meanwhile, can be switched at 9. Should a motor lose its clock if it drops out right after a cancelled plan asked to switch it?
4. **A reading just under zero raises no critical alarm.** A probe that's slightly off may give −0.01 in water with no oxygen, which `Oxygen.of` turns into none. In a watched pond that read 5.00 at 0, that starts nothing and raises no alarm at 5 or 10. At 15 it starts both, with the probe alarm alone. A reading of 0.00 would start both at once. Should a small negative count as zero?
5. **A report that leaves out one motor gets the whole pond no plan and no alarm.** The README's example doesn't catch the refusal. With a reading of 1.50, and jet left out by `read_motors`, it exits with "the report doesn't give the state of jet". Should the example raise an alarm and carry on?
6. **A motor that's back in the other state waits in full** (open question 1 in NOTES.md). Both have run for an hour, are away at 0 in a power cut, and are back, stopped, at 5. 1.50 starts neither until 20, with a shortfall and the critical alarm meanwhile. The ticket would start them at 5, but SPEC.md rules that out.
7. **Two `Pond`s for one real pond aren't caught.** One stopped both motors at 20, and the other started them at 21.

These act as the owner has already settled: a restarted program starts nothing for 15 minutes at 1.50, a run that's never reported earns no rest, and a lookup that takes 3 s holds up the start at 2.01 for as long. A real rise during a gap in readings stays jumped, which keeps the motors on, with the probe alarm.

### What's called proved
- README.md said that a lower reading or stand-in never leaves fewer aerators running. Its claim doesn't count a plan's stops, and above `high` it's untrue: after 8.00, a believed 7.50 stops both motors, while a jumped 9.50, for which 8.00 stands in, stops neither. The ticket asks for that, so the words were at fault. Rule 4 in NOTES.md is as broad.
- That a pond never takes another's plan holds because it's checked on every call, with a panic.
- Its list of checks at run time left out one. Passing an `MgPerLiter` of −0.01 or 100.01 as a reading, without `Oxygen.of`, compiles if the number isn't known in advance, and then panics in the caller.

## 2027-01-07, of d5c65e4
**No bug found.** This second review looked where the one above didn't. Its cases also follow SPEC.md, a ticket or README.md, so they're for the owner to decide.

### What was tried
- The forecast rule at each edge of dusk, dawn, wind and temperature, and with wrong days and nonsense values.
- Callers that go wrong: dead relays, a stop that's ignored, a retry at the same instant, a stale status, and a panic while a plan is open.
- Eight tasks that share one pond and are cancelled in mid-plan. One got a plan in each round, and the rest were refused.
- Every earlier demo and README example, against today's package. All compile, and each demo prints what it did then.
- Settings read from JSON, and readings of NaN and infinity. Bad numbers were refused. A `readonly` port whose provider saves a file doesn't compile.
- 4 million plans in one process, which took 1 s and 14 MB, and `stet release` of the package, which passed.

### For the owner to decide
The pond and the watch are as in the review above, with an early start of one aerator below 6. The worst come first.

1. **A dead relay can keep a good motor off just when oxygen is critical.** The demo's loop gives up at the first switch that fails, then cancels and reports. Say a's relay fails, but a is still reported stopped. At 3.50, turns get b started. At 1.50, every plan lists a and then b, since both use up their turn, so after two hours nothing is running. Each plan has the critical alarm, but no shortfall. The demo escapes this by reporting a jammed motor as unavailable. Should the README say to try every switch in a plan, and to report a motor that won't start as unavailable?
2. **A forecast for the wrong night turns the early start off without a sign.** On a calm, warm night, 5.00 starts nothing if the forecast has one calendar day's sunset and sunrise, so that dawn is before dusk. Nor does it if a fetch after midnight returns the coming evening's forecast, which the README's example would keep in place of tonight's. The plan looks just like one for a windy night. Only a comment in night.stet says which night to give. Should the README say so, and should a dawn before dusk be flagged?
3. **A panic in the caller while a plan is open locks the pond for good.** This takes a program that survives a panic, as one does that shares a pond and runs each round in `tasks.isolated`. A round at 0 panics while it's switching. Every later request is refused because a plan is open, even a day later at 1.50, and no call can end that plan. A new `Pond` is the only way out, and it then waits a full rest. Should there be a way to give up a lost plan?
4. **A slow weather service can keep every motor off in the README's example.** Its fetch adds to the time between rounds, and so to each dropout. With a link that misses every other round and a reading of 1.50, motors start if the fetch takes 2 minutes. If it takes 3, none starts in 10 hours, though the shortfall is shown. The example says that it rides out one missed round, and asks for a time limit without saying how short. Should it give one?
5. **A watch can doubt true readings until it's serviced, in two ways that the README's limits don't name.** Both keep every motor running, with the probe alarm, so they cost power and not fish.
   - One stray low is enough if it's the first reading after a service or a restart. After 0.50, true readings near 7.70 are jumped, even a week later. The README says that it takes two.
   - One quick rise is enough, with no gap in readings. After 2.00 and 1.90, the aerators bring 3.10, 3.90 and so on up to 7.50, and each is jumped.
6. **Between the thresholds, nothing stands in for a motor that trips.** 3.90 starts a, which is unavailable at 10. At 4.20, b isn't started, and there's no shortfall, so the pond has no air until it's below 4 again. SPEC.md asks for that, but the README and the ticket say that another aerator stands in, with no exception. Should the README name it?
