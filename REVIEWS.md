# Reviews

## 2027-01-08, after holds
Tried through callers that aren't committed, on the simulator:
- 3,050 random rooms of sound fans, with holds, restarts, repairs, drafts and overlapping zones. None
  ordered or forecast a part, or was over 4.5% short of air for four minutes.
- 11,000 such rooms with sudden wear and dust, and 800 with 80 days of slow wear, dust, weather and
  visits. The slow ones never called a sound part worn or clogged. The sudden ones are below.
- Wear and a clog in each order, from 24 to 34.5 degrees. Holds with uneven ticks of about 0.1 to 5
  seconds, 512 held fans out of 1,024, and the gaps that are listed below.

Unless it says otherwise, a case has two default fans of model F120 (safe power 90, rated 4,000 rpm)
in one default zone, with a tick each second.

### Bugs
1. **A fan that's first measured in a warm room can be worn and clogged with nothing to bring, even
   after full calibrations.**
   - Input: start at 33 degrees. After two hours, raise fan 0's `wear` evenly to 20 and its `clog` to
     0.6, over four weeks. Then run three weeks at 24 degrees.
   - Right answer: a bearing and a filter (rule 7). README.md says that wear and a clog can cancel
     out, but that "a full calibration mends both". Both are listed if the case starts at 32 degrees.
   - What it did: it calibrated fan 0 in full (stall 56, start 81), and said "Visit: not needed",
     "has a spare fan (needs 15%, has 100%)" and "Nothing to bring." At full power that fan moves 54%
     of its air. It also lists nothing at 34 degrees, or for a lone fan.
   - A second fault can also empty the list. Run eight hours at 33 degrees, then set 24 degrees and
     `wear` 20. Eight days later a bearing and a filter are listed, as suspects. Set `clog` to 0.6.
     Eight days later nothing is listed, and nor is it three weeks after that.

### For the owner to decide
README.md or NOTES.md allows each of these. Each was seen, and could hurt a user.
- **A held fan speeds up without warning, perhaps with its filter out.** Held at 60 at 26 degrees, it
  gets 255 at the first tick with no temperature, and 142 two seconds after its partner seizes. Held
  just after a recorded repair, it gets 255 for two seconds. A hold at 0 gives 43, so it still turns.
  This is the open question in NOTES.md.
- **A jam in a zone with no temperature is never kicked.** A fan that one kick would free stood still
  for a day, and a new fan was ordered. It ran again once the sensor was back.
- **A dead motor in a draft goes unreported, if it's dead from the start and its model is unrated.**
  With two different models and a draft of 380 rpm, calibration stopped the only working fan for 192
  seconds, and the plan said "has a spare fan" and "Nothing to bring."
- **Wear and a clog cancel out while it stays hot.** At 34.5 degrees, after a first calibration at 24,
  `wear` 20 and `clog` 0.6 list nothing until the room cools. The fan has lost nearly half its air.
- **A filter that's recorded late stays on the list.** At 33 degrees, a listed filter was replaced,
  and recorded eight hours later. Eight days on, the clean filter was still "clogged", and the sound
  bearing was suspected too. Delays of up to 35 minutes did no harm in the cases tried.
- **A new filter is ordered again at once, for a worn fan in a warm room.** At 33 degrees, `wear` 20
  lists both parts as suspects. If only the filter is replaced, it's back on the list within the hour.
  README.md says so, but rule 11 says that it isn't ordered again until it clogs.
- **A restart forgets why a visit was needed.** After three hours at 40 degrees and one at 26, the
  plan says "now". An hour after a restart with saved profiles, it says "not needed". A restart also
  takes a fan that keeps stalling off the list.
- **A heavy rotor's clog can order a bearing too,** as in about 40 of 8,000 rooms with sudden faults.

### Not counted as bugs
- Wear or dust that strikes all at once, during the first calibration after a new filter, can leave
  the clean filter listed for good, or be taken as clean. Real wear is unlikely to be that quick.
- Of those 8,000 rooms, five listed a clog in place of 20 steps of sudden wear, in a warm zone and a
  fan with `slows_when_clogged`. Two listed a new fan in place of a bearing, for a slow and heavy
  rotor. These weren't reduced to a plain case, and no clog was listed wrongly with slow wear.

## 2027-01-08, a second look
The code is the same as in the review above, and so is the default case, here at 24 degrees unless it
says otherwise. Tried through callers that aren't committed:
- Regular restarts in rooms of 6 to 128 fans, one repair after another, fans that hold one speed over
  their lowest or highest powers, an 8-bit counter, and the gaps that are listed below.
- About 190 rooms of 540 days each, whose temperature followed their air and the seasons, with slow
  wear and dust, and regular visits. None listed a nearly new part, or missed over 14 steps of wear
  or a clog of over 0.45, for nine days running.
- Profiles that were written by the code of each of the six saved formats. All kept their faults
  until they were repaired. JSON that was cut short at any byte was refused.
- Counters that are read up to 30 ms after `now`, at random, for 60 days. Nothing was listed or
  forecast.
- 1,024 overlapping zones, and 256 zones that share 256 fans, with and without equal temperatures. A
  tick took under 4 ms on average.

### Bugs
1. **With regular restarts, some fans are never calibrated again, and their faults are never listed.**
   - Input: 128 fans in one zone at 26 degrees. After three days, set fan 110's `wear` to 20 and its
     `clog` to 0.6. Then run four weeks, beginning each day by saving the profiles as JSON and
     restoring them into a new driver.
   - Right answer: a bearing and a filter for fan 110 (rule 7). NOTES.md says that a fan is calibrated
     weekly, and no page limits how often the driver may be restarted. Both parts are listed as soon
     as one restart is skipped.
   - What it did: fans 106 to 119 weren't calibrated once in those four weeks. It said "Visit: not
     needed" and "Nothing to bring.", while fan 110 moved a third of the air of a sound one.
   - The same happens to fan 22 of 32 with a restart every six hours, and to fan 5 of 6 with one every
     hour.
2. **A new filter takes a worn bearing off the list, if the fan was fitted behind a clogged one.**
   - Input: a lone fan. After three hours, set `clog` to 0.6. Eight days later it seizes. An hour on,
     fit a new fan behind that filter, and record `:new_fan`. After a day, raise `wear` evenly to 40
     over four weeks. A day later a filter and a suspected bearing are listed, which is right. Now
     set `clog` to 0, and record `:new_filter`.
   - Right answer: the bearing stays listed (rule 7). NOTES.md says that a new filter "only clears a
     suspected bearing if the fan gets its speed back, or can be measured low enough to tell".
     README.md only lets wear be forgotten if it "hadn't been found by then". It advises a new filter
     with each new fan, but warns only of the dust.
   - What it did: an hour later, and still three weeks later, it said "Visit: not needed", "has 100%"
     and "Nothing to bring." The fan's top speed was 3,288 rpm of 4,000, with five times the wear that
     lists a bearing.
   - The same happens with `wear` 20, and with two fans at 29 degrees. Two at 24 keep the bearing
     listed.
3. **In a fan that holds one speed over its lowest powers, slight wear orders a clean filter.**
   - Input: a `Board` that gives each simulated fan `max(power, 64)`, as in a PWM fan that never runs
     below a quarter of its power. That's about 970 rpm, twice what counts as a draft. After three
     hours, raise fan 0's `wear` evenly to 10 over four weeks. Its `clog` stays at 0.
   - Right answer: a bearing alone, from about 8 steps of wear (SPEC.md, and rule 7). On the plain
     simulator, `wear` 5 lists nothing and `wear` 10 lists just a bearing. README.md warns that
     thresholds may need tuning for real hardware, but this fan is the simulator's from a power of 64
     up, and core/diagnosis.stet says that it allows for such fans.
   - What it did: it listed "has a worn bearing" at 2.5 steps, and added "has a clogged filter" at 5.
     The zone ended at "has 78%", where 97% is right. With a sudden `wear` of 10, the filter is also
     back on the list eight days after a new one is recorded (rule 11).
   - It depends on the least power. With `wear` 20, the filter is called clogged at 60, 64, 77 and 80,
     suspected at 90, and left alone at 45 and 51. At 45, the slowly wearing bearing is listed at 4
     steps, taken off the list at 6.6, and listed again at 9.

### For the owner to decide
README.md or NOTES.md allows each of these. Each was seen, and could hurt a user.
- **A patchy sensor hides overheating.** After three hours at 24 degrees, the zone ran twelve at 45,
  with one reading missed every nine minutes. The plan said "Visit: routine" and "has a spare fan
  (needs 15%, has 100%)", and ordered only a sensor.
- **A draft of 15% of the top speed passes for a motor, even in a rated fan.** With fan 0's motor dead
  in a draft of 600 rpm, at 22.5 degrees, calibration stopped the only working fan for 165 seconds.
  The plan said "has a spare fan", and ordered a bearing and a filter, but no fan. At 550 rpm the
  dead motor was found.
- **A fan that's bad from the start counts in full, however far it's below its rating.** Two that
  reach 1,500 rpm of their rated 4,000 give "has 100%" and "Nothing to bring." So do two that begin
  with `wear` 50, `clog` 0.8 and `slows_when_clogged`. That matters if the driver is first installed
  in an old room.
- **A blocked filter still counts for 60%.** With both at `clog` 1 and 29 degrees, the plan said "soon"
  and "needs 53%, has 60%". The zone was getting 24%, and full power gives 26%.
- **Short cuts in the fans' supply order a new fan for each.** Three cuts of ten seconds, five days
  apart, gave "Visit: now" and "is short of air (needs 15%, has 0%)" six days after the last. Both
  fans were sound.
- **So do a few seconds of late ticks.** With 8-bit counters, `longest_tick()` is 382 ms. Thirteen
  ticks of 400 ms gave "Visit: now" and two new fans, and nothing said that the ticks were at fault.
- **A passing drag raises a fan's idle for good, without a word.** After two hours of `wear` 100, as
  from a rubbing cable, and 30 days with none, the fan still idled at 146 in place of 43.
- **A fan that seizes while its calibration has it at rest gets no kick for over 15 minutes.** It was
  listed after 964 seconds, in place of about 25, and counted toward a spare meanwhile.
- **The largest rooms can't be calibrated weekly,** one fan at a time. Of 1,024 fans in separate pairs,
  332 hadn't been measured at all after a week.

### Not counted as bugs
- With counters read up to 100 ms after `now`, one of eight rooms listed a bearing and a filter for a
  sound fan, for about twelve hours in 60 days. It was a lone fan at 31.5 degrees. Speeds that are so
  badly timed are up to 5% out, which is the caller's doing.
