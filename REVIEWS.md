# Reviews

## 2027-01-08, after holds
Tried through callers that aren't committed, on the simulator:
- 3,050 random rooms of sound fans, with holds, restarts, repairs, drafts and overlapping zones. None
  ordered or forecast a part, or was over 4.5% short of air for four minutes.
- 11,000 such rooms with sudden wear and dust, and 800 with 80 days of slow wear, dust, weather and
  visits. The slow ones never called a sound part worn or clogged. The sudden ones are below.
- Wear and a clog in each order, from 24 to 34.5 degrees. Holds with uneven ticks of about 0.1 to 5
  seconds, 512 held fans out of 1,024, and the gaps that are listed below.

Unless it says otherwise, a case has two default fans of model F120 (safe power 90, rated 4,000 rpm)
in one default zone, with a tick each second.

### Bugs
1. **A fan that's first measured in a warm room can be worn and clogged with nothing to bring, even
   after full calibrations.**
   - Input: start at 33 degrees. After two hours, raise fan 0's `wear` evenly to 20 and its `clog` to
     0.6, over four weeks. Then run three weeks at 24 degrees.
   - Right answer: a bearing and a filter (rule 7). README.md says that wear and a clog can cancel
     out, but that "a full calibration mends both". Both are listed if the case starts at 32 degrees.
   - What it did: it calibrated fan 0 in full (stall 56, start 81), and said "Visit: not needed",
     "has a spare fan (needs 15%, has 100%)" and "Nothing to bring." At full power that fan moves 54%
     of its air. It also lists nothing at 34 degrees, or for a lone fan.
   - A second fault can also empty the list. Run eight hours at 33 degrees, then set 24 degrees and
     `wear` 20. Eight days later a bearing and a filter are listed, as suspects. Set `clog` to 0.6.
     Eight days later nothing is listed, and nor is it three weeks after that.

### For the owner to decide
README.md or NOTES.md allows each of these. Each was seen, and could hurt a user.
- **A held fan speeds up without warning, perhaps with its filter out.** Held at 60 at 26 degrees, it
  gets 255 at the first tick with no temperature, and 142 two seconds after its partner seizes. Held
  just after a recorded repair, it gets 255 for two seconds. A hold at 0 gives 43, so it still turns.
  This is the open question in NOTES.md.
- **A jam in a zone with no temperature is never kicked.** A fan that one kick would free stood still
  for a day, and a new fan was ordered. It ran again once the sensor was back.
- **A dead motor in a draft goes unreported, if it's dead from the start and its model is unrated.**
  With two different models and a draft of 380 rpm, calibration stopped the only working fan for 192
  seconds, and the plan said "has a spare fan" and "Nothing to bring."
- **Wear and a clog cancel out while it stays hot.** At 34.5 degrees, after a first calibration at 24,
  `wear` 20 and `clog` 0.6 list nothing until the room cools. The fan has lost nearly half its air.
- **A filter that's recorded late stays on the list.** At 33 degrees, a listed filter was replaced,
  and recorded eight hours later. Eight days on, the clean filter was still "clogged", and the sound
  bearing was suspected too. Delays of up to 35 minutes did no harm in the cases tried.
- **A new filter is ordered again at once, for a worn fan in a warm room.** At 33 degrees, `wear` 20
  lists both parts as suspects. If only the filter is replaced, it's back on the list within the hour.
  README.md says so, but rule 11 says that it isn't ordered again until it clogs.
- **A restart forgets why a visit was needed.** After three hours at 40 degrees and one at 26, the
  plan says "now". An hour after a restart with saved profiles, it says "not needed". A restart also
  takes a fan that keeps stalling off the list.
- **A heavy rotor's clog can order a bearing too,** as in about 40 of 8,000 rooms with sudden faults.

### Not counted as bugs
- Wear or dust that strikes all at once, during the first calibration after a new filter, can leave
  the clean filter listed for good, or be taken as clean. Real wear is unlikely to be that quick.
- Of those 8,000 rooms, five listed a clog in place of 20 steps of sudden wear, in a warm zone and a
  fan with `slows_when_clogged`. Two listed a new fan in place of a bearing, for a slow and heavy
  rotor. These weren't reduced to a plain case, and no clog was listed wrongly with slow wear.
