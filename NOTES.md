# Notes

## Open questions
None.

## Rules that must always hold
README.md explains the terms, and gives the limits of these rules.
1. A zone whose temperature is missing or stale has all its fans at full power.
2. A fan is never set below its measured stalling power, and no tick lowers or erases one that's
   above 0.
3. Where models are rated, calibration never stops the only fan in a zone whose motor works. Without
   a rating, that holds unless a motor is dead from the start.
4. A speed is right even if the pulse counter has wrapped. If it can't be known, none is given.
5. A zone gets the air that its temperature calls for, or else all that its fans can give.
6. A stalled fan is kicked, unless rule 1 holds it at full power, and is never given up on.
7. The technician is told to bring the part that failed, and nothing for a sound fan. A fan that
   hasn't changed never has a part listed or forecast, whatever the horizon, and whatever drafts begin
   or end.
8. The starting power in a profile really starts the fan from rest, and the stalling power is never
   lower than the one that the fan has in still air.
9. A tick never panics or hangs, since that could leave a fan stopped.
10. A filter that has really been replaced isn't ordered again until it clogs.
11. Once a fan has been measured low, neither dust nor a new filter takes its worn bearing off the list.
12. A zone is never said to have a spare fan unless it has enough air whichever one fan it loses.
13. A visit plan never leaves out a part that the report lists, or counts one twice.
14. A hold never outlasts its time, even if nobody releases it. Nor does it win over rules 1, 2, 5
    or 6.
15. Restarts an hour or more apart never make a fan lose its turn at calibration for good.

## Other rules

### Zones and sensors
- A zone with no fans, or with one that's unknown or listed twice, is refused. A fan in no zone idles.
  A zone can have at most 100 million fans.
- A temperature is stale after the zone's `max_age`, which is 30 seconds by default. One that's dated
  in the future, or is outside -55 to 150 degrees, counts as missing.
- A sensor is ordered after ten minutes without a temperature, until one arrives. It's also ordered
  once its zone has lost its temperature five times with no steady hour in between, until it has had
  one. A loss is a tick without a temperature after a tick with one, and a steady hour has one at
  every tick. If both rules apply, the reason given is "has no temperature". A restart forgets both.

### Making up air
- A fan with no fault makes up any speed that it has lost since it was first measured.
- Below what its last calibration measured, a fan that's slower than its curve gets more power within
  a few minutes, up to that of the lowest measured point. A surplus is given up slowly, and up to 3
  steps of it can stay. One that has strayed from its curve has its power made up at any speed, until
  three minutes before its six hours' wait for a calibration is up.
- Until it's measured, a fan is expected to be as fast as the others of its model. After eight minutes
  with none of those measured, it gets its share of the powers above its idle, which is more than it
  needs.

### Stalls and kicks
- After start-up, a stall or a calibration, a fan gets full power until it outruns any draft.
- A stopped fan gets three kicks in about 25 seconds, and is then reported as dead. It stays at full
  power, with a fresh kick every ten minutes, and returns to service if it turns. Between kicks it
  drops to its floor, or to half power if that's lower, but not below its stalling power.
- Each stall in service adds 8 steps to a fan's idle, until its stalling power is measured again.
- A fan that stalls three times with no quiet week in between counts as failing, and a new one is
  ordered unless a worn bearing explains it. A restart forgets recent stalls.

### Dead motors
- When a calibration begins, a fan that shares a zone with it gets the 8 seconds of full power if it's
  slow enough for a draft, then or in the next two minutes.
- A fan is far too slow if it's asked for 15% of its top speed or more, gives under five sixths of that
  and is slow enough for a draft. Its five minutes end if it catches up or outruns any draft.
- A fan that hasn't been measured is judged by the first top speed of the fastest one with an equal
  `Model`. If it was measured at no more than a draft's speed beside that, its profile is dropped,
  but for any stalling power above 0. So fans that differ ninefold in speed need different models.

### Calibration
- A fan is due after two minutes of steady turning from start-up or a repair. If a calibration is cut
  short, or the fan stalls or strays from its curve, the next comes 30 minutes after the last, or 6
  hours if the fan can't be spared.
- Of the fans that are due, one that has been repaired goes first. The others wait up to three minutes
  for a fan that's ahead of them to start. A calibration that a restart cuts off isn't a turn, unless
  it was the first of its run.
- While a fan is calibrated, those that share a zone with it run at about a quarter of their top
  speed or more, or three tenths of their rating.
- A zone's only working fan never gets less power from calibration than cooling would give it. So it
  keeps to its `safe_power`, which is full power if none is given.
- Calibration keeps to a stalling power from the moment that it finds one. So that figure can only
  rise until the bearing or the whole fan is replaced, or another profile is restored.
- A calibration that has stayed at one power for an hour, without the speed settling, is cut short.
- A speed that a draft could give is left out of the curve if it's more than 30 rpm above the
  straight line through the two points above it. It's measured again if the search for the stall
  passes that power.

### Thresholds
- A threshold only counts once it has been found twice. If it's new, or differs from the last
  calibration's, the search is repeated from close by, at most twice. A starting power agrees if it's
  from 4 steps below the last to 2 above, and the higher is kept. If they never agree, or a gust is
  seen, a draft is blamed. A fan that holds one slow speed over its lowest powers can't be told from
  one in a draft.
- A stop only counts as the stalling power once single steps have found it, and the fan has restarted
  without a kick. If calibration is cut short in between, the fan idles above it. If the fan outruns a
  draft on that same power, then or in the repeat, the calibration is cut short.
- A fan is at rest once it has given no pulse for a minute, or for two minutes if it has moved
  again without starting. Ten seconds will do for a repeat. Being below `min_rpm` only means that it
  has stalled.
- When no new starting power can be measured, the last one stands, along with what it said of the
  bearing. It's dropped if the fan now keeps turning at its stalling power.
- Thresholds that a draft hides stand only while the fan's curve does. If it needs 3 more steps at low
  speed than when they were measured, its stalling power is raised to the lowest point at which its
  motor was seen to turn it. If it needs 3 fewer than last time, its starting power is dropped.

### Bearings and filters
- Each fan has its own filter, which counts as clean when the fan is first measured.
- Speeds that a draft could give play no part in diagnosis. A curve whose ends are both within 60 rpm
  of the first curve's shows no fault.
- A fan that runs no slower than it does at some least power, of up to 90, gets the same parts as any
  other.
- Wear is taken to cost half as much again at top speed. A bearing that's badly worn and doesn't do
  that can put a filter on the list too, as a suspect.
- A fan that has slowed by 4%, but can't be measured low, orders both a bearing and a filter. If one of
  them is already known to have failed, the other is ordered once the top speed has moved by a further
  4%, and stays on the list until the fan can be measured lower.
- Parts that are listed at a fan's first low measurement stay listed until they're replaced. But two
  suspects are both cleared if either repair gives the fan its speed back, or if its drag is measured
  to have gone. After a new bearing, the next low measurement takes the first one's place.
- A new filter only clears a suspected bearing if the fan gets back to within 3% of its sound speed
  (4% if it has never been measured low), or can be measured low enough to tell. A fan that was fitted
  behind a clogged filter has no sound speed until it has had a clean one. In a fan that has been
  measured low, a listed bearing is otherwise only cleared by a new one, or by a measurement of under
  6 steps of wear, allowing for noise.
- A new filter has made no difference if the fan's top speed is within 2% of its last one, or its curve
  has changed by less than half of what counts as a clog. After a new bearing, only the curve counts.

### Older profiles
- A starting power that was saved without `is_start_from_rest` may be that of a fan that was still
  moving. `restore` drops one that's within 20 steps of the stalling power, and any blame that it put
  on the bearing. The next one that's measured is then taken as sound. A higher one is kept, and
  `record_repair(fan, :new_bearing)` clears it.
- `restore` also drops what was measured of a draft. That's a stalling power of 0 in a fan that was
  slow but turning with no power, and the curve and suspected faults of one that a draft could outrun
  at full power. If the fan's rating shows that its saved top speed could be a draft's, it's the whole
  profile, but for any stalling power above 0.

### Holds
These come before the other rules above.
- A held fan gets its power even below its idle or its `safe_power`. When it has to have more, it's
  still held, and its time runs on.
- If a zone would be short of air with all its other fans at full power, its held fans make up just
  what's missing, slowest first. Beside a held fan, one that has just been repaired or calibrated
  counts as turning until its next speed is known.
- A held fan gets at least its idle for the rest of that hold once it has stalled, or has been raised
  for two minutes and is still slow enough for a draft.
- A stall isn't counted against a fan that's held below its idle, or in the two minutes after that.
  Only one stall is excused for each hold.
- A hold cuts its fan's calibration short, and one that's due waits until the fan has been back in
  service for two minutes.
- A held fan isn't sped up or checked for another's calibration, though it's still checked if it's far
  too slow. The other is only spared if its zones have enough air with the held fan as it is. A fan
  that's held within 7 steps of its stalling power, or below its `safe_power` if that isn't known,
  doesn't count as a partner.

### Forecasts
- The horizon includes its last day, and a forecast is for at least 1 day.
- Forecasts follow the plan's other reasons, soonest first, then by fan, bearing first. They count in
  the packing list. A part that's listed as a suspect isn't forecast too.
- Four weeks without measured change end a forecast. A recorded repair ends it for the parts replaced,
  and for no other. A new fan replaces the bearing but not the filter, whose forecast goes on counting
  down until the new fan has a pace of its own. Meanwhile it's earlier than the report.
- The pace survives a restart, and an old profile has none yet. Only time that the driver runs counts.
  Each run counts to the nearest hour, and a gap of over an hour between ticks doesn't count.

### Zones in a visit plan
- A spell at or above some temperature never counts toward a peak if it's under ten minutes. One of
  twenty minutes always does, and is forgotten 24 to 25 hours later, or when a repair is recorded for
  one of the zone's fans.
- A loss of temperature that's shorter than ten minutes doesn't break a spell, and its time doesn't
  count toward one. A loss of ten minutes or more breaks it. The time since the last tick is lost if
  this tick has no temperature, or if it ends a loss and is ten minutes late.
- A zone *needs* the air that its peak calls for. It *has* what its fans could give at full power, by
  weight, as sharing counts them. But a fan counts for nothing while a new one is on the list, and
  being calibrated or kicked takes nothing off. *Enough* is more than nothing, and no less than any
  need. Percentages are rounded down, after comparing, which goes by the exact temperature.
- A zone gets the first state that fits: "is overheating" if its peak is at or above `hot`, "is short
  of air" if it hasn't enough, "can't be judged" if it has no peak, "has no spare fan" if losing some
  one fan would leave it without enough, or else "has a spare fan".
- A visit is "now" if a zone is overheating or short of air. Otherwise it's "soon" if the plan lists a
  part for a fan or the sensor of a zone that has no spare fan or can't be judged, "routine" if it
  lists any part, or else "not needed".
