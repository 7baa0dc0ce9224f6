# Notes

## Open questions
- **How is a zone's only fan measured?** Finding a starting or stalling power means stopping the
  fan, and that's forbidden for the only working fan in a zone. Safety wins: calibration never gives
  such a fan less power than cooling would. It learns only the upper part of its curve, and keeps
  above the `safe_power` from its data sheet, which is full power if none is given.
- **May calibration go below a stalling power that it measured earlier?** The spec says never, and
  it's taken at its word. So a fan is never switched off, and its measured stalling power can only
  rise until its bearing or the whole fan is replaced.
- **What does a clogged filter look like?** The spec gives only power and pulses. Friction costs
  about the same power at every speed, and air costs power by the square of the speed. So a change
  at low speed is blamed on the bearing, and one that grows with speed on the filter. Each fan is
  taken to have its own filter, and to be sound when it's first measured.

## Rules that must always hold
1. A zone whose temperature is missing or stale has all its fans at full power.
2. A fan is never set below its measured stalling power.
3. Calibration never stops the only working fan in a zone.
4. A speed is right even if the pulse counter has wrapped. If it can't be known, none is given.
5. A zone gets the air that its temperature calls for, or else all that its fans can give.
6. A stalled fan is kicked, and is never given up on.
7. The technician is told to bring the part that failed, and nothing for a sound fan.
