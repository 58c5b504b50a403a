# Notes
## Open questions
There are none.

## Rules that must always hold
1. A truck with an incomplete or implausible reading is always called in.
2. Tightening a limit never lets a previously stopped truck pass. Switching the bridge formula on, or lowering its percentage, is a tightening. Entering, changing or clearing a temperature isn't one, just as changing the calibration isn't.
3. No truck passes with an axle, a group or a total whose corrected weight is over its limit.
4. A truck with a sound reading that is within every limit, and within the bridge formula if that's on, is never stopped.
5. A batch gives every truck exactly the corrected weights, reasons and worst run that the plain version gives it.
6. A replay counts exactly the stops that screening each truck with those limits would cause.
7. With the bridge formula on, no truck passes with a run that's over, and no truck gets `over_bridge` without one.
8. A verdict names a run exactly when it has `over_bridge`, and that run is the worst.
9. While a temperature is entered, every corrected weight is the one that the calibration gives at that temperature.
10. With the formula on, every run of a truck with a sound reading is tested: a pair within 96 in by the tandem limit, and any other by its allowance.
11. No truck is weighed at a temperature that its station doesn't believe. While an implausible one is entered, no reading counts as sound.
12. No number that's out of range switches a setting off.

## Other rules
- A curve is refused if it has no points, or if their speeds or temperatures don't strictly rise.
- A speed or temperature beyond a curve's ends isn't implausible for that alone. Only the station's plausible ranges decide.
- Plausible ranges apply to the loads as measured, before they're corrected.
- A plausible range whose minimum is above its maximum believes nothing, so every truck is called in.
- A replay's stops include the incomplete and implausible readings, which no limit changes.
- A truck with several reasons is one stop, and counts once under each reason.
- The bridge percentage applies to the 68,000 lb for two tandems as it does to any other allowance.
