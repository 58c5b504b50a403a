# Notes
## Open questions
There are none.

## Rules that must always hold
1. A truck with an incomplete or implausible reading is always called in.
2. Any other truck passes exactly when its corrected axles, groups and total are within their limits and, with the bridge formula on, none of its runs is over. That leaves no run untested: a pair within 96 in is held to the tandem limit, and any other run to its allowance.
3. A truck gets `over_bridge` exactly when the formula is on and one of its runs is over. Then, and only then, its verdict names a run, which is the worst.
4. A truck is weighed at the entered temperature while there is one, and never at a temperature that its station doesn't believe. While an implausible one is entered, every reading counts as implausible.
5. Tightening a limit never lets a previously stopped truck pass. Switching the bridge formula on, or lowering its percentage, is a tightening. Entering, changing or clearing a temperature isn't one, just as changing the calibration isn't.
6. A batch gives every truck exactly the corrected weights, reasons and worst run that the plain version gives it, and a replay counts exactly the stops that the plain version would cause with those limits.
7. No number that's out of range switches a setting off.

## Other rules
- A speed or temperature beyond a curve's ends isn't implausible for that alone. Only the station's plausible ranges decide.
- Plausible ranges apply to the loads as measured, before they're corrected.
- A plausible range whose minimum is above its maximum believes nothing, so every truck is called in.
- In a replay, a truck with several reasons is one stop, and counts once under each reason.
