# Notes
## Open questions
SPEC.md is a short brief, so these were decided here. The owner may want another answer.

- **Which units?** Whole pounds, inches, miles per hour and degrees Fahrenheit.
- **What does a calibration look like?** Two curves of factors, one by speed and one by pavement temperature, which are multiplied together.
- **What is a group, and which limit does it get?** Axles are in one group while each is within the station's `group_spacing` of the next. The limits for smaller groups still apply inside a larger one, and a group of five or more is held as a whole to the limit for four. Both choices err toward calling a truck in. With the README's limits, five close axles of 10,001 lb each are stopped.
- **Is the federal bridge formula wanted?** The brief names only single, group and total weights, so it isn't applied. Nor is there a separate limit for the steering axle. Both choices err toward letting a truck pass. With the README's limits, four axles of 20,000 lb that are 97 in apart are in no group, and pass.

## Rules that must always hold
1. A truck with an incomplete or implausible reading is always called in.
2. Tightening a limit never lets a previously stopped truck pass.
3. No truck passes with an axle, a group or a total whose corrected weight is over its limit.
4. A truck with a sound reading that is within every limit is never stopped.
5. A batch gives every truck exactly the corrected weights and reasons that the plain version gives it.
6. A replay counts exactly the stops that screening each truck with those limits would cause.

## Other rules
- A curve is refused if it has no points, or if their speeds or temperatures don't strictly rise.
- A speed or temperature beyond a curve's ends isn't implausible for that alone. Only the station's plausible ranges decide.
- Plausible ranges apply to the loads as measured, before they're corrected.
- A plausible range whose minimum is above its maximum believes nothing, so every truck is called in.
- A replay's stops include the incomplete and implausible readings, which no limit changes.
- A truck with several reasons is one stop, and counts once under each reason.
