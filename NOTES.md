# Notes
There are no open questions.

## Rules that must always hold
1. Frames from different window positions are never subtracted from each other.
2. A blink is reported as a gap, and neither it nor a pause ever moves the pointer.
3. Every requested window lies wholly within the sensor.
4. The driver holds only two windows of pixels, and never has a third, even for a moment.
5. There's no pointer until a calibration has succeeded, and it never leaves the screen.
6. An eye that comes back into view is found again, wherever it is on the sensor.
7. No position is made from any sample that was taken before a pause.
8. A target is chosen only once at least eight positions on it have gathered its whole dwell time, with no break but blinks. A blink never chooses, or adds time, and a look that ended before a target appeared never chooses it.
9. One look makes at most one choice, even if the targets or the size change under it. At 1920 by 1080 or coarser, that holds while the head moves at up to 700 sensor pixels a second.
10. Targets and choices never change a reading, or the pointer.
11. Changing the size never loses or alters the calibration. Each later reading is the one that a driver made at the new size would give, with that calibration and the same frames.
12. How the head moved earlier never leaves the pointer off once the head is still, whichever lamp glares.

The owner has accepted some of README.md's limits, and they aren't to be fixed. They are the last four errors in its table, the false looks away, and the `glare` gap of a sitter who has only been seen under one lamp.

## Other rules that a user would notice
### Positions and gaps
- A position is the mean of four samples. The four on each side of a gap are dropped, and the gap keeps its reason until positions return.
- A gaze beyond the screen puts the pointer at its edge, until the eye has turned too far to be seen.
- A still eye gives the same position whether it was followed there, or found by a search.
- A lid that covers more than a sliver of the pupil is a gap, even if it stays there. So is a pupil that isn't evenly lit, which may be a halo of glare.
- A reflection that reaches the sensor's edge isn't used. Without the other lamp's, that's a gap.
- For 400 ms, a missing eye is a `blink`, unless glare is seen, and the window waits in place. After that it's `lost`, and the driver searches. An open eye is also `lost` for a new driver, and after a camera's fault, until twelve samples in a row have seen it.
- A pause runs, by the camera's clock, from one call's last frame to the very first of the next poll or calibration dot, even one from the wrong window. Time between one poll's frames is never a pause.
- A pause keeps the calibration and starts no search, and a shut eye or glare after it has its usual reason.

### The camera and the lamps
- A search reads a full frame, thinned out to fit one window's buffer. A sensor that's more than 768 pixels wide or high is searched in tiles of that size, one for each poll.
- A frame from a window that wasn't asked for is read again. The fourth in a row is a fault, and so is a clock that stands still for 1,000 pairs of frames.
- Glare is anything in the window that nearly saturates, other than hot pixels and one spot for each lamp, of up to 5 pixels across.
- A glaring lamp is rested, with no gap, and tried every 250 ms. Meanwhile the other lamp's frame is paired with an unlit one. If both glare, that's a gap.
- Fainter glare that hides the pupil is a `blink` at first. Each lamp is tried alone once the eye is lost, or once the pupil has vanished three times with no blink or steady second between. A rested lamp is trusted again after a second in which it never hides the pupil.
- A hot pixel is one that shines alone, or that shines in both frames of a pair and touches at most two others that shine. It's filled in from its neighbors, and causes no gap.
- Either lamp can stand in for the other once two samples have seen both. The spacing of their reflections is learned net of the head's movement, and mostly while the head is stillest. It's part of the calibration, and outlasts a pause.

### Calibrating
- The dots start in the middle, and go clockwise from the top left, a tenth of the screen in from its edges, at its current size.
- Each dot ignores the eye for 500 ms, and then needs 100 steady samples, away from the dot before, within `patience` (10 s by default). A blink only pauses the count.
- A calibration can begin under either lamp. It lasts as long as the driver, and isn't saved.

### Targets and sizes
- A list can be any length, and a rectangle can be anywhere, but only its pixels on the screen count. A refusal names the first target at fault.
- Distances to a target, or from a choice, go by the pixel that the pointer would have reached if the screen had no edge.
- A poll's time is that of its last frame. A dwell begins at zero, and each position that directly follows another on its target adds the time between them, up to 100 ms, until it has the whole dwell time.
- The position that begins a dwell counts toward the eight, and so does the one after a blink. The first that has both the time and the count chooses, and ends the dwell.
- Only a look away ends the wait after a choice, and that position may begin a dwell.
- The size can change between any two polls, to any that a driver can be made with, and reads no frames. The pointer and the latest choice keep their places on the glass, even during a gap. Giving the same size again changes nothing.
