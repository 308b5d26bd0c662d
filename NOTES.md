# Notes

## Rules that must always hold
1. Frames from different window positions are never subtracted from each other.
2. A blink is reported as a gap, and never moves the pointer.
3. Every requested window lies wholly within the sensor.
4. The driver holds only two windows of pixels, and never has a third, even for a moment.
5. There's no pointer until a calibration has succeeded, and it never leaves the screen.
6. An eye that comes back into view is found again, wherever it is on the sensor.
7. No position is made from any sample that was taken before a pause.
8. A pause, like a blink, never moves the pointer.
9. A target is chosen only once at least eight positions on it have gathered its whole dwell time, with no break but blinks. A blink never chooses, or adds time.
10. One look makes at most one choice, even if the targets or the size change under it. At 1920 by 1080 or coarser, that holds while the head moves at up to 700 sensor pixels a second.
11. Targets and choices never change a reading, or the pointer.
12. Changing the size never loses or alters the calibration.
13. After a change of size, each poll's reading is the one that a driver made at the new size would give, with the same calibration and the same frames.
14. A look that ended before a target appeared never chooses it.
15. How the head moved earlier never leaves the pointer off once the head is still, whichever lamp glares.

## Other rules that a user would notice
- A position is the mean of four samples. The four before a gap and the four after it are dropped, and the gap is reported until twelve in a row have seen the eye.
- A still eye gives the same position whether it was followed there, or found by a search after a long blink.
- A lid that covers more than a sliver of the pupil is a gap, even if it stays there. A sliver that rests on the pupil's rim isn't a blink.
- A reflection that reaches the sensor's edge isn't used. Without the other lamp's, that's a gap.
- A pupil has to be evenly lit, so that the halo of a spot of glare isn't taken for one.
- For 400 ms, a missing eye is a `blink`, unless glare is seen, and the window waits in place. After that it's `lost`, and the driver searches. A new driver starts as `lost`. After a camera's fault or a pause, an open eye is `lost` until twelve samples in a row have seen it.
- A pause runs to a poll's very first frame, even one from the wrong window, and exactly 100 ms isn't one. Time between one poll's frames never is. A pause keeps the calibration and starts no search, and a shut eye or glare after it has its usual reason.
- A wait of more than 100 ms before a calibration dot's first frame is a pause too.
- The learned spacing of the two lamps' reflections is part of the calibration, and outlasts a pause. It's learned net of the head's movement, and mostly while the head is stillest.
- A full frame is slow, and arrives thinned out to fit one window's buffer, since the camera can skip pixels.
- A sensor that's more than 768 pixels wide or high is searched in tiles of that size, one for each poll.
- A glaring lamp is rested, and the other lamp's frame is paired with an unlit one. If both glare, that's a gap.
- Glare is anything in the window that nearly saturates, other than hot pixels and one spot for each lamp, of up to 5 pixels across. The switch leaves no gap, and the rested lamp is tried every 250 ms.
- A hot pixel is one that shines alone, or that shines in both frames of a pair and touches at most two others that shine. It's filled in from its neighbors, so it neither widens a reflection that it touches nor hides a pupil.
- Fainter glare that hides the pupil is a `blink` at first. Each lamp is tried alone once the eye is lost, or once the pupil has vanished three times with no blink or steady second between. A rested lamp is trusted again after a second in which it never hides the pupil.
- The error from faint glare on a small pupil's rim, which README.md gives, is an accepted limit. The locator isn't to be sharpened for it.
- If a calibration begins with one lamp, and the two haven't yet been seen together in two samples, the other lamp alone gives a `glare` gap. A new calibration can begin with either.
- A frame from a window that wasn't asked for is read again. The fourth in a row is a fault, and so is a clock that stands still for 1,000 pairs of frames.
- The dots start in the middle, and go clockwise from the top left, a tenth of the screen in from its edges, at its current size.
- Each dot ignores the eye for 500 ms, and then needs 100 steady samples, away from the dot before, within `patience` (10 s by default). A blink only pauses the count.
- A calibration that misses any of its dots by more than 2% of the screen is refused. It lasts as long as the driver, and isn't saved.
- A calibration has nine dots, and no fresh ones to check it. So it bends toward a stray look: one that's 100 pixels beside a corner dot passes, and leaves the pointer about 85 off there.
- A gaze beyond the screen puts the pointer at its edge, until the eye has turned too far to be seen.
- A list of targets is refused, and changes nothing, if a number repeats, a width or height is below 1, or a dwell time is outside 100 ms to 10 s. The refusal names the first target at fault. A list can be any length, and a rectangle can be anywhere.
- A position is on the target whose nearest pixel on the screen is closest, if that's at most 30 pixels away. A tie goes to the one listed later.
- Distances to a target, or from a choice, go by the pixel that the pointer would have reached if the screen had no edge.
- A poll's time is that of its last frame. A dwell begins at zero, and each position that directly follows another on its target adds the time between them, up to 100 ms, until it has the whole dwell time. The position that began it counts toward the eight. The first that meets both chooses, and ends the dwell.
- A `blink` gap holds a dwell and its count, and the position after it counts, but adds no time. Any other gap, a fault, a pause, any calibration, or a position that's off the target cancels both.
- A new list cancels a dwell at once, unless it has the very same target.
- After a choice, no dwell begins until one position is more than 50 pixels from the choosing one, and isn't on a target with the chosen number. That position may begin one. Nothing else ends the wait.
- One position that's thrown off by glare or a lid counts as looking away, so a target with another number that has taken the chosen one's place can then be chosen too. That's accepted.
- The size can change between any two polls, to any that a driver can be made with. The picture fills the same glass at every size and shape.
- A change of size takes effect at once, reads no frames and causes no gap. The pointer keeps its place on the glass, in the new pixels, even during a gap.
- A change of size keeps the targets, and doesn't scale them. Their rectangles and their reach are in pixels of the current size.
- A change of size cancels a dwell at once, and doesn't end the wait after a choice. Giving the same size again changes nothing.
- A choice keeps its place on the glass through a change of size, and a look away is 50 pixels at every size. So at a size finer than 1920 by 1080, a moving head can pass for one. That's accepted.
