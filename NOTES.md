# Notes

## Open questions
- **What is there to switch to, with only two lamps?** We take it that the glaring lamp is rested, and the other lamp's frame is paired with an unlit one. If both glare, that's a gap.
- **How can a driver that holds two windows use a full frame?** We take it that the camera can skip pixels, as most sensors can. A full frame is still slow, but arrives thinned out to fit one window's buffer.

## Rules that must always hold
1. Frames from different window positions are never subtracted from each other.
2. A blink is reported as a gap, and never moves the pointer.
3. Every requested window lies wholly within the sensor.
4. The driver holds only two windows of pixels.
5. There's no pointer until a calibration has succeeded, and it never leaves the screen.
6. An eye that comes back into view is found again, wherever it is on the sensor.
