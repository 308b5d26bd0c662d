# Reviews

## 2027-01-08, of 22063df

### What was tried
A separate program imported the package and compared it with the simulator's true gaze. It tried:

- About 7,000 still scenes, with every pupil size, either lamp's glare and changing daylight, after calibrating with and without glare.
- 6,000 searches on four sizes of sensor. Each found the eye.
- 900 blinks of 50 to 800 ms, and 1,200 more with slow polling. None threw the pointer.
- 7,000 cases of faint glare or a resting lid, on pupils of 21 to 44 pixels. None was over 42 pixels off.
- Looks far beyond each edge, none of which landed inside the screen, and late windows, noise, and dim or saturated pupils.
- Head movements before and during a switch of lamps or a calibration, and choices at up to 7680 by 4320.

### Bugs
Both use the simulator's defaults and a screen of 1920 by 1080, and calibrate by nine dots with the sitter looking right at each. A head speed of 350 is about 5 cm a second.

**1. A small head movement just before the on-axis lamp glares leaves the pointer 50 to 100 pixels off, and the wrong target is chosen.**

- Input: calibrate a `Chooser`, look at (0.25, 0.25), which is (480, 270), and poll 150 times. Set `head_speed: Point(350.0, 0.0)` for 60 polls, which moves the head 12 mm. Then stop the head where it is, set `on_axis_glare: Glare {}`, and poll 150 times. Give target 1 at (460, 250) and target 2 at (360, 250), each 40 by 40, and poll 200 times.
- Right answer: a pointer near (480, 270), and target 1. The head is still, and the pupil is 28 pixels across. README.md lets the head move sideways, promises "about 30 off at worst" with exceptions that don't apply here, and advises targets of this size and spacing. Either the movement or the glare alone leaves the pointer within 7 pixels, and chooses target 1.
- What it did: it **chose target 2**, with the pointer at (427, 262). There was no gap, and 30 seconds later it was still at (428, 261). It came right when the glare went. A speed of 500 gives (411, 263), 700 gives (380, 258), and `Point(0.0, 700.0)` gives (481, 364).
- It can spoil a calibration too. Poll a new `Driver` 150 times, move the head at `Point(500.0, 0.0)` for 60 polls, stop it, and set that glare. Then calibrate, which succeeds, and clear the glare. With a still head and no glare, a look at (480, 270) reads as (554, 269), and is still about 75 off after 2,800 polls. Without the movement it's within 9.
- It can also make one look choose twice. Choose a target at (380, 220), 200 by 100, give it a new number, and keep looking at it. Move the head at `Point(500.0, 0.0)` for 80 polls, with the glare from the 61st, and then stop. The new number is chosen.

**2. After a calibration with a wide pupil, the top corners are about 50 pixels off once the pupil narrows.** This one is minor.

- Input: calibrate a `Driver` with `pupil_radius: 22.0`. Set the radius to 14, as when a bright page appears, and look at (1860, 43). There's no glare, lid or movement.
- Right answer: within about 30 pixels. Both pupils are in README.md's range, and it allows 50 for the widest only "while a lamp glares". With the radius left at 22, the pointer is within 20.
- What it did: (1901, 11), which is 52 off, for all of 500 polls. Calibrating at a radius of 20, and then looking at (40, 40) at 18, is 42 off.

### For the owner to decide
These are gaps that README.md or NOTES.md names. Each was tried, and could hurt a sitter.

- **At 3840 by 2160, a head movement alone can make one look choose twice.** Choose a target while looking at (0.25, 0.25), and put another number in its place. Move the head at `Point(500.0, 0.0)` for 60 polls, and stop, with the gaze unchanged. The second target is chosen. At 1920 by 1080 it isn't, even at 700. README.md warns of errors at that size, but NOTES.md accepts only those from glare or a lid. Should the 50 pixels grow with the size? This bears on the open question in NOTES.md.
- **A stray look during a calibration chooses the wrong target later.** A look at (292, 108) for the dot at (192, 108) passes. With 40-pixel targets centered at (192, 108) and (92, 108), a look at the first then chooses the second. The error is already accepted, but the advice on targets came later, and doesn't allow for it.
- **A sitter who has only ever been seen under one lamp loses the pointer if the glare moves straight to that lamp.** All of 1,000 polls were `glare`, though the other lamp was clear. It's reported as a gap, as NOTES.md says, but a sitter with no hands can't ask for a new calibration.

## 2027-01-08, a second review, of 3f68be5

### What was tried
A separate program imported the package, with a camera of its own around the simulator to add waits, hot pixels and faults. It looked where the first review didn't. These found the bugs below:

- A head that sways, trembles or moves steadily, with looks all over the screen.
- Short dwell times with slow polling.
- 28,000 scenes with glare on one lamp and faint glare or a lid under the other, or faint glare under both.
- One hot pixel, in 20,000 places and scenes around the pupil and the reflections.

These found nothing:

- 2,600 blinks of 100 ms to 3 s, with every pupil size, two thirds of them under glare. None moved the pointer by more than 25 pixels.
- 5,000 searches, most under glare and half for the smallest pupil, with and without late windows. Each found the eye.
- 7,000 scenes at the sensor's edges, 3,000 of daylight and pupil brightness, and 900 of glare that grows slowly.
- Looks far beyond the screen after 70 calibrations whose looks were each up to 20 pixels off each way. None landed inside it.
- A camera's fault at 60 points of a second calibration, which always kept the first, and the smallest and largest sizes and targets.

### Bugs
Each uses the simulator's defaults and a new `Chooser` of 1920 by 1080, calibrated with the sitter looking right at each dot.

**1. While the head sways, one steady look chooses again and again.** The first review saw a head movement do this only at 3840 by 2160. It happens at 1920 by 1080 too, with no glare, lid or gap.

- Input: look at (480, 270), and poll 150 times. Then before each poll `i` of 2,500, set `head_speed: Point(700.0 * (tau * F64(i) / 250.0).cos(), 0.0)`, keeping the rest of the scene. That rocks the head 16 mm to each side, once a second. Give one target at (380, 220), 200 by 100, and a new number for it after each choice, as a page with a Next button would.
- Right answer: one choice, as with a still head, since the gaze never moves. Rule 10 says so, and NOTES.md excuses only glare or a lid. README.md lets the head move sideways, and promises "about 30 off at worst".
- What it did: it **made ten choices in ten seconds**, with the pointer up to 43 off. A look at (160, 540), with the target centered on it, makes ten at a speed of 500, which is 11 mm to each side.
- Of 50 looks across the screen, swaying across or down, all chose more than once at 700, ten at 500, and none at 350. A tremor of 2 mm to each side, eight times a second, also chose twice.

**2. With slow polling and a short dwell time, a target that the gaze only jumped over is chosen.**

- Input: let 46 ms pass on the camera's clock before each poll, which makes 20 polls a second. Look at (200, 540) for 20 polls. Give target 1 at (560, 440), 800 by 200, with a `dwell_time` of 100 ms. Then look straight at (1720, 540), and keep polling.
- Right answer: no choice. The pace and the dwell time are both allowed, and in no frame was the gaze within 300 pixels of the target.
- What it did: it gave (592, 573), (962, 582) and (1331, 572), and the last of those **chose target 1**. That meets the words of rule 9, but nobody rested their gaze there. Waits of 90 ms do the same with a dwell time of 180 ms. It didn't happen with waits of 29 ms or less, or a dwell time of 200 ms or more.

**3. While one lamp glares, a speck of glare by the other's reflection leaves an ordinary pupil about 50 pixels off.** This one is minor.

- Input: look at (430, 320), and poll 150 times. Set `off_axis_glare: Glare {}`, and poll 200 times. Then add `on_axis_glare: Glare { offset: Point(1.5, -1.5), radius: -2.5 }`.
- Right answer: a `glare` gap, or a pointer within about 30 pixels. The pupil is 28 across, and README.md allows more only for the widest, or one under 20. With the first glare alone, it's within 5.
- What it did: (460, 361), and up to 54 off, for 2,428 of 2,500 polls. About 50 of 14,000 such scenes were over 42 off, and the worst was 56.

**4. While one lamp glares, a lone hot pixel near the other's reflection is taken for glare, and stops the pointer.** This one is minor, and needs a still head.

- Input: look at (960, 540), and set `off_axis_glare: Glare {}`. Have the sensor's pixel (317, 237) read 255 in every frame. It's 4 pixels from the middle of the on-axis reflection, and doesn't touch it.
- Right answer: positions, as there are with either the glare or the pixel alone. NOTES.md says that lone hot pixels aren't glare.
- What it did: all of 2,500 polls were `glare`. Twenty pixels near that reflection give such a gap.

### For the owner to decide
- **With slow polling, a look that ended before a target appeared can choose it.** Wait 90 ms before each poll, and look at (480, 270) for 20 polls. Look away to (1440, 810), and only then give a target of 200 by 200, centered on (480, 270), with a dwell time of 250 ms. It's chosen. README.md says that positions trail the eye, but not that they can choose on a page that the sitter never looked at. Should it give a shortest safe dwell time for each pace? That bears on bug 2 as well.
