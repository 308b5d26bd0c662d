# Reviews

## 2027-01-08, of 22063df

### What was tried
A separate program imported the package and compared it with the simulator's true gaze. It tried:

- About 7,000 still scenes, with every pupil size, either lamp's glare and changing daylight, after calibrating with and without glare.
- 6,000 searches on four sizes of sensor. Each found the eye.
- 900 blinks of 50 to 800 ms, and 1,200 more with slow polling. None threw the pointer.
- 7,000 cases of faint glare or a resting lid, on pupils of 21 to 44 pixels. None was over 42 pixels off.
- Looks far beyond each edge, none of which landed inside the screen, and late windows, noise, and dim or saturated pupils.
- Head movements before and during a switch of lamps or a calibration, and choices at up to 7680 by 4320.

### Bugs
Both use the simulator's defaults and a screen of 1920 by 1080, and calibrate by nine dots with the sitter looking right at each. A head speed of 350 is about 5 cm a second.

**1. A small head movement just before the on-axis lamp glares leaves the pointer 50 to 100 pixels off, and the wrong target is chosen.**

- Input: calibrate a `Chooser`, look at (0.25, 0.25), which is (480, 270), and poll 150 times. Set `head_speed: Point(350.0, 0.0)` for 60 polls, which moves the head 12 mm. Then stop the head where it is, set `on_axis_glare: Glare {}`, and poll 150 times. Give target 1 at (460, 250) and target 2 at (360, 250), each 40 by 40, and poll 200 times.
- Right answer: a pointer near (480, 270), and target 1. The head is still, and the pupil is 28 pixels across. README.md lets the head move sideways, promises "about 30 off at worst" with exceptions that don't apply here, and advises targets of this size and spacing. Either the movement or the glare alone leaves the pointer within 7 pixels, and chooses target 1.
- What it did: it **chose target 2**, with the pointer at (427, 262). There was no gap, and 30 seconds later it was still at (428, 261). It came right when the glare went. A speed of 500 gives (411, 263), 700 gives (380, 258), and `Point(0.0, 700.0)` gives (481, 364).
- It can spoil a calibration too. Poll a new `Driver` 150 times, move the head at `Point(500.0, 0.0)` for 60 polls, stop it, and set that glare. Then calibrate, which succeeds, and clear the glare. With a still head and no glare, a look at (480, 270) reads as (554, 269), and is still about 75 off after 2,800 polls. Without the movement it's within 9.
- It can also make one look choose twice. Choose a target at (380, 220), 200 by 100, give it a new number, and keep looking at it. Move the head at `Point(500.0, 0.0)` for 80 polls, with the glare from the 61st, and then stop. The new number is chosen.

**2. After a calibration with a wide pupil, the top corners are about 50 pixels off once the pupil narrows.** This one is minor.

- Input: calibrate a `Driver` with `pupil_radius: 22.0`. Set the radius to 14, as when a bright page appears, and look at (1860, 43). There's no glare, lid or movement.
- Right answer: within about 30 pixels. Both pupils are in README.md's range, and it allows 50 for the widest only "while a lamp glares". With the radius left at 22, the pointer is within 20.
- What it did: (1901, 11), which is 52 off, for all of 500 polls. Calibrating at a radius of 20, and then looking at (40, 40) at 18, is 42 off.

### For the owner to decide
These are gaps that README.md or NOTES.md names. Each was tried, and could hurt a sitter.

- **At 3840 by 2160, a head movement alone can make one look choose twice.** Choose a target while looking at (0.25, 0.25), and put another number in its place. Move the head at `Point(500.0, 0.0)` for 60 polls, and stop, with the gaze unchanged. The second target is chosen. At 1920 by 1080 it isn't, even at 700. README.md warns of errors at that size, but NOTES.md accepts only those from glare or a lid. Should the 50 pixels grow with the size? This bears on the open question in NOTES.md.
- **A stray look during a calibration chooses the wrong target later.** A look at (292, 108) for the dot at (192, 108) passes. With 40-pixel targets centered at (192, 108) and (92, 108), a look at the first then chooses the second. The error is already accepted, but the advice on targets came later, and doesn't allow for it.
- **A sitter who has only ever been seen under one lamp loses the pointer if the glare moves straight to that lamp.** All of 1,000 polls were `glare`, though the other lamp was clear. It's reported as a gap, as NOTES.md says, but a sitter with no hands can't ask for a new calibration.
