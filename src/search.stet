// Looks for a lost eye. A survey is slow, so each one gives several leads to try in close-up.

import ../camera { Camera, Sensor }
import ./frames { Frames, Lighting }
import ./peaks { Leads }
import ./point { Point }
import ./windows

// `lighting` is that of the survey that gave the leads.
pub type Search {
  surveys_done: Size = 0,
  leads: Leads = Leads(),
  pub readonly lighting: Lighting = :alternating,
}

pub fn Search.new() -> Search { Search {} }

// The next place to look. If the leads have run out, it makes a survey, which may show none.
pub fn Search.next_lead(edit self, edit frames: Frames, sensor: Sensor) -> Point? {
  // The surveys are made in order, and one that the camera fails is made again.
  claim before Camera.capture(window, _, _) { window == windows.survey(sensor, old @surveys_done) }
  claim @surveys_done == old @surveys_done + Int(succeeds and Camera.capture called)

  if @leads.next() is some(lead) { return lead }

  // Glare can hide the pupil from either lamp, so each pass over the sensor has another lighting.
  pass = @surveys_done / windows.survey_count(sensor)
  @lighting = Lighting.all[pass % Lighting.all.size]
  @leads = frames.capture(windows.survey(sensor, @surveys_done), @lighting, Leads.find)
  @surveys_done += 1
  @leads.next()
}
