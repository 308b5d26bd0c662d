// Looks for a lost eye. A survey is slow, so each one gives several leads to try in close-up.

import ../camera { Sensor }
import ./frames { Frames, Lighting, Pair }
import ./peaks
import ./point { Point, origin }
import ./windows

const max_leads = 8

// `places[tried..count]` are still to be tried, and the likeliest comes first.
type Leads { places: [Point; max_leads] = [origin; max_leads], count: Size = 0, tried: Size = 0 }

pub type Search { surveys_done: Size = 0, leads: Leads = Leads {} }

pub fn Search.new() -> Search { Search {} }

// The next place to look. It makes a survey if it has run out, and gives none if that shows
// nothing.
pub fn Search.next_lead(edit self, edit frames: Frames, sensor: Sensor) -> Point? {
  if @leads.tried == @leads.count {
    // Glare can hide the pupil from either lamp, so each pass over the sensor has another lighting.
    pass = @surveys_done / windows.survey_count(sensor)
    lighting = Lighting.all[pass % Lighting.all.size]
    @leads = frames.capture(windows.survey(sensor, @surveys_done), lighting, leads_in)
    @surveys_done += 1
    if @leads.count == 0 { return none }
  }

  @leads.tried += 1
  @leads.places[@leads.tried - 1]
}

fn leads_in(pair: Pair) -> Leads {
  var leads = Leads {}
  while leads.count < max_leads {
    leads.places[leads.count] = peaks.highest(pair, leads.places[..leads.count]) else break
    leads.count += 1
  }

  leads
}
