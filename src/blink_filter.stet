// Smooths the eye's offsets, and drops those on both sides of a gap. A lid distorts the pupil and
// the reflections a little before it hides them, so an offset is held back until the eye has stayed
// open.

import ./point { Point, mean, origin }
import ./sample { Gap, Sight }

// This many samples are dropped before a gap, and after it. At 250 a second, that's 16 ms.
const margin = 4
const averaged = 4
const span = margin + averaged + margin

// `recent` ends with the newest offset. Its last `unbroken` came after the latest gap.
pub type BlinkFilter {
  recent: [Point; span] = [origin; span],
  unbroken: Size = 0,
  latest_gap: Gap = :lost,
  pub readonly was_seen: ProofOnly<List<Bool>> = proof_only([]),
} where unbroken <= span
  claim ends_seen(@was_seen, @unbroken)

// Whether the eye was seen in each of the last `count` samples.
pub spec fn ends_seen(was_seen: [Bool], count: Int) -> Bool {
  count <= was_seen.size and every i in was_seen.size - count..was_seen.size { was_seen[i] }
}

pub fn BlinkFilter.new() -> BlinkFilter { BlinkFilter {} }

// Takes the next sample, and returns what can be trusted. A gap lasts until the eye has settled.
pub fn BlinkFilter.pass(edit self, sight: Sight) -> Sight {
  claim @was_seen == old @was_seen + [sight is :offset(_)]
  claim if sight is :gap(gap) { result == :gap(gap) }
  claim if result is :offset(_) { ends_seen(@was_seen, 12) }

  @was_seen = proof_only(@was_seen + [sight is :offset(_)])
  match sight {
    :gap(gap) => {
      @latest_gap = gap
      @unbroken = 0
    }
    :offset(offset) => {
      @recent.copy_items(1, 0, span - 1)
      @recent[span - 1] = offset
      @unbroken = min(@unbroken + 1, span)
    }
  }

  if @unbroken < span { :gap(@latest_gap) } else { :offset(mean(@recent[margin..span - margin])) }
}
