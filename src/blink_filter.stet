// Smooths the eye's offsets, and drops those on both sides of a gap. A lid distorts the pupil and
// the reflections a little before it hides them, so an offset is held back until the eye has stayed
// open.

import ./point { Point, mean, origin }
import ./sample { Gap, Sight }

// This many samples are dropped before a gap, and after it. At 250 a second, that's 16 ms.
const margin = 4
const averaged = 4
const span = margin + averaged + margin

// `recent` ends with the newest offset. Its last `unbroken` came after the latest gap.
pub type BlinkFilter {
  recent: [Point; span] = [origin; span],
  unbroken: Size = 0,
  latest_gap: Gap = :lost,
  pub readonly since_gap: ProofOnly<List<Point>> = proof_only([]),
} where unbroken <= span
  claim @unbroken == min(@since_gap.size, span)
  claim every i in span - @unbroken..span {
    identical(@recent[i], @since_gap[@since_gap.size - span + i])
  }

// All the offsets since the latest gap, after one more sample.
pub spec fn extended(since_gap: [Point], sight: Sight) -> [Point] {
  if sight is :offset(offset) { since_gap + [offset] } else { [] }
}

// The mean of the middle four of the last twelve offsets, if there have been twelve.
pub spec fn settled(since_gap: [Point]) -> Point? {
  if since_gap.size < 12 { none } else { mean(since_gap[since_gap.size - 8..since_gap.size - 4]) }
}

pub fn BlinkFilter.new() -> BlinkFilter { BlinkFilter {} }

// Takes the next sample, and returns what can be trusted. A gap lasts until the eye has settled.
pub fn BlinkFilter.pass(edit self, sight: Sight) -> Sight {
  claim identical(@since_gap, extended(old @since_gap, sight))
  claim if sight is :gap(gap) { result == :gap(gap) }
  claim (result is :offset(_)) == (@since_gap.size >= 12)
  claim if result is :offset(offset) { identical(settled(@since_gap), offset) }

  @since_gap = proof_only(extended(@since_gap, sight))
  match sight {
    :gap(gap) => {
      @latest_gap = gap
      @unbroken = 0
    }
    :offset(offset) => {
      @recent.copy_items(1, 0, span - 1)
      @recent[span - 1] = offset
      @unbroken = min(@unbroken + 1, span)
    }
  }

  if @unbroken < span { :gap(@latest_gap) } else { :offset(mean(@recent[margin..span - margin])) }
}

// Drops the samples so far. As for a new filter, an open eye is then lost until it has settled.
pub fn BlinkFilter.forget_samples(edit self) {
  claim @since_gap.size == 0

  self = BlinkFilter()
}
