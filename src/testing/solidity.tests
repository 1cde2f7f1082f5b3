// Watches each body on every tick, as a caller sees it.

import ../../jelly { Blob, Show }
import ../body { Id }
import ../score { Score }
import ../ticks { ticks_per_second }
import ./measures { enclosed_area, gap }

// What share of its resting area a body has lost or gained.
pub fn area_error(blob: Blob) -> F64 {
  (enclosed_area(blob.points) / F64(blob.rest_area) - 1.0).abs()
}

// How far a body is inside any other, in spacings.
pub fn depth(blob: Blob, blobs: [Blob], score: Score) -> F64 {
  var deepest = 0.0
  for other in blobs {
    if other.id != blob.id { deepest = max(deepest, -gap(blob.points, other.points, 0.0)) }
  }

  deepest / score.stage.spacing
}

// A hard landing can halve a small body, and a squash that has no room can force a tip into a
// neighbor. Both have to pass.
pub fn expect_solid(score: Score) {
  // The last tick on which each body was well, or was born.
  var show = Show.new(score, 1000), last_sized = Map<Id, Int>(), last_clear = Map<Id, Int>()
  while show.step() {
    (blobs, now) = (show.blobs(), show.tick())
    for blob in blobs {
      expect area_error(blob) < 0.6
      if area_error(blob) <= 0.1 { last_sized[blob.id] = now }
      if depth(blob, blobs, score) <= 1.0 { last_clear[blob.id] = now }
      expect now - last_sized.get_or_insert(blob.id, now) <= ticks_per_second / 3
      expect now - last_clear.get_or_insert(blob.id, now) <= ticks_per_second / 4
    }
  }
}
