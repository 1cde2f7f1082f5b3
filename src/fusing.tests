import random { Rng }
import ../jelly { Blob, Show }
import ./cues { Cue, Pull }
import ./score { Outline, Score }
import ./testing/measures { extent, gap }
import ./testing/piles { add_cues, any_shape, pile }
import ./testing/scores { fusing_after, sandwich, score_of, squash, stacked, staged }
import ./testing/shapes { Letter, box, direction, pick, point, zipped }
import ./testing/shows { played, show_at }

test "bodies fuse as soon as they've touched for the longer of their times" {
  score =
    each(stacked(fusing_after(10), fusing_after(40)), stacked(fusing_after(40), fusing_after(0)))

  // They first touch at tick 1.
  expect played(score, 40).bodies.size == 2 and played(score, 41).bodies.size == 1

  [fused] = played(score, 200).bodies else panic("they've come apart")
  expect (fused.id, fused.rest_area, fused.material) == (2, 5760 + 2160, 0)
  expect polygon.signed_area(fused.ring.positions).is_near(7920.0, 40.0)
  expect polygon.find_overlap([fused.ring.positions]) is none
  expect fused.ring.sources.has(0) and fused.ring.sources.has(1)

  // The seam is gone, which leaves 408 around the two boxes, less about 5 for each rounded corner.
  expect polygon.perimeter(fused.ring.positions).is_near(368.0, 15.0)
}

test "of two equal bodies, the one with the lower id gives its material" {
  var score = staged([box(200.0, 300.0, 60.0, 60.0), box(262.0, 300.0, 60.0, 60.0)], [])
  score.materials = List.filled(2, Material { fuses_with: [0, 1], fuse_ticks: 12 })
  material = each(0, 1)
  (score.outlines[0].material, score.outlines[1].material) = (material, 1 - material)
  expect show_at(score, 120).blobs().map(blob => (blob.id, blob.rest_area, blob.material))
    == [(2, 7200, material)]
}

test "both materials have to allow it" {
  (lower, upper) = (each(0, 1), each(0, 1))
  score = stacked(Material { fuses_with: [lower] }, Material { fuses_with: [upper] })
  expect (played(score, 30).bodies.size == 1) == (lower == 1 and upper == 0)
}

test "a break in contact starts the time again" {
  var score = stacked(fusing_after(100), fusing_after(100))
  expect played(score, 101).bodies.size == 1

  score.cues.push(Cue { beat: 0.5, beats: 0.1, outline: 1, action: :push(point(0.0, -900.0)) })
  expect played(score, 180).bodies.size == 2 and played(score, 400).bodies.size == 1
}

test "bodies that are already touching fuse on the cue that melts them" {
  var score = stacked(fusing_after(30), Material {})
  score.cues.push(Cue { beat: 1.0, beats: 0.0, outline: 1, action: :become(0) })
  expect played(score, 120).bodies.size == 2 and played(score, 121).bodies.size == 1
}

test "a cue for either outline acts on the fused body" {
  var score = stacked(fusing_after(0), fusing_after(0))
  score.cues.push(Cue { beat: 0.5, beats: 0.0, outline: each(0, 1), action: :become(1) })
  expect played(score, 61).bodies.map(body => body.material) == [1]
}

test "a cue still reaches an outline that has been buried in a fused body" {
  var score = sandwich()
  score.cues.push(Cue { beat: 1.0, beats: 0.0, outline: 2, action: :become(1) })

  [fused] = played(score, 121).bodies else panic("they should all have fused")
  expect not fused.ring.sources.has(2) and fused.material == 1
}

test "after a split, a cue reaches the piece with its points, or else the larger" {
  var score = sandwich()
  score.materials.append([Material { neck_width: 8.0 }, Material {}])

  // The cut goes through the lower box, and the upper piece is the larger.
  (outline, expected) = each((0, [true, true]), (1, [true, false]), (2, [true, false]))
  score.cues = [
    Cue { beat: 1.0, beats: 0.0, action: :become(2) },
    Cue { beat: 1.0, beats: 0.5, action: :pinch(point(1.0, 0.0)) },
    Cue { beat: 2.0, beats: 0.0, outline, action: :become(3) },
  ]

  pieces = played(score, 241).bodies.sorted_by(piece => -piece.rest_area)
  expect pieces.map(piece => piece.material == 3) == expected
  expect pieces.map(piece => Set.of(piece.ring.sources)) == [Set.of([0, 1]), Set.of([0])]
}

test "a joint at two corners is wide enough to hold" {
  var score = score_of([box(130.0, 80.0, 60.0, 60.0), box(200.0, 150.0, 60.0, 60.0)])
  score.materials = [Material { fuses_with: [0], neck_width: 12.0 }]
  pull = Pull { toward: point(195.0, 145.0), acceleration: 50.0 }
  score.cues.push(Cue { beat: 0.0, beats: 0.5, action: :pull(pull) })
  expect played(score, 240).bodies.map(body => body.id) == [2]
}

test "a body that's being pinched waits to fuse" {
  var score = stacked(Material { fuses_with: [1] }, fusing_after(0))
  axis = each(point(0.0, 1.0), point(1.0, 0.0))
  score.cues.push(Cue { beat: 0.0, beats: 0.5, outline: 0, action: :pinch(axis) })

  // A level pinch tosses the upper box, so it needs time to land.
  expect played(score, 60).bodies.size == 2 and played(score, 240).bodies.size == 1
}

test "a fused body doesn't hit the floor that its parent was on" {
  var score = stacked(fusing_after(130), fusing_after(130))
  score.cues.push(Cue { beat: 1.05, beats: 0.1, action: :push(point(0.0, 3000.0)) })
  world = played(score, 135)
  expect world.bodies.size == 1 and world.impacts.is_empty()
}

test "a body that fuses while a part of it is stretched still fits the stage" {
  var score = score_of([box(30.0, 520.0, 90.0, 80.0), box(5.0, 488.0, 140.0, 30.0)])
  score.stage = Stage { width: 150.0, height: 600.0, spacing: 6.0, gravity: point(0.0, 1000.0) }
  score.materials = [Material { fuses_with: [0], fuse_ticks: 48 }]
  score.cues.push(Cue { ..squash(0.0, 2.0, 1.5), outline: 0 })

  [fused] = played(score, 300).bodies else panic("they should have fused")
  expect extent(fused.ring.resting_points()).x < 155.0
}

// A shape that stands on a slab. Their strokes are wider than a neck, but not by much.
fn on_slab(corners: List<Point>) -> Score {
  var score = score_of([box(60.0, 240.0, 280.0, 60.0), corners])
  score.stage.gravity = point(0.0, 300.0)
  score.materials = [Material { fuses_with: [0], fuse_ticks: 10, neck_width: 20.0 }, Material {}]
  score
}

test "a joint isn't widened through a body that's beside it" {
  var score = on_slab(Letter.t.corners().map(corner => corner - point(122.0, 2.0)))
  score.outlines.push(Outline { corners: box(220.0, 208.0, 30.0, 30.0), material: 1 })
  [beside, fused] = played(score, 11).bodies.sorted_by(body => body.id) else panic("not two")
  expect gap(beside.ring.positions, fused.ring.positions, 0.0) > -3.0
}

// It's 120 high around the origin, and its legs are 26 wide.
fn arch() -> List<Point> {
  zipped([-39, 39, 39, 13, 13, -13, -13, -39], [-60, -60, 60, 60, -28, -28, 60, 60])
}

test "a letter that stands on two feet fuses on time" {
  score = on_slab(arch().map(corner => corner + point(200.0, 178.0)))
  expect played(score, 11).bodies.size == 1
}

// The rest of these tests see only what a caller does, and take the rule from SPEC.md.

fn sticky_pile(edit rng: Rng) -> Score {
  var score = pile(edit rng)
  for edit material in score.materials {
    material.fuses_with = [0, 1].filter(_ => rng.below(4) > 0)
    material.fuse_ticks = [0, 1, 5, 20, 60][rng.below(5)]
  }

  score
}

// How many ticks two bodies have to touch for, or none if their materials don't both allow it.
fn ticks_to_fuse(score: Score, a: Blob, b: Blob) -> Int? {
  (one, other) = (score.materials[a.material], score.materials[b.material])
  if not one.fuses_with.has(b.material) or not other.fuses_with.has(a.material) { return none }
  max(one.fuse_ticks, other.fuse_ticks)
}

// The bodies, with the materials that the cues of a tick give them.
fn after_cues(blobs: [Blob], score: Score, tick: Int) -> List<Blob> {
  var cued = copy blobs
  for at, cue in score.cues {
    :become(material) = cue.action else continue
    if score.tick_at(cue.beat) != tick { continue }

    reached = reached_by(score, at)
    for edit blob in cued {
      is_shown = cue.outline.map(outline => blob.sources.has(outline)) else true
      if is_shown or reached.has(blob.id) { blob.material = material }
    }
  }

  cued
}

// No point shows where an outline is buried. So this plays up to a `become` again, with a new
// material that neither splits nor fuses, and sees which bodies get that.
fn reached_by(take score: Score, cue: Int) -> List<Id> {
  marker = score.materials.size
  score.materials.push(Material {})
  score.cues[cue].action = :become(marker)
  var show = Show.new(score, 1000)
  show.seek(score.cues[cue].beat)
  _ = show.step()
  show.blobs().filter(blob => blob.material == marker).map(blob => blob.id)
}

// For each pair of ids, how many frames in a row have shown the two within some distance.
type Streaks = Map<(Id, Id), Int>

fn continued(streaks: Streaks, blobs: [Blob], distance: F64) -> Streaks {
  var next = Map<(Id, Id), Int>()
  for a in blobs {
    for b in blobs {
      if a.id < b.id and gap(a.points, b.points, distance) < distance {
        next[(a.id, b.id)] = (streaks.get((a.id, b.id)) else 0) + 1
      }
    }
  }

  next
}

test "bodies that a caller sees fuse were allowed to, and were together long enough" (seed: u32) {
  set_time_limit(120s)
  var rng = random.new(seed)
  var score = sticky_pile(edit rng)
  for edit material in score.materials { material.neck_width = pick(edit rng, [0.0, 6.0]) }
  add_cues(edit rng, edit score, [:push, :pull, :squash, :pinch, :become])

  // Even bodies that fuse at once have to be near enough to meet within a tick.
  reach = 2.0 * score.stage.spacing
  var show = Show.new(score, 1000), streaks = Map<(Id, Id), Int>()
  loop {
    before = after_cues(show.blobs(), score, show.tick())
    if not show.step() { break }
    after = show.blobs()

    // A touch may come partway through a tick, so the frame can show them a little further apart.
    streaks = continued(streaks, before, score.stage.spacing)
    gone = before.filter(blob => not after.any(other => other.id == blob.id))
    born = after.filter(blob => not before.any(other => other.id == blob.id))
    rightly_fused = born.count(blob => gone.any(a => gone.any(b => {
      ticks = ticks_to_fuse(score, a, b) else return false
      a.id < b.id
        and a.rest_area + b.rest_area == blob.rest_area
        and (streaks.get((a.id, b.id)) else 0) >= ticks
        and gap(a.points, b.points, reach) < reach
    })))

    // A fusion takes two bodies and makes one, and a split takes one and makes two.
    expect 3 * rightly_fused >= 2 * gone.size - born.size
  }
}

test "bodies that a caller sees together for long enough do fuse" (seed: u32) {
  set_time_limit(120s)
  var rng = random.new(seed)
  var score = sticky_pile(edit rng)
  add_cues(edit rng, edit score, [:push, :pull])
  expect_to_fuse_on_time(score)
}

fn expect_to_fuse_on_time(score: Score) {
  var show = Show.new(score, 1000), streaks = Map<(Id, Id), Int>()
  while show.step() {
    blobs = show.blobs()
    sticky_blobs = blobs.filter(blob => not score.materials[blob.material].fuses_with.is_empty())
    streaks = continued(streaks, sticky_blobs, 0.3 * score.stage.spacing)
    for a in blobs {
      for b in blobs {
        ticks = ticks_to_fuse(score, a, b) else continue
        expect (streaks.get((a.id, b.id)) else 0) <= ticks + 2
      }
    }
  }
}

// Six bodies land in a narrow heap, and on beat 1.5 most of them melt. Their joints may have to be
// wider than their strokes, and there's little room for that.
fn melting_heap(edit rng: Rng) -> Score {
  var score = Score { ..score_of([]), beats: 1.75 }
  score.stage = Stage { width: 300.0, height: 450.0, spacing: 6.0, gravity: point(0.0, 700.0) }
  score.materials.push(Material { neck_width: pick(edit rng, [6.0, 12.0, 20.0]), fuses_with: [1] })
  for outline in 0..6 {
    center = point(F64(outline % 2) + 0.5, F64(outline / 2) + 0.5) * 150.0
    turn = direction(pick(edit rng, [0.0, rng.float()]))
    corners = if rng.below(2) == 0 { arch() } else { any_shape(edit rng) }
    score.outlines.push(Outline { corners: corners.map(corner => center + corner.rotate(turn)) })
    if rng.below(4) > 0 {
      score.cues.push(Cue { beat: 1.5, beats: 0.0, outline, action: :become(1) })
    }
  }

  score
}

test "bodies fuse on time, however wide their joints have to be" (seed: u32) {
  set_time_limit(120s)
  var rng = random.new(seed)
  expect_to_fuse_on_time(melting_heap(edit rng))
}

// How far an outline is inside any of these bodies.
fn depth_in(blobs: [Blob], outline: [Point]) -> F64 {
  blobs.map(blob => -gap(blob.points, outline, 0.0)).max() else 0.0
}

test "a fused body isn't born on top of another" (seed: u32) {
  set_time_limit(120s)
  var rng = random.new(seed)
  score = melting_heap(edit rng)
  var show = Show.new(score, 1000)
  show.seek(1.5)
  loop {
    before = show.blobs()
    if not show.step() { break }
    after = show.blobs()
    gone = before.filter(blob => not after.any(other => other.id == blob.id))
    born = after.filter(blob => not before.any(other => other.id == blob.id))
    for blob in after {
      earlier = before.first_where(other => other.id == blob.id) else continue
      expect depth_in(born, blob.points) <= depth_in(gone, earlier.points) + score.stage.spacing
    }
  }
}
