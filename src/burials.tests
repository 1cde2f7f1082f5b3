import ../jelly { Show }
import ./score { Outline }
import ./testing/measures { center_of, extent }
import ./testing/scores { hold, sandwich }
import ./testing/shapes { box, point }

// The crumb is drawn around (200, 244), and is buried about 13 over the center of the lump's area.
test "a hold for a buried outline carries its lump by where that's buried" {
  var score = sandwich()
  (tilt, center) =
    each((0.0, point(200.0, 163.0)), (90.0, point(187.0, 150.0)), (180.0, point(200.0, 137.0)))
  score.cues.push(hold(1.0, 9.0, point(0.0, -94.0), tilt, outline: 2))
  var show = Show.new(score, 1000)
  show.seek(4.0)
  [lump] = show.blobs() else panic("they should all have fused")
  expect not lump.sources.has(2)
  expect (center_of(lump.points) - center).length() <= 6.0
  expect (extent(lump.points).x > extent(lump.points).y) == (tilt != 90.0)
}

test "a buried outline is still found after its lump has moved and fused again" {
  var score = sandwich()
  score.outlines.push(Outline { corners: box(20.0, 260.0, 40.0, 40.0) })
  score.cues = [
    hold(1.0, 3.0, point(-85.0, 0.0), outline: 2),
    hold(3.0, 9.0, point(0.0, -94.0), outline: 2),
  ]
  var show = Show.new(score, 1000)
  show.seek(6.0)
  [lump] = show.blobs() else panic("they should all have fused")
  upper = lump.points.filter(at => at.y < 140.0)
  expect center_of(upper).x.is_near(200.0, 6.0) and extent(upper).y.is_near(26.0, 6.0)
}
