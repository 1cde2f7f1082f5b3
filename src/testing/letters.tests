// The letters of hosts/c/letters.h.

import ../polygon { Point }
import ./shapes { point, zipped }

// A letter that's 650 wide and 1000 high.
fn glyph(name: u8) -> List<Point> {
  match name {
    'J' => zipped(
      [400, 650, 650, 500, 150, 0, 0, 220, 220, 260, 360, 400],
      [0, 0, 850, 1000, 1000, 850, 600, 600, 740, 780, 780, 740],
    )
    'E' => zipped(
      [0, 650, 650, 240, 240, 550, 550, 240, 240, 650, 650, 0],
      [0, 0, 220, 220, 390, 390, 610, 610, 780, 780, 1000, 1000],
    )
    'L' => zipped([0, 250, 250, 650, 650, 0], [0, 0, 760, 760, 1000, 1000])
    'Y' => zipped(
      [0, 240, 325, 410, 650, 460, 490, 160, 190],
      [0, 0, 300, 0, 0, 580, 1000, 1000, 580],
    )
    'B' => zipped(
      [0, 500, 630, 630, 550, 650, 650, 520, 0],
      [0, 0, 120, 380, 490, 600, 870, 1000, 1000],
    )
      + zipped([0, 220, 220, 430, 430, 220, 220, 0], [720, 720, 800, 800, 600, 600, 680, 680])
      + zipped([0, 220, 220, 410, 410, 220, 220, 0], [320, 320, 400, 400, 200, 200, 280, 280])
    'A' => zipped(
      [150, 500, 650, 650, 430, 430, 345, 345, 430],
      [0, 0, 150, 1000, 1000, 720, 720, 500, 500],
    )
      + zipped(
        [430, 220, 220, 305, 305, 220, 220, 0, 0],
        [230, 230, 500, 500, 720, 720, 1000, 1000, 150],
      )
    'T' => zipped([0, 650, 650, 460, 460, 190, 190, 0], [0, 0, 240, 240, 1000, 1000, 240, 240])
    else => panic("there's no such letter")
  }
}

pub fn letter(name: u8, top_left: Point, height: F64) -> List<Point> {
  glyph(name).map(corner => top_left + corner * height / 1000.0)
}

// The word JELLYBEAT over and over, in rows. Each letter is `pitch` across or down from the last.
pub fn text(
  count: Size,
  columns: Size,
  top_left: Point,
  pitch: Point,
  height: F64,
) -> List<List<Point>> {
  List.filled_by(count, at => {
    offset = point(F64(at % columns), F64(at / columns)).times(pitch)
    letter("JELLYBEAT".bytes[at % 9], top_left + offset, height)
  })
}

// The five letters of hosts/c/demo.c.
pub fn demo_word() -> List<List<Point>> {
  List.filled_by(5, at => {
    letter("JELLY".bytes[at], point(45.0 + 118.0 * F64(at), 220.0 - 12.0 * F64(at)), 120.0)
  })
}
