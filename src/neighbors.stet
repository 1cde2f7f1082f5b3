// Finds the points that are close to each other. Contacts and necks both start from these.

import ./body { Body, has_point }
import ./polygon { Point }

// A point of one body, and the nearest point of another, or of a distant part of its own ring.
// Bodies are given by their indexes.
pub data Neighbor { body: Size, point: Size, other: Size, other_point: Size }

pub spec fn Neighbor.is_in(self, bodies: [Body]) -> Bool {
  has_point(bodies, @body, @point) and has_point(bodies, @other, @other_point)
}

pub spec fn are_in(neighbors: [Neighbor], bodies: [Body]) -> Bool {
  every neighbor in neighbors { neighbor.is_in(bodies) }
}

// How many edges lie between two points of a ring, by the shorter way.
pub fn edges_between(a: Size, b: Size, size: Size) -> Int {
  min((a - b).abs(), size - (a - b).abs())
}

// Whether a ring has doubled back, so that it's over twice as far around as it is straight across.
fn doubles_back(edges: Int, distance_squared: F64, spacing: F64) -> Bool {
  around = F64(edges) * spacing
  (edges >= 3) & (around * around > 4.0 * distance_squared)
}

data Entry { position: Point, body: u32, point: u32 }

// Every point, sorted by the square cell that it's in. The cells are numbered row by row, and wrap
// around a table whose size suits the number of points, so a large stage costs nothing.
type Grid {
  cells: Cells,
  // Where each slot's entries start, and then where the last one's end.
  starts: List<u32>,
  entries: List<Entry>,
} where starts.size == cells.mask + 2
  claim every slot in 0..@starts.size { @starts[slot] <= @entries.size }
  claim every a in 0..@starts.size {
    every b in 0..a { @starts[b] <= @starts[a] }
  }

// The table's size, which is a power of two, less 1.
type Mask = Int where 15 <= it <= 1 << 34

data Cells { per_unit: F64, columns: Int, mask: Mask }

// Only a cell's low bits are used, so its number may wrap.
inline fn Cells.number(self, position: Point) -> Int {
  whole(position.y * @per_unit) *% @columns +% whole(position.x * @per_unit)
}

inline fn whole(cells: F64) -> Int { cells.to_int() else panic("a point is on the stage") }

inline fn narrowed(count: Int) -> u32 {
  u32.of(count) else panic("memory runs out before there are four billion points")
}

fn all_entries(bodies: [Body]) -> List<Entry> {
  claim every entry in result { has_point(bodies, entry.body, entry.point) }

  var entries = List<Entry>()
  for index, body in bodies {
    for point, position in body.ring.positions {
      entries.push(Entry { position, body: narrowed(index), point: narrowed(point) })
    }
  }

  entries
}

fn Grid.new(bodies: [Body], width: F64, cell_side: F64) -> Grid {
  claim every entry in result.entries { has_point(bodies, entry.body, entry.point) }

  loose = all_entries(bodies)
  count = Int(narrowed(loose.size))
  var size = 16
  while size < 2 * count { size *= 2 }

  cells = Cells { per_unit: 1.0 / cell_side, columns: whole(width / cell_side) | 1, mask: size - 1 }
  slots = loose.map(entry => cells.number(entry.position) & cells.mask)

  // A counting sort, which fills each slot from its end.
  var starts = slot_ends(slots, size), entries = copy loose
  for at, slot in slots {
    invariant every other in 0..=size {
      starts[other] == slots.count(one => one < other) + slots[at..].count(one => one == other)
    }

    starts[slot] -= 1
    entries[starts[slot]] = loose[at]
  }

  Grid { cells, starts, entries }
}

// For each slot and one more, how many items are in it or before it.
fn slot_ends(slots: [Int], size: Size) -> List<u32> {
  proved require slots.size < 1 << 32
    and size < 1 << 40
    and every slot in slots { 0 <= slot < size }
  claim result.size == size + 1
  claim every slot in 0..=size {
    result[slot] == slots.count(one => one < slot) + slots.count(one => one == slot)
  }

  var ends = List.filled(size + 1, u32(0))
  for slot in slots { ends[slot] += 1 }

  for slot in 0..size {
    invariant every other in 0..=size {
      ends[other]
        == (if other <= slot { slots.count(one => one < other) } else { 0 })
          + slots.count(one => one == other)
    }

    ends[slot + 1] += ends[slot]
  }

  ends
}

// Visits the entries of the nine cells around a position, and of any that share their slots.
inline fn Grid.each_around(self, position: Point, visit: fn([Entry])) {
  (cell, mask) = (@cells.number(position), @cells.mask)
  for row in -1..=1 {
    first = (cell +% row *% @cells.columns -% 1) & mask
    end = min(first + 3, mask + 1)
    visit(@entries[@starts[first]..@starts[end]])
    if end < first + 3 { visit(@entries[..@starts[first + 3 - end]]) }
  }
}

data Candidate { body: u32, point: u32, distance_squared: F64 }

// Lists the neighbors that are less than `reach` apart, in order of body and then point. The bodies
// have to be on a stage of that `width`.
pub fn find(bodies: [Body], width: F64, spacing: F64, reach: F64) -> List<Neighbor> {
  claim are_in(result, bodies)

  grid = Grid.new(bodies, width, reach)
  var neighbors = List<Neighbor>(), nearest = List<Candidate>(), candidates = List<Candidate>()
  for index, body in bodies {
    invariant are_in(neighbors, bodies)

    size = body.ring.size()
    for point, position in body.ring.positions {
      // Which entries qualify is hard to predict, so each is stored, and only counted if it does.
      var count = 0
      grid.each_around(position, run => {
        invariant count <= candidates.size
          and every at in 0..count { has_point(bodies, candidates[at].body, candidates[at].point) }

        candidates.grow_to(count + run.size, Candidate { body: 0, point: 0, distance_squared: 0.0 })
        for entry in run {
          invariant every at in 0..count {
            has_point(bodies, candidates[at].body, candidates[at].point)
          }

          distance_squared = (entry.position - position).length_squared()
          is_across =
            doubles_back(edges_between(point, entry.point, size), distance_squared, spacing)
          candidates[count] = Candidate { body: entry.body, point: entry.point, distance_squared }
          count += Int((distance_squared < reach * reach) & ((entry.body != index) | is_across))
        }
      })

      nearest.clear()
      for candidate in candidates[..count] {
        invariant every held in nearest { has_point(bodies, held.body, held.point) }

        offer(edit nearest, candidate)
      }

      for found in nearest {
        neighbors.push(Neighbor { body: index, point, other: found.body, other_point: found.point })
      }
    }
  }

  neighbors
}

// Keeps the nearest candidate from each body.
inline fn offer(edit nearest: List<Candidate>, candidate: Candidate) {
  for edit held in nearest {
    if held.body == candidate.body {
      if candidate.distance_squared < held.distance_squared { held = candidate }
      return
    }
  }

  nearest.push(candidate)
}
