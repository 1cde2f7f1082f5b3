// Finds the points that are close to each other. Contacts and necks both start from these.

import ./body { Body, has_point }
import ./polygon { Point }

// A point of one body, and the nearest point of another, or of a distant part of its own ring.
// Bodies are given by their indexes.
pub data Neighbor { body: Size, point: Size, other: Size, other_point: Size }

pub spec fn Neighbor.is_in(self, bodies: [Body]) -> Bool {
  has_point(bodies, @body, @point) and has_point(bodies, @other, @other_point)
}

pub spec fn are_in(neighbors: [Neighbor], bodies: [Body]) -> Bool {
  every neighbor in neighbors { neighbor.is_in(bodies) }
}

// How many edges lie between two points of a ring, by the shorter way.
pub fn edges_between(a: Size, b: Size, size: Size) -> Int {
  min((a - b).abs(), size - (a - b).abs())
}

// Whether a ring has doubled back, so that it's over twice as far around as it is straight across.
fn doubles_back(edges: Int, distance_squared: F64, spacing: F64) -> Bool {
  around = F64(edges) * spacing
  (edges >= 3) & (around * around > 4.0 * distance_squared)
}

data Entry { position: Point, body: u32, point: u32 }

// Every point, sorted by the square cell that it's in. The cells are numbered row by row, and wrap
// around a table whose size suits the number of points, so a large stage costs nothing.
type Grid {
  cells_per_unit: F64,
  columns: Int,
  // The table's size, which is a power of two, less 1.
  mask: Int,
  // Where each slot's entries start, and then where the last one's end.
  starts: List<u32>,
  entries: List<Entry>,
}

fn Grid.cell(self, position: Point) -> Int {
  Int(position.y * @cells_per_unit) * @columns + Int(position.x * @cells_per_unit)
}

fn Grid.new(bodies: [Body], width: F64, cell_side: F64) -> Grid {
  claim every entry in result.entries { has_point(bodies, entry.body, entry.point) }

  count = bodies.sum(body => body.ring.size())
  var slots = 16
  while slots < 2 * count { slots *= 2 }

  var grid = Grid {
    cells_per_unit: 1.0 / cell_side,
    columns: Int(width / cell_side) | 1,
    mask: slots - 1,
    starts: List.filled(slots + 1, 0),
    entries: List.filled(count, Entry { position: polygon.zero, body: 0, point: 0 }),
  }

  // A counting sort, which fills each slot from its end.
  for body in bodies {
    for position in body.ring.positions { grid.starts[grid.cell(position) & grid.mask] += 1 }
  }

  for slot in 0..slots { grid.starts[slot + 1] += grid.starts[slot] }
  for index, body in bodies {
    for point, position in body.ring.positions {
      slot = grid.cell(position) & grid.mask
      grid.starts[slot] -= 1
      grid.entries[grid.starts[slot]] = Entry { position, body: u32(index), point: u32(point) }
    }
  }

  grid
}

// Visits the entries of the nine cells around a position, and of any that share their slots.
inline fn Grid.each_around(self, position: Point, visit: fn(Entry)) {
  cell = @cell(position)
  for row in -1..=1 {
    first = (cell + row * @columns - 1) & @mask
    end = min(first + 3, @mask + 1)
    for entry in @entries[@starts[first]..@starts[end]] { visit(entry) }
    if end < first + 3 {
      for entry in @entries[..@starts[first + 3 - end]] { visit(entry) }
    }
  }
}

data Candidate { body: u32, point: u32, distance_squared: F64 }

// Lists the neighbors that are less than `reach` apart, in order of body and then point. The bodies
// have to be on a stage of that `width`.
pub fn find(bodies: [Body], width: F64, spacing: F64, reach: F64) -> List<Neighbor> {
  claim are_in(result, bodies)

  grid = Grid.new(bodies, width, reach)
  var neighbors = List<Neighbor>(), nearest = List<Candidate>()

  // In a small table, all three rows may visit the same entry.
  var candidates =
    List.filled(3 * grid.entries.size, Candidate { body: 0, point: 0, distance_squared: 0.0 })
  for index, body in bodies {
    invariant are_in(neighbors, bodies)

    size = body.ring.size()
    for point, position in body.ring.positions {
      invariant are_in(neighbors, bodies)

      // Which entries qualify is hard to predict, so each is stored, and only counted if it does.
      var count = 0
      grid.each_around(position, entry => {
        invariant every at in 0..count {
          has_point(bodies, candidates[at].body, candidates[at].point)
        }

        distance_squared = (entry.position - position).length_squared()
        is_across = doubles_back(edges_between(point, entry.point, size), distance_squared, spacing)
        candidates[count] = Candidate { body: entry.body, point: entry.point, distance_squared }
        count += Int((distance_squared < reach * reach) & ((entry.body != index) | is_across))
      })

      nearest.clear()
      for candidate in candidates[..count] {
        invariant every held in nearest { has_point(bodies, held.body, held.point) }

        offer(edit nearest, candidate)
      }

      for found in nearest {
        neighbors.push(Neighbor { body: index, point, other: found.body, other_point: found.point })
      }
    }
  }

  neighbors
}

// Keeps the nearest candidate from each body.
inline fn offer(edit nearest: List<Candidate>, candidate: Candidate) {
  for edit held in nearest {
    if held.body == candidate.body {
      if candidate.distance_squared < held.distance_squared { held = candidate }
      return
    }
  }

  nearest.push(candidate)
}
