// A k-d tree, which finds the nearest point of a cloud without looking at most of the others.
import parallel
import sorted
import ./pose { Point }

const leaf_size = 16

// Below this many points, a second thread costs more than it saves.
const parallel_size = 8192

// The entries are the points in the tree's order, and each node covers a range of them. A node
// comes after its children, so the root is last.
pub type Tree { pub readonly points: List<Point>, entries: List<Entry>, nodes: List<Node> }

type Entry { point: Point, index: Size }
type Node { bounds: Bounds, start: Size, end: Size, children: (Size, Size)? }
type Bounds { low: Point, high: Point }

// A point of the cloud, by its index, and how far it is from a query.
pub data Neighbor { index: Size, squared_distance: F64 }

pub fn squared_distance(a: Point, b: Point) -> F64 { (a - b).length_squared() }

// The points have to be finite.
pub fn Tree.new(points: [Point]) -> Tree {
  require not points.is_empty()

  var entries = List.filled_by(points.size, index => Entry { point: points[index], index })
  arrange(edit entries)
  var nodes = List<Node>()
  _ = add_nodes(edit nodes, entries, 0, entries.size)
  Tree { points, entries, nodes }
}

// Splits the entries in half across their longest side, and then each half in the same way.
fn arrange(edit entries: [Entry]) {
  if entries.size <= leaf_size { return }

  bounds = bounds_of(entries)
  middle = entries.size / 2
  match (bounds.high - bounds.low).dominant_axis() {
    0 => sorted.select_nth(edit entries, middle, (a, b) => a.point.x < b.point.x)
    1 => sorted.select_nth(edit entries, middle, (a, b) => a.point.y < b.point.y)
    else => sorted.select_nth(edit entries, middle, (a, b) => a.point.z < b.point.z)
  }

  if entries.size < parallel_size {
    arrange(edit entries[..middle])
    arrange(edit entries[middle..])
  } else {
    parallel.parts(edit entries, [0, middle, entries.size], (_, edit half) => arrange(edit half))
  }
}

// Adds a node for a range of entries, after all the nodes below it, and returns its position.
fn add_nodes(edit nodes: List<Node>, entries: [Entry], start: Size, end: Size) -> Size {
  require start < end <= entries.size

  if end - start <= leaf_size {
    nodes.push(Node { bounds: bounds_of(entries[start..end]), start, end, children: none })
  } else {
    middle = start + (end - start) / 2
    left = add_nodes(edit nodes, entries, start, middle)
    right = add_nodes(edit nodes, entries, middle, end)
    bounds = nodes[left].bounds.joined(nodes[right].bounds)
    nodes.push(Node { bounds, start, end, children: (left, right) })
  }

  nodes.size - 1
}

fn bounds_of(entries: [Entry]) -> Bounds {
  require not entries.is_empty()

  var bounds = Bounds { low: entries[0].point, high: entries[0].point }
  for entry in entries {
    bounds = bounds.joined(Bounds { low: entry.point, high: entry.point })
  }

  bounds
}

fn Bounds.joined(self, other: Bounds) -> Bounds {
  Bounds { low: @low.min(other.low), high: @high.max(other.high) }
}

fn Bounds.squared_distance(self, query: Point) -> F64 {
  closest = Point {
    x: closest_between(query.x, @low.x, @high.x),
    y: closest_between(query.y, @low.y, @high.y),
    z: closest_between(query.z, @low.z, @high.z),
  }

  squared_distance(query, closest)
}

fn closest_between(value: F64, low: F64, high: F64) -> F64 {
  raised = if value > low { value } else { low }
  if raised < high { raised } else { high }
}

// Returns the nearest point, or any one of those that tie. The query has to be finite.
pub fn Tree.nearest(self, query: Point) -> Neighbor {
  var best = Neighbor { index: 0, squared_distance: squared_distance(query, @points[0]) }
  @search(@nodes.size - 1, query, edit best)
  best
}

// Replaces `best` if the node has a nearer point.
fn Tree.search(self, at: Size, query: Point, edit best: Neighbor) {
  node = @nodes[at]
  (left, right) = node.children else {
    for entry in @entries[node.start..node.end] {
      found = squared_distance(query, entry.point)
      if found < best.squared_distance {
        best = Neighbor { index: entry.index, squared_distance: found }
      }
    }

    return
  }

  // Searching the nearer child first usually rules out the other.
  to_left = @nodes[left].bounds.squared_distance(query)
  to_right = @nodes[right].bounds.squared_distance(query)
  if to_left <= to_right {
    if to_left < best.squared_distance { @search(left, query, edit best) }
    if to_right < best.squared_distance { @search(right, query, edit best) }
  } else {
    if to_right < best.squared_distance { @search(right, query, edit best) }
    if to_left < best.squared_distance { @search(left, query, edit best) }
  }
}

// Returns the `count` nearest points, nearest first, or all of them if there are fewer.
pub fn Tree.nearest_points(self, query: Point, count: Size) -> List<Point> {
  require count >= 1

  var found = List<Neighbor>()
  @gather(@nodes.size - 1, query, count, edit found)
  found.map(neighbor => @points[neighbor.index])
}

// Merges a node's points into `found`, which is kept in order and no longer than `count`.
fn Tree.gather(self, at: Size, query: Point, count: Size, edit found: List<Neighbor>) {
  node = @nodes[at]
  if found.size == count
      and node.bounds.squared_distance(query) >= found[count - 1].squared_distance {
    return
  }

  (left, right) = node.children else {
    for entry in @entries[node.start..node.end] {
      gap = squared_distance(query, entry.point)
      if found.size == count and gap >= found[count - 1].squared_distance { continue }
      place = found.partition_point(neighbor => neighbor.squared_distance <= gap)
      found.insert(place, Neighbor { index: entry.index, squared_distance: gap })
      found.truncate(count)
    }

    return
  }

  is_left_nearer =
    @nodes[left].bounds.squared_distance(query) <= @nodes[right].bounds.squared_distance(query)
  @gather(if is_left_nearer { left } else { right }, query, count, edit found)
  @gather(if is_left_nearer { right } else { left }, query, count, edit found)
}
