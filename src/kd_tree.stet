// A k-d tree, which finds the nearest point of a cloud without looking at most of the others.
import parallel
import sorted
import vectors { Axis }
import ./pose { Point }

const leaf_size = 16

// Below this many points, a second thread costs more than it saves.
const parallel_size = 8192

// The entries are the points in the tree's order, and each node covers a range of them. A node
// comes after its children, so the root is last.
pub type Tree { pub readonly points: List<Point>, entries: List<Entry>, nodes: List<Node> }
  claim not @points.is_empty() and lists_each(@entries, @points)
  claim not @nodes.is_empty() and are_sound(@nodes, @entries)
  claim @nodes[@nodes.size - 1].start == 0 and @nodes[@nodes.size - 1].end == @entries.size

type Entry { point: Point, index: Size }
type Node { bounds: Bounds, start: Size, end: Size, children: (Size, Size)? }
type Bounds { low: Point, high: Point }

// A point of the cloud, by its index, and how far it is from a query.
pub data Neighbor { index: Size, squared_distance: F64 }

pub fn squared_distance(a: Point, b: Point) -> F64 {
  // The other claims measure with this function, so it's pinned to Pythagoras.
  claim identical(result, square(a.x - b.x) + square(a.y - b.y) + square(a.z - b.z))
  claim not result < 0.0

  (a - b).length_squared()
}

spec fn square(number: F64) -> F64 { number * number }

pub fn Tree.new(points: [Point]) -> Tree {
  require not points.is_empty()
  require every point in points { point.is_finite() }
  claim identical(result.points, points)

  var entries = List.filled_by(points.size, index => Entry { point: points[index], index })
  arrange(edit entries)
  var nodes = List<Node>()
  _ = add_nodes(edit nodes, entries, 0, entries.size)
  Tree { points, entries, nodes }
}

// Splits the entries in half across their longest side, and then each half in the same way.
// allow(may-not-terminate): each call has half of the entries.
fn arrange(edit entries: [Entry]) {
  claim is_permutation(entries, old entries)

  if entries.size <= leaf_size { return }

  bounds = bounds_of(entries)
  axis = (bounds.high - bounds.low).dominant_axis()
  middle = entries.size / 2
  split_at(edit entries, axis, nth_coordinate(entries, axis, middle))

  spec split = entries
  arrange_both(edit entries[..middle], edit entries[middle..])
  proof halves_are_permuted(entries, split, middle)
}

fn arrange_both(edit left: [Entry], edit right: [Entry]) {
  claim is_permutation(left, old left) and is_permutation(right, old right)

  if left.size + right.size < parallel_size {
    arrange(edit left)
    arrange(edit right)
  } else {
    _ = parallel.both_complete(() => arrange(edit left), () => arrange(edit right))
  }
}

fn nth_coordinate(entries: [Entry], axis: Axis, n: Size) -> F64 {
  var coordinates = entries.map(entry => entry.point.component(axis))
  sorted.select_nth(edit coordinates, n, (a, b) => a < b)
  coordinates[n]
}

// Puts the entries that are below the pivot first, and those that are above it last.
fn split_at(edit entries: [Entry], axis: Axis, pivot: F64) {
  claim is_permutation(entries, old entries)

  var below = 0, at = 0, above = entries.size
  while at < above {
    coordinate = entries[at].point.component(axis)
    if coordinate > pivot {
      above -= 1
      entries.swap(at, above)
    } else {
      if coordinate < pivot {
        entries.swap(at, below)
        below += 1
      }

      at += 1
    }
  }
}

// Adds a node for a range of entries, after all the nodes below it, and returns its position.
fn add_nodes(edit nodes: List<Node>, entries: [Entry], start: Size, end: Size) -> Size {
  require start < end <= entries.size
  proved require are_sound(nodes, entries), every entry in entries { entry.point.is_finite() }
  decreases end - start
  claim are_sound(nodes, entries)
  claim result == nodes.size - 1 and result >= old nodes.size
  claim nodes[result].start == start and nodes[result].end == end
  claim every at in 0..old nodes.size { identical(nodes[at], (old nodes)[at]) }

  if end - start <= leaf_size {
    nodes.push(Node { bounds: bounds_of(entries[start..end]), start, end, children: none })
  } else {
    middle = start + (end - start) / 2
    left = add_nodes(edit nodes, entries, start, middle)
    right = add_nodes(edit nodes, entries, middle, end)
    bounds = nodes[left].bounds.joined(nodes[right].bounds)
    nodes.push(Node { bounds, start, end, children: (left, right) })
  }

  nodes.size - 1
}

fn bounds_of(entries: [Entry]) -> Bounds {
  require not entries.is_empty()
  claim if entries.all(entry => entry.point.is_finite()) { encloses(result, entries) }

  var bounds = Bounds { low: entries[0].point, high: entries[0].point }
  for entry in entries {
    bounds = bounds.joined(Bounds { low: entry.point, high: entry.point })
  }

  bounds
}

fn Bounds.joined(self, other: Bounds) -> Bounds {
  Bounds { low: @low.min(other.low), high: @high.max(other.high) }
}

fn Bounds.squared_distance(self, query: Point) -> F64 {
  squared_distance(query, @closest_to(query))
}

fn Bounds.closest_to(self, query: Point) -> Point {
  Point {
    x: closest_between(query.x, @low.x, @high.x),
    y: closest_between(query.y, @low.y, @high.y),
    z: closest_between(query.z, @low.z, @high.z),
  }
}

fn closest_between(value: F64, low: F64, high: F64) -> F64 {
  raised = if value > low { value } else { low }
  if raised < high { raised } else { high }
}

// Returns the nearest point, or any one of those that tie. If no point is within the reach, the
// search ends early, and returns `squared_reach` with an index that means nothing.
pub fn Tree.nearest(self, query: Point, squared_reach: F64 = F64.infinity()) -> Neighbor {
  claim is_measured(result, query, @points)
    or result.squared_distance == squared_reach < F64.infinity()
  claim is_least(result.squared_distance, query, @points)

  var best = Neighbor { index: 0, squared_distance: squared_distance(query, @points[0]) }
  if best.squared_distance > squared_reach { best.squared_distance = squared_reach }
  @search(@nodes.size - 1, query, edit best)
  prove every point in @points { squared_distance(query, point).is_nan() == has_nan(query) }

  best
}

// Replaces `best` if the node has a nearer point.
// allow(may-not-terminate): a child has half of its parent's entries.
fn Tree.search(self, at: Size, query: Point, edit best: Neighbor) {
  proved require at < @nodes.size
  claim identical(best, old best)
    or (is_measured(best, query, @points) and best.squared_distance < old best.squared_distance)
  claim has_none_nearer(@entries, @nodes[at].start, @nodes[at].end, query, best.squared_distance)

  node = @nodes[at]
  (left, right) = node.children else {
    for entry in @entries[node.start..node.end] {
      found = squared_distance(query, entry.point)
      if found < best.squared_distance {
        best = Neighbor { index: entry.index, squared_distance: found }
      }
    }

    return
  }

  proof bounds_are_no_farther(@nodes[left], @entries, query)
  proof bounds_are_no_farther(@nodes[right], @entries, query)

  // Searching the nearer child first usually rules out the other.
  to_left = @nodes[left].bounds.squared_distance(query)
  to_right = @nodes[right].bounds.squared_distance(query)
  if to_left <= to_right {
    if to_left < best.squared_distance { @search(left, query, edit best) }
    if to_right < best.squared_distance { @search(right, query, edit best) }
  } else {
    if to_right < best.squared_distance { @search(right, query, edit best) }
    if to_left < best.squared_distance { @search(left, query, edit best) }
  }
}

// Returns the `count` nearest points, nearest first, or all of them if there are fewer.
pub fn Tree.nearest_points(self, query: Point, count: Size) -> List<Point> {
  require count >= 1

  var found = List<Neighbor>()
  found.reserve(count)
  @gather(@nodes.size - 1, query, count, edit found)
  found.map(neighbor => @points[neighbor.index])
}

// Merges a node's points into `found`, which is kept in order and no longer than `count`.
// allow(may-not-terminate): a child has half of its parent's entries.
fn Tree.gather(self, at: Size, query: Point, count: Size, edit found: List<Neighbor>) {
  node = @nodes[at]
  (left, right) = node.children else {
    for entry in @entries[node.start..node.end] {
      gap = squared_distance(query, entry.point)
      if found.size == count and gap >= found[count - 1].squared_distance { continue }
      neighbor = Neighbor { index: entry.index, squared_distance: gap }
      if found.size < count { found.push(neighbor) }
      var place = found.size - 1
      while place > 0 and found[place - 1].squared_distance > gap {
        found[place] = found[place - 1]
        place -= 1
      }

      found[place] = neighbor
    }

    return
  }

  to_left = @nodes[left].bounds.squared_distance(query)
  to_right = @nodes[right].bounds.squared_distance(query)
  var children = [(left, to_left), (right, to_right)]
  if to_right < to_left { children.reverse() }
  for (child, gap) in children {
    if found.size == count and gap >= found[count - 1].squared_distance { return }
    @gather(child, query, count, edit found)
  }
}

// Returns the index of the nearest point among those whose index is wanted.
pub fn Tree.nearest_where(self, query: Point, is_wanted: fn(Size) -> Bool) -> Size? {
  var best: Size? = none, squared_reach = F64.infinity()
  var pending: List<Size> = [@nodes.size - 1]
  while pending.pop() is some(at) {
    node = @nodes[at]
    if node.bounds.squared_distance(query) >= squared_reach { continue }
    if node.children is some((left, right)) {
      is_left_nearer =
        @nodes[left].bounds.squared_distance(query) <= @nodes[right].bounds.squared_distance(query)
      pending.extend(if is_left_nearer { [right, left] } else { [left, right] })
    } else {
      for entry in @entries[node.start..node.end] {
        gap = squared_distance(query, entry.point)
        if gap < squared_reach and is_wanted(entry.index) {
          (best, squared_reach) = (entry.index, gap)
        }
      }
    }
  }

  best
}

// The rest is for the proofs. They allow for rounding, so the search is exact.

// The entries are the points, each with its index, and none is left out.
spec fn lists_each(entries: [Entry], points: [Point]) -> Bool {
  (every entry in entries {
    entry.index < points.size and identical(entry.point, points[entry.index])
  })
    and every point in points {
      any entry in entries { identical(entry.point, point) }
    }
}

// Each node's bounds hold its entries, and its children divide them in two.
spec fn are_sound(nodes: [Node], entries: [Entry]) -> Bool {
  every at, node in nodes {
    holds_its_entries(node, entries)
      and if node.children is some((left, right)) {
        left < at
          and right < at
          and nodes[left].start == node.start
          and nodes[left].end == nodes[right].start
          and nodes[right].end == node.end
      }
  }
}

spec fn holds_its_entries(node: Node, entries: [Entry]) -> Bool {
  node.start < node.end <= entries.size
    and every i in node.start..node.end { is_inside(entries[i].point, node.bounds) }
}

spec fn encloses(bounds: Bounds, entries: [Entry]) -> Bool {
  every entry in entries { is_inside(entry.point, bounds) }
}

spec fn is_inside(point: Point, bounds: Bounds) -> Bool {
  point.is_finite()
    and bounds.low.x <= point.x <= bounds.high.x
    and bounds.low.y <= point.y <= bounds.high.y
    and bounds.low.z <= point.z <= bounds.high.z
}

// No point is nearer to the query than this. Only a query with a NaN has no such distance.
pub spec fn is_least(least: F64, query: Point, points: [Point]) -> Bool {
  every point in points {
    squared_distance(query, point).is_nan() or least <= squared_distance(query, point)
  }
}

spec fn has_nan(point: Point) -> Bool { point.x.is_nan() or point.y.is_nan() or point.z.is_nan() }

pub spec fn is_measured(neighbor: Neighbor, query: Point, points: [Point]) -> Bool {
  neighbor.index < points.size
    and identical(neighbor.squared_distance, squared_distance(query, points[neighbor.index]))
}

spec fn has_none_nearer(entries: [Entry], start: Int, end: Int, query: Point, limit: F64) -> Bool {
  every i, entry in entries {
    if start <= i < end { not squared_distance(query, entry.point) < limit }
  }
}

proof fn halves_are_permuted(after: [Entry], before: [Entry], middle: Int) {
  require 0 <= middle <= after.size, after.size == before.size
  require is_permutation(after[..middle], before[..middle]),
    is_permutation(after[middle..], before[middle..])
  claim is_permutation(after, before)
}

// A node can be skipped if its bounds aren't within the limit, since none of its points is either.
proof fn bounds_are_no_farther(node: Node, entries: [Entry], query: Point) {
  require holds_its_entries(node, entries)
  claim every i in node.start..node.end {
    is_lower_bound(node.bounds.squared_distance(query), squared_distance(query, entries[i].point))
  } by {
    point_is_no_nearer(entries[i].point, node.bounds, query)
  }
}

// An infinity or a NaN is never nearer than anything, so it needs no bound.
spec fn is_lower_bound(bound: F64, actual: F64) -> Bool {
  if actual < F64.infinity() { 0.0 <= bound <= actual }
}

proof fn point_is_no_nearer(point: Point, bounds: Bounds, query: Point) {
  require is_inside(point, bounds)
  claim is_lower_bound(bounds.squared_distance(query), squared_distance(query, point))

  closest = bounds.closest_to(query)
  (near, far) = (query - closest, query - point)
  along_one_axis(query.x, bounds.low.x, point.x, bounds.high.x)
  along_one_axis(query.y, bounds.low.y, point.y, bounds.high.y)
  along_one_axis(query.z, bounds.low.z, point.z, bounds.high.z)

  // A squared distance adds x and y, and then z.
  lower_bounds_add_up(near.x * near.x, far.x * far.x, near.y * near.y, far.y * far.y)
  lower_bounds_add_up(
    near.x * near.x + near.y * near.y,
    far.x * far.x + far.y * far.y,
    near.z * near.z,
    far.z * far.z,
  )
}

proof fn along_one_axis(query: F64, low: F64, point: F64, high: F64) {
  require low <= point <= high, point.is_finite()

  spec near = query - closest_between(query, low, high)
  spec far = query - point
  claim is_lower_bound(near * near, far * far)

  if far.is_finite() { squares_keep_order(near, far) }
}

proof fn squares_keep_order(a: F64, b: F64) {
  require 0.0 <= a <= b or b <= a <= 0.0, b.is_finite()
  claim 0.0 <= a * a <= b * b

  // Rounding keeps the order when one factor changes at a time, for either sign.
  if a > 0.0 {
    prove a * a <= b * a and a * b <= b * b
  } else if a < 0.0 {
    prove a * a <= b * a and a * b <= b * b
  }
}

proof fn lower_bounds_add_up(a: F64, b: F64, c: F64, d: F64) {
  require is_lower_bound(a, b), is_lower_bound(c, d)
  claim is_lower_bound(a + c, b + d)

  // Rounding keeps the order when one term changes at a time.
  if b.is_finite() and d.is_finite() { prove a + c <= b + c <= b + d }
}
