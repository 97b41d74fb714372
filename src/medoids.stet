// Chooses a few points as centers, so that the rest are close to them (k-medoids). It adds centers
// greedily, and then swaps one for another point for as long as that helps, as FasterPAM does.
import parallel
import random
import ./positions { are_different_positions }

pub data Point {
  weight: Int,
  distances: List<Int>,  // To each point, itself included.
}

// How far a point is from its two nearest centers. `slot` is the nearest one's position among them.
data Proximity { slot: Int, nearest: Int, second: Int }

// The distance to a center that isn't there.
const no_center = Int.max_value()

// Returns the positions of `count` different points. Where a search ends depends on how it starts,
// so this keeps the best of `searches`.
pub fn choose(points: [Point], count: Int, searches: Int = 1) -> List<Int> {
  require 1 <= count <= points.size, searches >= 1
  claim result.size == count and are_different_positions(result, points.size)

  found = parallel.filled_by(searches, attempt => search(points, count, attempt))
  found.min_by(centers => points.sum(point => point.weight * proximity(point, centers).nearest))
    else panic("there's a search")
}

// The first attempt starts greedily, and each other from its own random centers.
fn search(points: [Point], count: Int, attempt: Int) -> List<Int> {
  proved require 1 <= count <= points.size
  claim result.size == count and are_different_positions(result, points.size)

  var centers = if attempt == 0 {
    add_greedily(points, count)
  } else {
    add_at_random(points, count, attempt)
  }

  // Each swap lowers the total distance, so this ends.
  while swap_where_better(points, edit centers) {}
  centers
}

fn add_greedily(points: [Point], count: Size) -> List<Int> {
  claim result.size == count and are_different_positions(result, points.size)

  var centers = List<Int>(), nearest = List.filled(points.size, no_center)
  for added in 0..count {
    invariant centers.size == added and are_different_positions(centers, points.size)

    candidates = List.filled_by(points.size, at => at).filter(at => not centers.has(at))
    best = candidates.min_by(at => total_with(points[at], points, nearest))
      else panic("there are at least as many points as centers")
    centers.push(best)
    for at, distance in points[best].distances { nearest[at] = min(nearest[at], distance) }
  }

  centers
}

fn add_at_random(points: [Point], count: Size, seed: Int) -> List<Int> {
  require count <= points.size
  claim result.size == count and are_different_positions(result, points.size)

  var rng = random.new(seed), positions = List.filled_by(points.size, at => at)
  rng.shuffle(edit positions)
  positions.truncate(count)
  positions
}

// Returns what the total distance would be if `added` were a center too.
fn total_with(added: Point, points: [Point], nearest: [Int]) -> Int {
  var total = 0
  for at, point in points {
    total += point.weight * min(nearest[at], added.distances[at])
  }

  total
}

// Offers each point the place of the center that it would best replace. Returns whether any took
// it.
fn swap_where_better(points: [Point], edit centers: List<Int>) -> Bool {
  proved require are_different_positions(centers, points.size)
  claim centers.size == old centers.size and are_different_positions(centers, points.size)

  var proximities = points.map(point => proximity(point, centers)), has_swapped = false
  for candidate in 0..points.size {
    if centers.has(candidate) { continue }

    // The gain is the same whichever center leaves, and the loss falls on that center's own points.
    var gain = 0, losses = List.filled(centers.size, 0)
    for at, distance in points[candidate].distances {
      now = proximities[at]
      if distance < now.nearest {
        gain += points[at].weight * (now.nearest - distance)
      } else {
        losses[now.slot] += points[at].weight * (min(distance, now.second) - now.nearest)
      }
    }

    leaving = losses.find_min_by(loss => loss) else panic("there's a center")
    if gain > losses[leaving] {
      centers[leaving] = candidate
      proximities = points.map(point => proximity(point, centers))
      has_swapped = true
    }
  }

  has_swapped
}

fn proximity(point: Point, centers: [Int]) -> Proximity {
  var found = Proximity { slot: 0, nearest: no_center, second: no_center }
  for slot, center in centers {
    distance = point.distances[center]
    if distance < found.nearest {
      found = Proximity { slot, nearest: distance, second: found.nearest }
    } else {
      found.second = min(found.second, distance)
    }
  }

  found
}
