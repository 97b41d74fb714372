type Weight = Int where 1 <= it <= 9
type Coordinate = Int where 0 <= it <= 20
data Place { x: Coordinate, y: Coordinate = 0, weight: Weight = 1 }

fn points_at(places: [Place]) -> List<Point> {
  places.map(from => Point {
    weight: from.weight,
    distances: places.map(to => (from.x - to.x).abs() + (from.y - to.y).abs()),
  })
}

fn total(points: [Point], centers: [Int]) -> Int {
  points.sum(point => point.weight * (centers.map(at => point.distances[at]).min() else 0))
}

test "each clump gets its middle point, though the greedy start lies between them" {
  xs: List<Coordinate> = [0, 1, 2, 9, 18, 19, 20, 1]
  centers = choose(points_at(xs.map(x => Place { x })), 2)
  expect centers.map(at => xs[at]).sorted() == [1, 19]
}

test "a heavy point draws the center to it" {
  expect choose(points_at([Place { x: 0 }, Place { x: 1 }, Place { x: 9, weight: 3 }]), 1) == [2]
}

test "the centers differ, and no single swap would improve them" (first: Place, rest: List<Place>) {
  points = points_at([first] + rest)
  count = min(each(1, 2, 4), points.size)
  centers = choose(points, count, searches: each(1, 4))
  expect centers.size == count and Set.of(centers).size == count

  for slot in 0..count {
    for other in 0..points.size {
      var swapped = copy centers
      swapped[slot] = other
      expect total(points, swapped) >= total(points, centers)
    }
  }
}

test "more searches never end worse than one" (first: Place, rest: List<Place>) {
  points = points_at([first] + rest)
  count = min(each(1, 2, 4), points.size)
  expect total(points, choose(points, count, searches: 4)) <= total(points, choose(points, count))
}
