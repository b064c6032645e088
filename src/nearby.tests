import ./samples

fn clusters_of(places: [(Int, Int)]) -> Text {
  points = samples.points(places)
  found = clusters(List.filled_by(points.size, at => at), 10, at => points[at])
  "{found.map(cluster => cluster.sorted())}"
}

expect clusters_of([]) == "[]"
expect clusters_of([(-5, -5), (5, 5), (16, 5), (5, 16)]) == "[[0, 1], [2], [3]]"
expect clusters_of([(0, 0), (20, 0), (10, 0)]) == "[[0, 1, 2]]"
