// Places at other scales, and between two others.
part of plane

spec fn rescaled(place: Place, factor: Int) -> Place {
  require factor > 0

  Place { x: factor * place.x, y: factor * place.y, scale: factor * place.scale }
}

proof fn edge_ignores_scale(a: Point, b: Point, place: Place, factor: Int) {
  require factor > 0
  claim is_on_edge(a, b, rescaled(place, factor)) == is_on_edge(a, b, place)
  claim is_on_ray(a, b, rescaled(place, factor)) == is_on_ray(a, b, place)

  finer = rescaled(place, factor)
  prove turn(a, b, finer) == factor * turn(a, b, place)
  prove north(a, finer) == factor * north(a, place), north(b, finer) == factor * north(b, place)
}

pub proof fn scale_is_ignored(corners: [Point], place: Place, factor: Int) {
  require factor > 0
  claim contains(corners, rescaled(place, factor)) == contains(corners, place)

  finer = rescaled(place, factor)
  prove every i in 0..corners.size {
    is_on_edge(previous(corners, i), corners[i], finer)
        == is_on_edge(previous(corners, i), corners[i], place)
      and is_on_ray(previous(corners, i), corners[i], finer)
        == is_on_ray(previous(corners, i), corners[i], place)
  } by {
    edge_ignores_scale(previous(corners, i), corners[i], place, factor)
  }
}

spec data Weights { first: Int, second: Int }
  where first >= 0 and second >= 0 and first + second > 0

// A place on the straight path from `p` to `q`. Every one is given by some weights.
spec fn mix(p: Place, q: Place, weights: Weights) -> Place {
  Place {
    x: weights.first * p.x + weights.second * q.x,
    y: weights.first * p.y + weights.second * q.y,
    scale: weights.first * p.scale + weights.second * q.scale,
  }
}

proof fn mix_is_linear(a: Point, b: Point, p: Place, q: Place, weights: Weights) {
  spec (mixed, m, n) = (mix(p, q, weights), weights.first, weights.second)
  claim turn(a, b, mixed) == m * turn(a, b, p) + n * turn(a, b, q)
  claim east(a, mixed) == m * east(a, p) + n * east(a, q)
  claim east(b, mixed) == m * east(b, p) + n * east(b, q)
  claim north(a, mixed) == m * north(a, p) + n * north(a, q)
  claim north(b, mixed) == m * north(b, p) + n * north(b, q)
}
