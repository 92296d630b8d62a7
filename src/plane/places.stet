// A place is the same at any scale.
part of plane

spec fn rescaled(place: Place, factor: Int) -> Place {
  require factor > 0

  Place { x: factor * place.x, y: factor * place.y, scale: factor * place.scale }
}

pub proof fn edge_ignores_scale(a: Point, b: Point, place: Place, factor: Int) {
  require factor > 0
  claim is_on_edge(a, b, rescaled(place, factor)) == is_on_edge(a, b, place)
  claim is_on_ray(a, b, rescaled(place, factor)) == is_on_ray(a, b, place)

  finer = rescaled(place, factor)
  prove turn(a, b, finer) == factor * turn(a, b, place)
  prove east(a, finer) == factor * east(a, place), east(b, finer) == factor * east(b, place)
  prove north(a, finer) == factor * north(a, place), north(b, finer) == factor * north(b, place)
}

pub proof fn scale_is_ignored(corners: [Point], place: Place, factor: Int) {
  require factor > 0
  claim contains(corners, rescaled(place, factor)) == contains(corners, place)

  finer = rescaled(place, factor)
  prove every i in 0..corners.size {
    is_on_edge(previous(corners, i), corners[i], finer)
        == is_on_edge(previous(corners, i), corners[i], place)
      and is_on_ray(previous(corners, i), corners[i], finer)
        == is_on_ray(previous(corners, i), corners[i], place)
  } by {
    edge_ignores_scale(previous(corners, i), corners[i], place, factor)
  }

  prove every n in 0..=corners.size { is_odd(corners, n, finer) == is_odd(corners, n, place) }
}
