import random

test "the rooms fill the building, with no gaps or overlaps" (scale: Scale, seed: u32) {
  var rng = random.new(seed)
  lots = lay_out(scale, edit rng)
  plan = build_shell(scale, lots)
  for square in plan.squares() {
    is_inside = 0 < square.x < plan.width - 1 and 0 < square.y < plan.height - 1
    expect lots.count(lot => lot.room.has(square)) == if is_inside { 1 } else { 0 }
    expect plan.is_free(square) == is_inside
  }
}

test "a school has one lab, its balconies, and no room twice" (scale: Scale, seed: u32) {
  var rng = random.new(seed)
  kinds = lay_out(scale, edit rng).map(lot => lot.room.kind).filter(kind => kind != :corridor)
  expect kinds.has(:lab) and Set.of(kinds).size == 2 * scale.rooms_in_wing
  expect kinds.count(kind => kind.has_balcony()) == scale.balconies
}
