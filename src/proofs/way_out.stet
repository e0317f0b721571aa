// Lemmas about ways out.
part of way_out

// No two pallets share a square, so taking some away opens no other's.
pub proof fn opens_only_own(room: Room, scene: Scene, gone: [Stored]) {
  require every pallet in gone { stands_in(room, pallet) }
  claim every pallet: Stored {
    if stands_in(room, pallet) {
      scene.without(gone).open.has(pallet.spot.square)
        == (scene.open.has(pallet.spot.square) or gone.has(pallet))
    }
  }
}

pub proof fn goes_in_parts(scene: Scene, first: [Stored], second: [Stored], all: [Stored]) {
  require every pallet: Stored { all.has(pallet) == (first.has(pallet) or second.has(pallet)) }
  claim scene.without(first).without(second).is_like(scene.without(all))
}

pub proof fn lifts_with_more_room(scene: Scene, wider: Scene, pallet: Stored) {
  require scene.is_within(wider), scene.can_lift(pallet)
  claim wider.can_lift(pallet)
  prove every pose: Pose {
    if can_drive(scene.open, scene.starts, pose) { can_drive(wider.open, wider.starts, pose) }
  }
}

pub proof fn takes_with_more_room(scene: Scene, wider: Scene, order: [Stored]) {
  require scene.is_within(wider), scene.can_take(order)
  claim wider.can_take(order)

  if order.last() is some(last) {
    earlier = order[..order.size - 1]
    takes_with_more_room(scene, wider, earlier)
    lifts_with_more_room(scene.without(earlier), wider.without(earlier), last)
  }
}

pub proof fn takes_in_turn(scene: Scene, first: [Stored], second: [Stored]) {
  require scene.can_take(first), scene.without(first).can_take(second)
  claim scene.can_take(first + second)
  claim identical(scene.without(first + second), scene.without(first).without(second))

  if second.size > 0 { takes_in_turn(scene, first, second[..second.size - 1]) }
}

pub proof fn takes_layer(scene: Scene, layer: [Stored]) {
  require every pallet in layer { scene.can_lift(pallet) }
  claim scene.can_take(layer)

  if layer.last() is some(last) {
    takes_layer(scene, layer[..layer.size - 1])
    lifts_with_more_room(scene, scene.without(layer[..layer.size - 1]), last)
  }
}

pub proof fn frees_by(scene: Scene, order: [Stored], movable: [Stored], target: Stored) {
  require scene.can_take(order), order.has(target), every pallet in order { movable.has(pallet) }
  claim scene.can_free(movable, target)
}

pub proof fn frees_with_more(
  scene: Scene,
  wider: Scene,
  movable: [Stored],
  more: [Stored],
  target: Stored,
) {
  require scene.is_within(wider), every pallet in movable { more.has(pallet) }
  claim if scene.can_free(movable, target) { wider.can_free(more, target) }
  prove every order: Choice {
    if scene.can_take(order.pallets) { wider.can_take(order.pallets) }
  } by {
    takes_with_more_room(scene, wider, order.pallets)
  }
}

pub proof fn frees_after(
  scene: Scene,
  first: [Stored],
  movable: [Stored],
  all: [Stored],
  target: Stored,
) {
  require scene.can_take(first), every pallet in first + movable { all.has(pallet) }
  claim if first.has(target) or scene.without(first).can_free(movable, target) {
    scene.can_free(all, target)
  }

  prove every order: Choice {
    if scene.without(first).can_take(order.pallets)
        and order.pallets.has(target)
        and every pallet in order.pallets { movable.has(pallet) } {
      scene.can_free(all, target)
    }
  } by {
    takes_in_turn(scene, first, order.pallets)
    frees_by(scene, first + order.pallets, all, target)
  }
}

// Taking whatever can be lifted, until nothing can, gets out every pallet that has a way out.
pub proof fn greed_is_enough(scene: Scene, end: Scene, movable: [Stored], target: Stored) {
  require scene.is_within(end), end.is_done_with(movable)
  claim if scene.can_free(movable, target) { end.open.has(target.spot.square) }
  prove every order: Choice {
    if scene.can_take(order.pallets) and every pallet in order.pallets { movable.has(pallet) } {
      scene.without(order.pallets).is_within(end)
    }
  } by {
    stays_within(scene, end, order.pallets)
  }
}

proof fn stays_within(scene: Scene, end: Scene, order: [Stored]) {
  require scene.is_within(end), end.is_done_with(order), scene.can_take(order)
  claim scene.without(order).is_within(end)

  if order.last() is some(last) {
    stays_within(scene, end, order[..order.size - 1])
    lifts_with_more_room(scene.without(order[..order.size - 1]), end, last)
  }
}
