// Lemmas about digging.
part of digging

proof fn is_enough_after(
  dig: Dig,
  room: Room,
  scene: Scene,
  free: [Stored],
  waiting: [Stored],
  load: [Stored],
  target: Stored,
) {
  require dig.is_in(room), scene.can_take(free)
  require every pallet in free + waiting { load.has(pallet) and stands_in(room, pallet) }
  require free.has(target) or dig.is_enough(room, scene.without(free), waiting, target)
  claim dig.is_enough(room, scene, load, target)

  if dig is :counted(ways) {
    prove every way in ways {
      if free.has(target) or scene.without(free).can_free(way + waiting, target) {
        scene.can_free(way + load, target)
      }
    } by {
      way_out.frees_after(scene, free, way + waiting, way + load, target)
    }

    prove ways.has(ways[0])
  } else {
    way_out.frees_after(scene, free, standing(room), standing(room), target)
  }
}
