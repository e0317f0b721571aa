// Lemmas about burying.
part of burial

// Once the trucks before it have gone, a truck finds the room as it will be at its time.
proof fn is_next(room: Room, start: Scene, scene: Scene, trucks: [Truck], at: Int) {
  require is_timetable(room, trucks), 0 <= at < trucks.size
  require room.open().has_all(start.open), scene.is_like(start.without(loads(trucks[..at])))
  claim trucks[at].is_in(room) and scene.is_like(start.at(room, trucks[at].time))
  claim every pallet in trucks[at].load { not scene.open.has(pallet.spot.square) }
  claim every i in 0..trucks.size {
    trucks[i].is_in(room) and (i == at or trucks[i].time != trucks[at].time)
  }

  prove every pallet: Stored {
    loads(trucks[..at]).has(pallet) == leaves_before(room, pallet, trucks[at].time)
  }

  way_out.opens_only_own(room, start, loads(trucks[..at]))
}

proof fn has_gone(start: Scene, before: Scene, after: Scene, trucks: [Truck], at: Int) {
  require 0 <= at < trucks.size, before.is_like(start.without(loads(trucks[..at])))
  require after.is_like(before.without(trucks[at].load))
  claim after.is_like(start.without(loads(trucks[..at + 1])))
  prove before.without(trucks[at].load)
    .is_like(start.without(loads(trucks[..at])).without(trucks[at].load))

  way_out.goes_in_parts(start, loads(trucks[..at]), trucks[at].load, loads(trucks[..at + 1]))
}

proof fn spares(room: Room, start: Scene, scene: Scene, truck: Truck, pallet: Stored, dig: Dig?) {
  require truck.is_in(room), truck.load.has(pallet), scene.is_like(start.at(room, truck.time))
  require is_foreseen(room, dig, pallet, truck.time)
  require dig is not some(known)
    or (known.is_in(room) and known.is_enough(room, scene, truck.load, pallet))
  claim is_spared(room, start, pallet, dig)

  later = start.at(room, truck.time)
  load = load_at(room, truck.time)
  match dig {
    some(:counted(ways)) => {
      prove every way in ways {
        if scene.can_free(way + truck.load, pallet) { is_spared(room, start, pallet, dig) }
      } by {
        way_out.frees_with_more(scene, later, way + truck.load, way + load, pallet)
        way_out.frees_with_more(scene, later, way + truck.load, standing(room) + load, pallet)
      }
    }
    some(:deep(_)) =>
      way_out.frees_with_more(scene, later, standing(room), standing(room) + load, pallet)
    none => {
      now = scene_in(room).at(room, truck.time)
      way_out.frees_with_more(now, now, [] + load, standing(room) + load, pallet)
    }
  }
}
