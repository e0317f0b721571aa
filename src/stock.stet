// The stock as it stands, for another rehearsal to start from.
import ./floor { Floor }
import ./pallets { Pallet }
import ./room { Place, Room }

// Returns the pallets that haven't left, in their order. Those on the floor become stock.
pub fn remaining(room: Room) -> List<Pallet> {
  require room.carried() is none

  // There's a row for each pallet that hasn't left, and no other.
  claim result.size == rows_for(room.places)
  claim every id in 0..room.places.size { is_listed(room, id, result) }

  // The next rehearsal won't find a pallet off the storage, or two on one spot.
  claim can_stand(room.floor.value, result)

  var listed = List<Pallet>()
  for id, pallet in room.pallets.value {
    invariant listed.size == rows_for(room.places[..id])
    invariant every row in listed {
      if row.origin is :stock(spot) { room.places[..id].has(:standing(spot)) }
    }

    match room.places[id] {
      :standing(spot) => listed.push(Pallet { ..pallet, origin: :stock(spot) })
      :expected => listed.push(pallet)
      :shipped => {}
      :on_jack => panic("the jack is empty")
    }
  }

  listed
}

spec fn rows_for(places: [Place]) -> Int { places.count(place => place is not :shipped) }

// Unless the pallet has left, its row follows those of the pallets before it, and says where it is.
spec fn is_listed(room: Room, id: Int, rows: [Pallet]) -> Bool {
  (pallet, place) = (room.pallets[id], room.places[id])
  place is :shipped
    or (rows.get(rows_for(room.places[..id])) is some(row)
      and row.name == pallet.name
      and row.is_four_way == pallet.is_four_way
      and row.leaves == pallet.leaves
      and if place is :standing(spot) {
        row.origin == :stock(spot)
      } else {
        row.origin is :arrives(_) and row.origin == pallet.origin
      })
}

spec fn can_stand(floor: Floor, rows: [Pallet]) -> Bool {
  every at, row in rows {
    if row.origin is :stock(spot) {
      floor.tile(spot.square) is :storage and every other in rows[..at] {
        not (other.origin is :stock(taken) and taken.square == spot.square)
      }
    }
  }
}
