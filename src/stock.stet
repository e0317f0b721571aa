// The stock as it stands, for another rehearsal to start from.
import ./pallets { Pallet }
import ./room { Room }

// Returns the pallets that haven't left, in their order. Those on the floor become stock.
pub fn remaining(room: Room) -> List<Pallet> {
  require room.carried() is none

  var listed = List<Pallet>()
  for id, pallet in room.pallets.value {
    match room.places[id] {
      :standing(spot) => listed.push(Pallet { ..pallet, origin: :stock(spot) })
      :expected => listed.push(pallet)
      :shipped => {}
      :on_jack => panic("the jack is empty")
    }
  }

  listed
}
