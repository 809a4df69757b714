// What stands in front of what.
import ./village { Village }

// A home or a person, by their number in the village.
pub type Piece = home(Int) | person(Int)

// The farther up the paper something stands, the farther back it is. Whoever is being `introduced`
// is in front of everything.
pub fn back_to_front(pieces: [Piece], village: Village, introduced: Int?) -> List<Piece> {
  // Someone who's level with a doorstep is in front of it.
  pieces.sorted_by(piece => match piece {
    :home(number) => 2 * village.homes[number].doorstep_y()
    :person(number) if introduced == number => Int.max_value()
    :person(number) => 2 * village.villagers[number].spot.y + 1
  })
}
