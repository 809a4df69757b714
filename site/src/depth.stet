// What stands in front of what.
import ./village { Village }

// A home or a person, by their number in the village.
pub type Piece = home(Int) | person(Int)

// The farther up the paper something stands, the farther back it is. Whoever is being `introduced`
// is in front of everything.
pub fn back_to_front(pieces: [Piece], village: Village, introduced: Int?) -> List<Piece> {
  claim is_permutation(result, pieces)
  claim every front in 0..result.size {
    every back in 0..front {
      match (result[back], result[front]) {
        (:person(person), _) if introduced == person => result[front] == result[back]
        (:person(person), :home(home)) =>
          village.villagers[person].spot.y < village.homes[home].doorstep_y()
        (:home(home), :person(person)) => introduced == person
          or village.villagers[person].spot.y >= village.homes[home].doorstep_y()
        else => true
      }
    }
  }

  // Someone who's level with a doorstep is in front of it.
  pieces.sorted_by(piece => match piece {
    :home(number) => 2 * village.homes[number].doorstep_y()
    :person(number) if introduced == number => Int.max_value()
    :person(number) => 2 * village.villagers[number].spot.y + 1
  })
}
