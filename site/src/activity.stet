// What the player is doing with the scroll's people. It's one thing at a time, to one person.
import ./vector { Vector }

pub type Activity = idle | pointing(Int) | chosen(Int) | renaming(Int) | moving(Move)

// `aim` is the pixel of the stage that they're being held over. Their card is hidden during a move,
// and comes back if that's called off, unless it has been closed meanwhile.
pub data Move { person: Int, aim: Vector? = none, is_card_closed: Bool = false }

pub fn Activity.person(self) -> Int? {
  match self {
    :idle => none
    :pointing(person) | :chosen(person) | :renaming(person) => person
    :moving(move) => move.person
  }
}

// Pointing gives way to anything else.
pub fn Activity.point_at(edit self, person: Int?) {
  if self is not :idle | :pointing(_) { return }
  self = if person is some(number) { :pointing(number) } else { :idle }
}

// A move goes on, and so does a renaming of the same person.
pub fn Activity.choose(edit self, person: Int) {
  match self {
    :moving(_) => {}
    :renaming(renamed) if renamed == person => {}
    else => self = :chosen(person)
  }
}

// The name's field goes with the card, but a move goes on.
pub fn Activity.close_card(edit self) {
  if edit self is :moving(move) { move.is_card_closed = true } else { self = :idle }
}

pub fn Activity.begin_renaming(edit self) {
  if self is :chosen(person) { self = :renaming(person) }
}

pub fn Activity.begin_move(edit self) {
  if self is :chosen(person) | :renaming(person) { self = :moving(Move { person }) }
}

pub fn Activity.aim_at(edit self, pixel: Vector?) {
  if edit self is :moving(move) { move.aim = pixel }
}

// Ends a move or a renaming, and goes back to the card.
pub fn Activity.end_edit(edit self) {
  match self {
    :renaming(person) => self = :chosen(person)
    :moving(move) => self = if move.is_card_closed { :idle } else { :chosen(move.person) }
    :idle | :pointing(_) | :chosen(_) => {}
  }
}
