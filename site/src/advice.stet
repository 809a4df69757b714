// The line on the river that says what to do next.
import ./scroll { river_mud }
import ./world { World }

pub fn advice(world: World) -> Str {
  scroll = world.scroll
  words(scroll.on_rope() > 0, world.is_wet(), scroll.people.is_empty(), scroll.dipped == river_mud)
}

table words(is_muddy: Bool, is_wet: Bool, is_empty: Bool, is_river_dry: Bool) -> Str {
  _     | true | _    | _    => "Let the mud settle, and it will stand up."
  true  | _    | _    | _    => "The rope is muddy. Drag Nuwa to and fro, and swing it hard!"
  false | _    | _    | true => "This scroll is full. Save a picture of it, or begin a new one."
  false | _    | true | _    => "Drag Nuwa down, and dip her rope in this muddy river."
  false | _    | _    | _    => "Point at anyone to meet them, or dip the rope again."
}
