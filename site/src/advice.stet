// The line on the river that says what to do next.
import ./paper { Spot }
import ./scroll { river_mud }
import ./village { Village }
import ./world { World }

// The view counts as crowded when each person has less of its width than this.
const crowded_width = 11.0

pub fn advice(world: World) -> Str {
  is_muddy = world.scroll.on_rope() > 0
  if world.is_wet() and is_muddy { return "Keep swinging, or pause to let the mud stand up." }
  if world.is_wet() { return "Let the mud settle, and it will stand up." }
  if is_muddy {
    return "The rope is muddy. Drag Nuwa to and fro, and swing it hard!"
  }

  if world.scroll.dipped == river_mud {
    return "This scroll is full. Save a picture of it, or begin a new one."
  }

  if world.scroll.people.is_empty() {
    return "Drag Nuwa down, and dip her rope in this muddy river."
  }

  if is_crowded(world) {
    return "It's getting crowded. Roll along the scroll to find more room."
  }

  "Point at anyone to meet them, or dip the rope again."
}

// A piece of the line. People are given by number, so that each name can be drawn apart.
pub type Part = words(Text) | person(Int)

// What the line says while someone is being moved. `spot` is where they'd stand.
pub fn forecast(village: Village, mover: Int, spot: Spot?) -> List<Part> {
  there =
    spot else return [:words("Click or touch the paper to set "), :person(mover), :words(" down.")]
  match village.settlement.prospect(mover, there) {
    :stay(clan) => [:person(mover), :words(" would stay in the {clan.title()}.")]
    :join(clan) => [:person(mover), :words(" would join the {clan.title()}.")]
    :start(partners) =>
      [Part.person(mover), :words(" would start a family with ")] + listed(partners)
    :alone => [:person(mover), :words(" would be alone.")]
  }
}

// Ends a sentence with these people.
fn listed(people: [Int]) -> List<Part> {
  var parts = List<Part>()
  for at, person in people {
    parts.push(:person(person))
    parts.push(:words(match people.size - at {
      1 => "."
      2 => " and "
      else => ", "
    }))
  }

  parts
}

fn is_crowded(world: World) -> Bool {
  shown = world.shown
  in_view = world.village.villagers.count(it => 0.0 <= it.feet().x - shown.left <= shown.width)
  F64(in_view) * crowded_width > shown.width
}
