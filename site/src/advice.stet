// The line on the river that says what to do next.
import ./paper { Spot }
import ./scroll { river_mud }
import ./village { Village }
import ./world { World }

// The view counts as crowded when each person has less of its width than this.
const crowded_width = 11.0

pub fn advice(world: World) -> Str {
  is_muddy = world.scroll.on_rope() > 0
  if world.is_wet() and is_muddy { return "Keep swinging, or pause to let the mud stand up." }
  if world.is_wet() { return "Let the mud settle, and it will stand up." }
  if is_muddy {
    return "The rope is muddy. Drag Nuwa to and fro, and swing it hard!"
  }

  if world.scroll.dipped == river_mud {
    return "This scroll is full. Save a picture of it, or begin a new one."
  }

  if world.scroll.people.is_empty() {
    return "Drag Nuwa down, and dip her rope in this muddy river."
  }

  if is_crowded(world) {
    return "It's getting crowded. Roll along the scroll to find more room."
  }

  "Point at anyone to meet them, or dip the rope again."
}

// What the line says while someone is being moved. `spot` is where they'd stand.
pub fn forecast(village: Village, mover: Int, spot: Spot?) -> Text {
  name = village.villagers[mover].name()
  there = spot else return "Click or touch the paper to set {name} down."
  match village.settlement.prospect(mover, there) {
    :stay(clan) => "{name} would stay in the {clan.title()}."
    :join(clan) => "{name} would join the {clan.title()}."
    :start(partners) =>
      "{name} would start a family with {listed(partners.map(it => village.villagers[it].name()))}."
    :alone => "{name} would be alone."
  }
}

fn listed(names: [Text]) -> Text {
  last = names.size - 1
  if last == 0 { names[0] } else { "{names[..last].join(", ")} and {names[last]}" }
}

fn is_crowded(world: World) -> Bool {
  shown = world.shown
  in_view = world.village.villagers.count(it => 0.0 <= it.feet().x - shown.left <= shown.width)
  F64(in_view) * crowded_width > shown.width
}
