// The words that introduce a person, and explain what their splash made of them.
import ./scroll { Person }
import ./village { Village }

// `cause` is something about the splash, and `effect` is what came of it.
pub data Trait { cause: Text, effect: Text }
pub data Introduction { name: Text, family: Text, traits: List<Trait> }

pub fn introduce(village: Village, number: Int, person: Person) -> Introduction {
  villager = village.villagers[number]
  looks = villager.figure
  shape: Text = if looks.stretch == 1.0 {
    "Round"
  } else {
    "Stretched {looks.stretch.to_fixed(1)}×"
  }

  family: Text = match village.family_of(number) {
    some(kin) => "One of {kin.members.size} in the {village.clan_of(kin).title()}"
    none => "No family yet"
  }

  Introduction {
    name: villager.name(),
    family,
    traits: [
      Trait { cause: "{person.splash.mud().with_commas()} grains", effect: looks.build.noun },
      Trait { cause: shape, effect: looks.pose.name },
      Trait {
        cause: person.specks.size.with_noun("stray speck", "stray specks"),
        effect: looks.belonging.phrase,
      },
    ],
  }
}
