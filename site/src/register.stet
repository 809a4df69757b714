// A list of every family and its people. It's also how to meet someone without a pointer.
import icons { Icon }
import extra/tree_view { Item }
import widgets/dialog
import ./studio
import ./village { Village }

// A person's id is their number, and a branch's is never a number.
fn branches(village: Village) -> List<Item> {
  families = village.families.sorted_by(family => village.clan_of(family).number)
  var items =
    families.map(family => branch(village, village.clan_of(family).title(), family.members))
  everyone = List.filled_by(village.villagers.size, number => number)
  alone = everyone.filter(number => village.villagers[number].clan is none)
  if not alone.is_empty() { items.push(branch(village, "On their own", alone)) }
  items
}

fn branch(village: Village, title: Str, members: [Int]) -> Item {
  children = members.map(number => {
    villager = village.villagers[number]
    Item {
      id: "{number}",
      label: villager.name(),
      detail: "{villager.figure.build.noun}, {villager.figure.pose.name}",
    }
  })

  Item { id: title, label: title, detail: members.size.with_noun("person", "people"), children }
}

pub view Register(on.close) {
  live items = branches(studio.creation.village)

  fn pick(id: Str) {
    studio.visit(id.to_int() else return)
    on.close()
  }

  <dialog.Sheet side={:right} class="light register" aria-label="Families" on.close={on.close()}>
    <header>
      <h2>"Families"</h2>
      <button class="ghost icon" aria-label="Close" on.click={on.close()}>
        <Icon name={icons.x}/>
      </button>
    </header>
    if @items.is_empty() {
      <p>"Nobody lives here yet. Dip the rope and swing it."</p>
    } else {
      <p>"Open a family, and pick someone to find them on the scroll."</p>
      <tree_view.Tree items={@items} label="Families and their people" on.select={pick(value)}/>
    }
  </dialog.Sheet>
}
