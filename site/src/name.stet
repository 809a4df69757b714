// Someone's name among other words. A typed name can hold anything, so draw it with this, and never
// as part of a longer text. The list of families is an exception, since its tree sets each label
// apart by itself.
import ./village { Villager }

pub view Name(villager: Villager) {
  if villager.clan is some(clan) { "{clan.surname()} " }
  <bdi>{villager.given_name}</bdi>
}
