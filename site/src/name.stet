// Someone's name among other words. A typed name can hold anything, so draw it with this, and never
// as part of a longer text. The list of families is an exception, since its tree sets each label
// apart by itself.
import ./clan
import ./village { Villager }

pub view Name(villager: Villager) {
  {clan.before_given_name(villager.clan)}
  <bdi>{villager.given_name}</bdi>
}
