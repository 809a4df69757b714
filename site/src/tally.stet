// The figures under the scroll.
import icons { Icon }
import ./register { Register }
import ./scroll { rope_capacity }
import ./studio

pub view Tally() {
  var shows_register = false
  live on_rope = studio.creation.scroll.on_rope()
  live dipped = studio.creation.scroll.dipped
  live on_page = studio.creation.scroll.on_page()
  live people = studio.creation.scroll.people.size
  live families = studio.creation.village.families.size

  <p id="mud">
    <span class="gauge"><span style.width="{100 * @on_rope / rope_capacity}%"></span></span>
    <b>{@on_rope.with_commas()}</b>
    " on the rope + "
    <b>{@on_page.with_commas()}</b>
    " on the page = "
    <b>{@dipped.with_commas()}</b>
    " grains dipped"
  </p>
  <button id="census" class="ghost" aria-haspopup="dialog" on.click={@shows_register = true}>
    <Icon name={icons.users}/>
    "{@people.with_noun("person", "people")}, {@families.with_noun("family", "families")}"
  </button>
  if @shows_register { <Register on.close={@shows_register = false}/> }
}
