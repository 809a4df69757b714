// The story, and how to play.
import widgets/dialog
import ./naming

// Its children list the keyboard's shortcuts.
pub view Help(children: view(), on.close) {
  <dialog.Dialog class="light help" aria-label="The story" on.close={on.close()}>
    <h2 tabindex="-1" autofocus>"The story"</h2>
    <p>
      "When the world was new, Nuwa shaped people from yellow earth, one at a time. It was slow work. "
      "So she trailed a rope through the mud and flicked it, and the drops stood up where they fell."
    </p>
    <ul>
      <li><b>"Drag"</b>" to lead her. Dip the rope in the river, and swing it hard."</li>
      <li>
        <b>"Pause,"</b>
        " and the mud stands up. Drops that touch run together first, which is how giants are made."
      </li>
      <li>
        <b>"Point at anyone"</b>" to see how their splash's size, stretch and specks shaped them."
      </li>
      <li>
        <b>"Crowd them."</b>
        " Neighbors become a family and wear one color, and three can build a cottage."
      </li>
      <li>
        <b>"Make matches."</b>
        " Choose someone, press Move, and click or lift your finger where they should stand. Near a "
        "relative they keep their family, and elsewhere they look for another. The line on the river "
        "tells you first, and Escape or Cancel calls it off."
      </li>
      <li>
        <b>"Name your favorites."</b>
        " Choose someone, press Rename, and type a given name of up to {naming.longest} characters, in any "
        "script. Their family still gives the surname, and no two relatives can have the same name."
      </li>
      <li>
        <b>"Roll on"</b>" for more room, with the wheel, two fingers or the strip below the scroll."
      </li>
    </ul>
    children()
    <footer><button class="primary" on.click={on.close()}>"Back to the river"</button></footer>
  </dialog.Dialog>
}
