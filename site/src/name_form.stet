// The field on someone's card where they're given a new name.
import browser
import ./name { Name }
import ./naming
import ./settlement { Objection }
import ./studio

view Reason(objection: Objection) {
  match objection {
    :empty => "A name needs at least one character."
    :too_long => "A name can't have more than {naming.longest} characters."
    :taken(relative) => {
      "This family already has " <Name villager={studio.creation.village.villagers[relative]}/> "."
    }
  }
}

pub view NameForm(given_name: Str) {
  var typed = Text(given_name)
  var objection: Objection? = none

  fn save() {
    match studio.rename(@typed) {
      :accepted => Window.focus("rename")
      :refused(why) => {
        @objection = why
        Window.focus("given-name")
      }
      :card_gone => {}
    }
  }

  fn cancel() {
    studio.call_off_edit()
    Window.focus("rename")
  }

  // The page's shortcuts stay out of the buttons too, or a stray F there would lose the name.
  fn press(event: KeyEvent) {
    event.stop_propagation()
    if event.key == "Escape" { cancel() }
  }

  <form on.submit={save()} on.keydown={press(event)}>
    // It has no maxlength, since that doesn't count characters as a reader does.
    <input
      id="given-name"
      aria-label="Given name"
      aria-invalid={@objection is not none}
      aria-describedby="objection"
      dir="auto"
      autocomplete="off"
      autocapitalize="off"
      autocorrect="off"
      spellcheck="false"
      enterkeyhint="done"
      autofocus
      value={edit @typed}
      on.mount={element.select()}
      on.input={@objection = none}
    />
    <button class="primary small">"Save"</button>
    <button type="button" class="small" on.click={cancel()}>"Cancel"</button>
    if @objection is some(why) {
      <p id="objection" role="alert"><Reason objection={why}/></p>
    }
  </form>
}
