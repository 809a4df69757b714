// The card that shows someone up close, beside the splash that they came from.
import browser
import icons { Icon }
import ./art/body
import ./art/brush { Pen }
import ./art/mud
import ./clan
import ./graphics
import ./introduction { introduce }
import ./name { Name }
import ./name_form { NameForm }
import ./scroll { Person }
import ./studio
import ./vector { Vector, xy }
import ./village { Villager }

fn paint_portrait(canvas: HTMLCanvasElement, number: Int) {
  pen = canvas.get_context("2d") else return
  villager = studio.creation.village.villagers[number]
  pen.scale(2, 2)
  paint_splash(pen, studio.creation.scroll.people[number], villager.origin)
  brush.stroke(pen, [xy(102, 84), xy(113, 78), xy(126, 80)], 2, color: brush.cinnabar)
  brush.sketch(pen, "M121 75 L127 80 L120 84", 1.3, color: brush.cinnabar)
  paint_figure(pen, villager)
}

fn paint_splash(pen: Pen, person: Person, origin: Vector) {
  var reach = 26.0
  for drop in person.splash.drops + person.specks.flat_map(speck => speck.drops) {
    reach = max(reach, (Vector.at(drop.spot) - origin).length() + drop.radius())
  }

  scale = 48.0 / reach
  pen.save()
  pen.transform(scale, 0, 0, scale, 52.0 - origin.x * scale, 82.0 - origin.y * scale)
  mud.paint_origin(pen, person, brush.wet_mud)
  pen.restore()
}

fn paint_figure(pen: Pen, villager: Villager) {
  scale = match villager.figure.belonging {
    :kite => 0.74
    :parasol => 0.9
    else => 0.98
  }

  pen.transform(scale, 0, -body.slant(villager.figure) * scale, scale, 182, 138)
  body.paint(pen, villager.figure, clan.dye_of(villager.clan))
}

// The field may be open already.
fn rename() {
  studio.begin_renaming()
  Window.focus("given-name")
}

// `on.move` is given the click on Move.
pub view Card(number: Int, on.move: PointerEvent) {
  live about = introduce(studio.creation.village, number, studio.creation.scroll.people[number])
  live feet = studio.creation.village.villagers[number].feet()
  live dye = clan.dye_of(studio.creation.village.villagers[number].clan)
  live across = (@feet.x - studio.shown.left) / studio.shown.width
  live can_edit = studio.creation.can_edit()
  live is_renaming = studio.activity is :renaming(_)
  live is_chosen = @is_renaming or studio.activity is :chosen(_)

  <aside
    class="light"
    class.on-left={@across > 0.5}
    class.above={@feet.y > 440.0}
    class.renaming={@is_renaming}
    aria-label={@about.name}
    style.--x="{100.0 * @across}%"
    style.--y="{@feet.y * studio.shown.scale}px"
  >
    <header>
      <div class="title">
        <h2><Name villager={studio.creation.village.villagers[number]}/></h2>
        if @is_chosen {
          <div class="edits">
            <button id="rename" class="small" disabled={not @can_edit} on.click={rename()}>
              "Rename"
            </button>
            <button class="primary small" disabled={not @can_edit} on.click={on.move(event)}>
              "Move"
            </button>
          </div>
        }
      </div>
      if @is_chosen {
        <button class="ghost icon small" aria-label="Close the card" on.click={studio.close_card()}>
          <Icon name={icons.x}/>
        </button>
      }
    </header>
    if @is_renaming {
      <NameForm given_name={studio.creation.village.villagers[number].given_name}/>
    }
    <p>{@about.family}</p>
    <canvas
      // The portrait is painted again if their color changes.
      key={(@dye, graphics.restarts)}
      width="520"
      height="288"
      aria-hidden="true"
      on.mount={paint_portrait(element, number)}
    ></canvas>
    <dl>
      for i, it in @about.traits key i {
        <div><dt>{it.cause}</dt><dd>{it.effect}</dd></div>
      }
    </dl>
  </aside>
}
