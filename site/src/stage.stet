// The canvases that show the scroll, and what lies over them.
import browser
import ./advice { advice, forecast }
import ./card { Card }
import ./frames
import ./name { Name }
import ./paper
import ./pointers
import ./studio

pub view Stage() {
  <div class="stage" style.--paper-ratio="{F64(paper.width) / F64(paper.height)}">
    <canvas id="ground" aria-hidden="true"></canvas>
    <canvas
      id="life"
      class.aiming={studio.mover is not none}
      role="img"
      aria-label="Nuwa and her rope, above a plain and a muddy river"
      on.mount={await frames.animate(element)}
      on.pointerdown={pointers.press(event)}
      on.mousedown={pointers.mouse_down(event)}
      on.pointermove={pointers.slide(event)}
      on.pointerup={pointers.lift(event)}
      // Otherwise a tap would go on to click whichever of the card's buttons has appeared under it.
      on.touchend={event.prevent_default()}
      on.pointercancel={pointers.end_press(event)}
      on.pointerenter={pointers.enter(event)}
      on.pointerleave={pointers.leave()}
      on.wheel={pointers.turn_wheel(event)}
    ></canvas>
    <p id="advice" role="status">
      if studio.mover is some(mover) {
        for at, part in forecast(studio.creation.village, mover, studio.destination) key at {
          match part {
            :words(words) => "{words}"
            :person(number) => <Name villager={studio.creation.village.villagers[number]}/>
          }
        }
      } else {
        {advice(studio.creation)}
      }
    </p>
    if studio.mover is not none {
      <button class="primary" autofocus on.click={pointers.press_cancel(event)}>"Cancel"</button>
    }
    <div aria-live="polite">
      if studio.mover is none and studio.introduced is some(number) {
        <Card number={number} key={number} on.move={pointers.press_move(value)}/>
      }
    </div>
  </div>
}
