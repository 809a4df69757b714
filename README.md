# Nuwa Flicks the Rope

In a Chinese creation story, the goddess Nuwa makes people by flicking mud from a rope. On this page
you swing the rope. Each splash stands up as a tiny person, neighbors become families, and a few
gestures fill a long painted scroll with village life.

It's written in Stet, whose pages are experimental, and has only been tried in headless Chromium.

    stet run --watch    # serves it at http://127.0.0.1:8080, with Node 22.15 or later
    stet test           # the page tests need Chromium
    stet prove

## How to play

- **Drag** to lead Nuwa. Dip her rope in the river, swing it hard, and pause to let the mud stand up.
  *Flick for me*, or F, does all that for you.
- **Point at or tap anyone** to see them beside their splash. Its size decides their build, its
  stretch their pose, and its stray specks their belongings.
- **Roll** along the scroll with the wheel, two fingers, the arrow keys or the strip below it.
- The count of people opens a list of the families. You can also undo a flick, save a picture and
  turn on sound. The scroll is kept in your browser.

## The rules

These are proved, for every way that the mud could fall.

- **The mud on the rope and on the page adds up to what was dipped,** to the grain (scroll.stet).
- **Touching drops merge before anyone is made.** A drop that lands joins all the splashes that it
  touches, and no others. No two splashes that are lying on the page touch, and nobody stands up
  while any mud is still falling (splash.stet, scroll.stet).
- **Each splash above the minimum size makes exactly one person** when the mud stands up, and no
  smaller one makes anybody (scroll.stet).
- **Nobody belongs to two families.** A family has two to seven people, and nobody leaves one when a
  newcomer arrives. Nobody is left alone beside a neighbor who is alone too, or whose family has room
  (kinship.stet).
- The side that's picked for someone to face has at least one of their relatives on it. A relative
  straight above or below counts as on the right (kinship.stet).
- Of the muddy knots that are whipped hard enough to throw, the one that's picked is whipped hardest
  (rope.stet).

These are only tested.

- The measures that the proofs take as given: that "touching" means that two drops' circles meet,
  that the minimum is 20 grains, that neighbors are within 80 units, and what's hard enough to throw.
- How the rope moves, where mud lands, and that it stands up after a pause.
- Which build, pose and belongings a splash gives, and the names, standing places and cottages.
- Saving, Undo, the controls, and what the page shows. The tests read back the totals, the cards and
  the list of families, and sample pixels of the drawing. The rest of the artwork was checked by eye.
  For the saved picture they check only its size, and for sound only that the page runs with it on.

## Where the brief was silent

- A drop counts as on the page once it leaves the rope, since its spot is fixed then. Mud that's
  thrown at the mountains, at the river or out of view bounces back onto the plain.
- A person picks up the specks that lie near their splash. Other specks stay where they are, and can
  merge with later mud. Mud that lands on a person doesn't merge with them, and whoever it makes
  steps aside if there's room.
- A newcomer joins the nearest neighbor whose family has room. Two families never merge.
- The river has 96,000 grains for each scroll. That's forty full dips, or about 1,100 people.
- Undo goes back up to twenty flicks, until a reload, a new scroll or a change in another tab. A flick
  is all the mud that was wet at once.
- The scroll is saved whenever the mud stands up, so a reload forgets any dip or wet mud since then.
  Tabs share one scroll, and the last to save wins. A save that can't be read gives an empty scroll.

## The code

It's all in site/src.

| Files | Job |
|-|-|
| paper, splash, scroll, figure, kinship, clan, village | The rules |
| rope, spray, hand, flourish, viewport, world | The motion, with no page in it |
| studio, sound | The page's state |
| scene, crowd, keepsake, art/ | The painting |
| app, stage, toolbar, tally, overview, card, register, help | The views |
| advice, introduction | Words for the views |

It uses Stet's look, icons, dialogs, toasts, tooltips, shortcuts, tree_view, gestures and undo. It
leaves out extra/zoomable, because there a drag pans the picture, and here it has to swing the rope.
The families are in a tree_view and not a data_table, since they're names to pick from, with no
columns to sort.
