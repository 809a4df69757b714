# Nuwa Flicks the Rope

In a Chinese creation story, the goddess Nuwa makes people by flicking mud from a rope. This web page
is a toy in which you swing the rope. Each splash stands up as a tiny person, neighbors become
families, and a few gestures fill a long painted scroll with village life.

## Make a first village

You need Stet, and Node 22.15 or later. Run this in the project's folder:

    stet run --watch

1. Open http://127.0.0.1:8080, and press *Flick for me*. Nuwa dips her rope in the river and swings it.
2. Wait five seconds for the mud to stand up. The page says "0 on the rope + 2,400 on the page = 2,400
   grains dipped", and counts about 20 to 40 people. Just how many depends on how the mud fell.
3. Press that count, open the Feng family, and pick someone. Their card shows them beside their
   splash, and has buttons to *Rename* and *Move* them. Pointing at or tapping anyone shows a card too.
4. Now drag on the paper to lead Nuwa yourself. Dip her rope in the river, swing it hard, and pause.

For more room, roll along the scroll with the wheel, two fingers, the arrow keys or the strip below
it. The buttons at the top undo and redo, save a picture, begin a new scroll and turn on sound. The
scroll is kept in your browser.

## What is proved, and what is only tested

The page is written in Stet, whose compiler can prove that a rule holds for every way that the mud
could fall. Above all, it proves that the mud adds up, that touching drops merge before anyone is made,
that each large splash makes exactly one person, and that nobody belongs to two families. It also
proves much of what moves, renamings, Redo and saves do. Below, each such rule is marked **Proved**.

**Everything without that mark is only tested.** That includes the rope's motion, the controls, all
that the page shows, and the browser's storage. The proofs are about the scroll in one tab, and a save
in another tab replaces that. They say nothing of a step that crashes or never ends. Stet's pages are
experimental, and this one has only been tried in headless Chromium.

    stet prove            # This checks the proofs.
    stet test --scripts   # This runs the tests. It needs Chromium, and takes about ten minutes.

That's all that you need to play. The rest of this file has every rule, the known limits and a map of
the code.

## The rules

Distances are in the paper's units. The paper is 4,800 wide and 800 high.

### Mud

- **Proved:** The mud on the rope and on the page adds up to what was dipped, to the grain. A throw
  takes its mud from one knot, the hardest whipped of those that can throw. The drops that land are
  the ones that were thrown, each with the same spot and size (scroll.stet, rope.stet, world.stet).
- **Proved:** Touching drops merge before anyone is made. A drop that lands joins all the splashes
  that it touches, and no others. Each splash is one connected piece, no two that are lying on the
  page touch, and nobody stands up while any mud is still falling (splash.stet, scroll.stet).
- **Proved:** Swinging, waiting and rolling never remove anyone, lose a move or a renaming, or leave
  the page with less mud (world.stet).
- The proofs take some measures as given. Two drops touch when their circles meet. How hard a knot is
  whipped, what's hard enough to throw and where a throw is aimed are only tested too.
- A drop counts as on the page once it leaves the rope, since its spot is fixed then. Mud that's
  thrown at the mountains, at the river or out of view bounces back onto the plain.
- The mud dries after a pause. A flick is all the mud that was wet at once.
- The river has 96,000 grains for each scroll. That's forty full dips, or about 1,100 people.
- *Flick for me*, or the F key, has Nuwa dip and swing by herself. Over a full scroll, it puts no more
  than 45% of its splashes in the top, middle or bottom third of the plain. That's by chance, but in
  300 full scrolls the most that a third got was 40%.

### People

- **Proved:** Each splash above the minimum size makes exactly one person when the mud stands up, and
  no smaller one makes anybody. Once the mud has dried, none is in the air and no large splash is left
  lying (scroll.stet, world.stet).
- **Proved:** A new person picks up every speck that lies near their splash, unless an older splash
  gets it first. The other specks stay as they were (scroll.stet).
- The minimum size is 20 grains, and a speck is near within 36 units. A speck that's left can merge
  with later mud.
- A splash's size decides their build, its stretch their pose, and its stray specks their belongings.
- Mud that lands on a person doesn't merge with them, and whoever it makes steps aside if there's room.

### Families

- **Proved:** Nobody belongs to two families, and a family has two to seven people. A newcomer joins
  the nearest neighbor who is alone or whose family has room, or the oldest of those if it's a tie,
  and nobody leaves a family when that happens. After any mix of moves and newcomers, nobody is left
  alone beside such a neighbor (kinship.stet, village.stet).
- A neighbor is someone within 80 units. Two families never merge.
- **Proved:** Relatives share one surname and color, and each family of three or more has one cottage,
  in that color. No newcomer changes the name or color of anyone who has a family (village.stet,
  settlement.stet).
- Anyone without a family has no surname, and wears hemp.
- There are nine colors and eighty surnames, so on a busy scroll several families have the same one. A
  new family takes the next surname, as if no family had ended.
- **Proved:** The color that's picked for a new family is one that nobody wears, or else the one whose
  nearest wearer is farthest away (clan.stet).
- Finding who wears what, and giving the family that color, are only tested. The distance is measured
  from the newcomer who forms the family, and a tie goes to the earliest of the nine colors. Families
  can still grow until they meet their own color.
- **Proved:** Everyone who has a family faces the side where more of it stands, so nobody turns their
  back on all of it. A tie goes to the right, and a relative straight above or below counts as on the
  right (kinship.stet, village.stet).
- **Proved:** Places, families, names, colors and cottages depend on just two things. One is the
  scroll's people. The other is the village as the latest move or renaming left it, which is called
  the last edit. It makes no difference whether people came one at a time or all at once
  (village.stet, world.stet).

### Given names

- People are given 41 names in turn, whoever has been renamed.
- **Proved:** No two people in one family have exactly the same name (village.stet).
- Names that only look the same count as the same, which is just tested. It makes no difference how an
  accent was typed, or whether there's a zero-width space. Capitals and accents do make a different
  name, so Bao and bao can be relatives.
- People carry the given name that they have now, even a typed one, but **they lose it if they join a
  family that already has it.** If it's one of the 41, they take the next that the family doesn't
  have, going round from the last to the first, so a second Dan becomes En. Otherwise they take the
  first that it doesn't have. If several join at once, the oldest chooses first.

### Moving and renaming

- *Move* and *Rename* are disabled while mud is wet or Nuwa is flicking by herself.
- Escape or *Cancel* calls off either one, and leaves the person as they were. So do *Flick for me*,
  thrown mud, Undo, Redo, a new scroll and a change in another tab. A command that's disabled does
  nothing, so it calls nothing off.

#### Moving someone

- Press *Move*, and then click the paper or lift a finger from it. A faint copy shows where they'd
  stand, and the line on the river says what family they'd have.
- Meanwhile no card shows, and dragging doesn't call Nuwa. A drag sets them down where it ends, unless
  that's off the paper. Nobody is set down by either of two fingers. Picking someone from the list of
  families just rolls to them. After Escape or *Cancel* the card comes back, unless you've rolled.
- The second half of a double click or a double tap on *Move* does nothing, even if *Cancel* has
  appeared there. A tap counts as that if it's within half a second and 32 pixels of the first.
- They stand where a newcomer would whose splash was centered there, and their own old place counts
  as free. They step aside even if you point high in the sky or deep in the river, where no splash
  can lie. Their figure, splash, age and stain stay as they were.
- **Proved:** A move makes and loses nobody, and shifts nobody else and no mud. The moved person keeps
  their family if they end up within 80 units of a relative, and otherwise leaves it. Everyone else
  keeps their family, name and color, unless they were alone or are a partner who's left behind. Every
  cottage stays where it is, unless its family falls below three (settlement.stet, world.stet).
- When someone leaves a family, those who remain stay one family, however far apart. A family that
  falls below three loses its cottage, and one that's left with one person ends.
- After that, everyone who's alone looks for a family as a newcomer would, the moved person first and
  then from the oldest. Each search settles its names, color and cottage before the next begins.
- There's no limit on moves, since a save has the last edit, and not a list of them.

#### Renaming someone

- *Rename* opens a field with their given name selected, which has the keys while you type. Enter or
  *Save* keeps the name, and their family still gives the surname. Anything that closes the card
  leaves the name as it was.
- Spaces of any kind are dropped from the ends, and each run of them inside becomes one plain space.
  Otherwise the name is kept just as typed.
- **Proved:** A name is refused if it isn't 1 to 12 characters or it matches a relative's, and for no
  other reason (settlement.stet).
- Counting the characters is only tested. They're counted as a reader counts them, so a letter with
  its accents is one, and so is a flag or a joined emoji. One that can't be seen, such as a zero-width
  space, isn't counted.
- If a name is refused, the field stays open and says why. Saving the name that they already have just
  closes it.
- **Proved:** A renaming changes that one given name, and nothing else about anyone, any family or
  cottage, or the mud (settlement.stet, world.stet).

### Undo, Redo and a new scroll

- Undo goes back up to twenty flicks, moves and renamings, with a press for each. A move counts even
  if it leaves someone where they were.
- Each press of Redo reverses one Undo, the latest first, and brings back the scroll as it was then.
  Mud that was wet lands and stands up.
- **Proved:** A move or a renaming enables Undo. Redo is ended by dipping, throwing, a move, a renaming
  or opening another scroll, and never by waiting or rolling (world.stet).
- A reload, a new scroll and a change in another tab each open another scroll. Undo can't reach back
  past that.
- **Proved:** Undo and then Redo at once loses nobody, and not a grain of mud from the page or from any
  knot. If no mud was wet, it gives the same places, families, names, colors and cottages (world.stet).
- What Undo itself brings back is only tested, and so is what Redo brings back after a wait or several
  Undos.
- After Undo or Redo, a rope that's left hanging in the river takes no mud until it's used again.
- **Proved:** *New scroll* only goes ahead after a yes in a dialog (app.stet).

### Pointing, fingers and rolling

- **Proved:** Pointing finds whoever's middle is nearest, of those who are in reach of the pointer, and
  finds nobody only if nobody is (village.stet).
- Where a middle is, and how far a reach goes, are only tested. Pointing at or tapping the middle of
  anyone's figure gives their card, even if they're covered.
- Two fingers that land within 0.15 seconds of each other only roll, as the wheel does, until both
  have lifted. That holds even if one of them misses the paper, and the last to lift goes on rolling.
  If the second comes later, Nuwa is let go, and neither leads her until both have lifted.
- So one finger is answered after 0.15 seconds, or as soon as it lifts.
- **Proved:** Rolling the view shifts no mud (world.stet).
- That the rope stays calm after a roll is only tested.

### What the page shows

- **Proved:** The village that the page is drawn from is up to date, even after Undo. It has the figure
  of each person on this scroll, and lists every family with all its people (village.stet, world.stet).
- **Proved:** The order of painting puts someone behind a cottage if their feet are farther up the
  paper than its doorstep, and otherwise in front. Whoever's card shows is in front of everything
  (depth.stet).
- That the page paints in that order is only tested. A cottage's tree goes with it, and wet mud shows
  over the whole village.
- Wherever a name shows, the words around it read as usual, and it draws nothing outside its card, line
  or row. Whatever doesn't fit, such as a tall pile of accents, is cut off there, but is still kept.
- If the browser's graphics restart, everything is painted again by itself. The scroll, Undo and Redo
  stay as they were.

### Saves and tabs

- The scroll is saved whenever the mud stands up or someone is moved or renamed, or if you leave while
  it's wet. A reload gives the same village, and only forgets a dip from which nothing has been thrown.
- **Proved:** Any scroll's save opens again, with the same people and last edit, the same mud on each
  knot and every loose drop. Mud that was in the air has landed (scroll.stet).
- **Proved:** A save could have been edited by hand, so it's checked each time that it's opened. It's
  refused for any of these faults, and any other save that can be read is opened (scroll.stet,
  settlement.stet).
  - It has more mud than the river, or a person who is too small or in several pieces.
  - Someone's speck is too large, is in pieces, lies far from them, or touches them or another of
    their specks.
  - Its last edit has more people than the scroll, breaks a rule of families or cottages, or has a
    name that's empty, too long or a relative's.
- If a save can't be read, or is refused, the page says so. A tab that's open keeps its scroll, and a
  new one starts empty. The next save first copies the old text to `scroll.unread` in local storage.
- Tabs share one scroll. When one saves, the others show that. A tab that loses wet mud that way says
  that its flick wasn't kept, until you dismiss the notice. It says nothing if the newer scroll has
  that mud, as it may once you've left the tab.
- A tab won't save over a newer scroll than its own, if it can read it. It shows that scroll, says so
  if that costs it a change, and plays on. The limits on tabs, below, are the exceptions.

## Limits

### Controls

- The keyboard can't aim. It can roll to a stretch of the scroll and ask for a whole flick there, but
  only a pointer can choose the spot, the force or how much to throw, or set someone down.
- Where two people's middles are within a pixel of each other, pointing there may give either's card.
  The list of families finds both.
- A tap on a card goes through to the paper, unless it's on a button or the name's field is open. That
  closes the card, and can dip the rope and so end Redo.
- A finger that has been down for more than 0.15 seconds has already called Nuwa, so she may still dip
  or throw after a second one lands.

### Names

- A typed name that's lost on joining a family goes with no warning, and the line on the river still
  foretells the move under that name. Undo brings it back, but not after a reload.
- Two relatives can have names that look the same, if one has an unseen character that clings to a
  letter, such as U+200C, U+200D or U+FE0F.
- A name that's only U+2800, the blank braille cell, is accepted and shows as nothing.
- The list of families writes some unseen characters as codes, such as `<U+200B>`, which spoils the
  flag of Scotland. There, too, punctuation at the end of a right-to-left name shows on the wrong side.

### Pictures

- The saved picture spans the people, so it can leave out a cottage whose family has moved far from it.
- Where the GPU is imitated in software, the painting can take over two seconds to come back after a
  restart.

### Saves

- A browser that's killed may lose its last minute of saves.
- The page can't open the copy of a save that it refused.

### Tabs

- A tab that's still running the page from before there were moves doesn't show them, and drops them
  if it saves. One from before there were renamings says that it can't open a scroll with a typed
  name. If it then saves, its own older scroll replaces that one, which is copied to `scroll.unread`.
  The other tabs then lose their later work, with no notice and no Undo.
- If a tab's save fails for lack of room, and another tab then saves, the first plays on but never
  saves again until it's reloaded. It only says that its changes couldn't be saved.
- Browsers have no lock on this storage, so if two tabs save within a few milliseconds of each other,
  one save may be lost with no notice.
- In a browser with no save yet, another window may save an empty scroll just as the first flick stands
  up. The first window then shows an empty scroll with no notice. Its people are saved, and come back
  on a reload, unless another flick replaces them first.

## The code

It's all in site/src, apart from the scripts in test/.

| Files | Job |
|-|-|
| paper, vector, splash, scroll, figure, kinship, naming, clan, settlement, village | The rules |
| proofs/ | Lemmas for splash and scroll |
| rope, spray, hand, flourish, viewport, world | The motion, with no page in it |
| studio, activity, saving, sound, graphics | The page's state |
| pointers, pairing, double_press | The gestures |
| frames, scene, depth, crowd, keepsake, art/ | The painting |
| app, stage, toolbar, tally, overview, card, name, name_form, register, help | The views |
| advice, introduction | Words for the views |

It uses Stet's look, icons, dialogs, toasts, tooltips, shortcuts, tree_view, gestures and undo. It
leaves out extra/zoomable, because there a drag pans the picture, and here it has to swing the rope.
The families are in a tree_view and not a data_table, since they're names to pick from, with no
columns to sort.

### The tests

Most tests are beside the file that they test, and moving, renaming, redoing and rolling each have a
file of their own. They share the scrolls in helpers.tests and the steps in playing.tests.

- The page tests read back the totals, the cards and the list of families, and sample pixels of the
  drawing and of the saved picture. The rest of the artwork was checked by eye. For sound they check
  only that the page runs with it on.
- Plain models, which share no code with the rules, check the order in which people look for families
  after a move, what the line on the river foretells, and the names and colors that people take.
- The scripts in test/ compare pictures of the whole window, after the graphics restart and around
  awkward names. How soon the painting comes back was only measured by hand.
