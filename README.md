# Nuwa Flicks the Rope

In a Chinese creation story, the goddess Nuwa makes people by flicking mud from a rope. On this page
you swing the rope. Each splash stands up as a tiny person, neighbors become families, and a few
gestures fill a long painted scroll with village life.

It's written in Stet, whose pages are experimental, and has only been tried in headless Chromium.

    stet run --watch    # serves it at http://127.0.0.1:8080, with Node 22.15 or later
    stet test --scripts # the page tests and the scripts in test/ need Chromium
    stet prove

## How to play

- **Drag** to lead Nuwa. Dip her rope in the river, swing it hard, and pause to let the mud stand up.
  *Flick for me*, or F, does all that for you.
- **Point at or tap anyone** to see them beside their splash. Its size decides their build, its
  stretch their pose, and its stray specks their belongings.
- **Move someone** with the button on their card, and then click the paper or lift a finger from it.
  A faint copy shows where they'd stand, and the line on the river says what family they'd have.
- **Rename someone** with the other button on their card. You choose their given name, and their
  family still gives the surname.
- **Roll** along the scroll with the wheel, two fingers, the arrow keys or the strip below it.
- The count of people opens a list of the families. You can also undo or redo a flick, a move or a
  renaming, save a picture and turn on sound. The scroll is kept in your browser.

## The rules

### Proved

These hold for every way that the mud could fall. They're about the scroll in one tab, and a save in
another tab replaces that. They also say nothing of a step that crashes or never ends.

- **The mud on the rope and on the page adds up to what was dipped,** to the grain. A throw takes its
  mud from one knot, the hardest whipped of those that can throw. The drops that land are the ones
  that were thrown, each with the same spot and size (scroll.stet, rope.stet, world.stet).
- **Touching drops merge before anyone is made.** A drop that lands joins all the splashes that it
  touches, and no others. Each splash is one connected piece, no two that are lying on the page
  touch, and nobody stands up while any mud is still falling (splash.stet, scroll.stet).
- **Each splash above the minimum size makes exactly one person** when the mud stands up, and no
  smaller one makes anybody. Once the mud has dried, none is in the air and no large splash is left
  lying (scroll.stet, world.stet).
- A new person picks up every speck that lies near their splash, unless an older splash gets it
  first. The other specks stay as they were (scroll.stet).
- **Nobody belongs to two families.** A family has two to seven people. A newcomer joins the nearest
  neighbor who is alone or whose family has room, or the oldest of those if it's a tie, and nobody
  leaves a family when that happens. After any mix of moves and newcomers, nobody is left alone beside
  such a neighbor (kinship.stet, village.stet).
- **A move makes and loses nobody, and shifts nobody else and no mud.** The moved person keeps their
  family if they end up within 80 units of a relative, and otherwise leaves it. Everyone else keeps
  their family, name and color, unless they were alone or are a partner who's left behind. Every
  cottage stays where it is, unless its family falls below three. A move enables Undo and ends Redo
  (settlement.stet, world.stet).
- **A renaming changes that one given name, and nothing else** about anyone, any family or cottage,
  or the mud. It enables Undo and ends Redo. A name is refused if it isn't 1 to 12 characters or it
  matches a relative's, and for no other reason (settlement.stet, world.stet).
- **No two people in one family have the same name.** That's proved for names that are exactly the
  same. Telling that two names only look the same is just tested, as are tidying a name and counting
  its characters (village.stet).
- No newcomer changes the name or color of anyone who has a family. Someone who's alone can lose
  their given name on joining one, even a name that you typed (settlement.stet).
- Places, families, names, colors and cottages depend on just two things: the scroll's people, and
  the village as the latest move or renaming left it, which is called the last edit. It makes no
  difference whether people came one at a time or all at once (village.stet, world.stet).
- The village that the page is drawn from is up to date, even after Undo. It has the figure of each
  person on this scroll, and lists every family with all its people. Relatives share one surname and
  color, and each family of three or more has one cottage, in that color (village.stet, world.stet).
- The color that's picked for a new family is one that nobody wears, or else the one whose nearest
  wearer is farthest away (clan.stet). Finding who wears what, where to measure from, and giving the
  family that color are only tested.
- The order of painting puts someone behind a cottage if their feet are farther up the paper than its
  doorstep, and otherwise in front. Whoever's card shows is in front of everything (depth.stet). That
  the page paints in that order is only tested.
- **Pointing finds whoever's middle is nearest,** of those who are in reach of the pointer, and finds
  nobody only if nobody is (village.stet). Where a middle is, how far a reach goes, and so that
  everyone's middle gives their own card, are only tested.
- Everyone who has a family faces the side where more of it stands, so nobody turns their back on all
  of it. A tie goes to the right, and a relative straight above or below counts as on the right
  (kinship.stet, village.stet).
- Any scroll's save opens again, with the same people and last edit, the same mud on each knot and
  every loose drop. Mud that was in the air has landed (scroll.stet).
- Swinging, waiting and rolling never remove anyone, lose a move or a renaming, or leave the page
  with less mud. Rolling the view shifts no mud and leaves Redo as it was (world.stet). That the rope
  stays calm afterward, and that two fingers do nothing but roll, are only tested. *New scroll* only goes ahead after a yes in a dialog (app.stet).
- **Undo and then Redo at once loses nobody, and not a grain of mud** from the page or from any knot.
  If no mud was wet, it gives the same places, families, names, colors and cottages. Waiting never
  ends Redo, but dipping, throwing or opening another scroll does (world.stet). What Undo itself
  brings back is only tested, and so is what Redo brings back after a wait or several Undos.

### Checked each time that a save is opened

A save could have been edited by hand. It's refused if it has more mud than the river, or a person
who is too small or in several pieces. So is one in which someone's speck is too large, is in pieces,
lies far from them, or touches them or another of their specks. So is one whose last edit has more
people than the scroll, or breaks a rule of families or cottages, or has a name that's empty, too
long or a relative's. It's proved that these are refused, and that any other save that can be read
is opened.

### Only tested

- The measures that the proofs take as given: that "touching" means that two drops' circles meet,
  that the minimum is 20 grains, that a speck is near within 36 units and a neighbor within 80, how
  hard a knot is whipped, and what's hard enough to throw.
- How the rope moves, where a throw is aimed, and that the mud dries after a pause.
- Which build, pose and belongings a splash gives, which surname and color a clan gives, and where
  people and cottages stand.
- Which name and surname someone takes, how a tie between colors goes, and that a whole reload gives
  the same village.
- The order in which people look for families after a move, that the line on the river foretells the
  result, and what calls a move off. The first two are compared with a plain model.
- Which reason is given for refusing a name, and what closes the field. That a typed name goes with
  someone into a new family is compared with the plain model too.
- How evenly *Flick for me* spreads its mud. That's by chance, but in 300 full scrolls the most that
  a third got was 40%.
- When the page saves, that the browser keeps the save and shares it between tabs, that no tab saves
  over a newer scroll that it can read, that a tab plays on after another's save, that a lost flick is
  reported, and that a refused save is reported and copied.
- That the painting comes back after the browser's graphics restart, and that a name doesn't spoil
  what's around it. The scripts in test/ compare pictures of the whole window for those. How soon the
  painting comes back was only measured by hand.
- The controls, and what the page shows, since the proofs stop at the values that it's drawn from.
  The tests read back the totals, the cards and the list of families, and sample pixels of the
  drawing and of the saved picture. The rest of the artwork was checked by eye. For sound they check
  only that the page runs with it on.

## Fingers and pointing

- **Two fingers that land within 0.15 seconds of each other only roll,** as the wheel does, until both
  have lifted. That holds even if one of them misses the paper, and the last to lift goes on rolling.
  If the second comes later, Nuwa is let go, and neither leads her until both have lifted.
- So one finger is answered after 0.15 seconds, or as soon as it lifts.
- Pointing at or tapping the middle of anyone's figure gives their card, even if they're covered.
  Where figures overlap, the nearest middle wins.

## Moving someone

- *Move* is disabled while mud is wet or Nuwa is flicking by herself. Escape or *Cancel* calls a move
  off, and so do *Flick for me*, thrown mud, Undo, Redo, a new scroll and a change in another tab. A
  command that's disabled does nothing, so it leaves the move on.
- Meanwhile no card shows, and dragging doesn't call Nuwa. A drag sets them down where it ends, unless
  that's off the paper. Nobody is set down by either of two fingers. Picking someone from the list of
  families just rolls to them. After Escape or *Cancel* the card comes back, unless you've rolled.
- The second half of a double click or a double tap on *Move* does nothing, even if *Cancel* has
  appeared there. A tap counts as that if it's within half a second and 32 pixels of the first.
- They stand where a newcomer would whose splash was centered there, and their own old place counts
  as free. They step aside even if you point high in the sky or deep in the river, where no splash
  can lie. Their figure, splash, age and stain stay as they were.
- Then, in this order:
  1. They stay in their family if they're within 80 units of a relative, and otherwise leave it.
     Those who remain stay one family, however far apart.
  2. A family that's left with one person ends. Anyone without a family has no surname, and wears
     hemp.
  3. Everyone who's alone looks for a family as a newcomer would, the moved person first and then
     from the oldest. Each search settles its names, color and cottage before the next begins.
- People carry the given name that they have now, and a new family takes the next surname as if none
  had ended. A family that falls below three loses its cottage, and no other cottage moves.
- A move is saved at once, is one step of Undo, and ends Redo, even if it leaves them where they
  were. There's no limit on moves, since a save has the village as the last one left it, and not a
  list of them.

## Renaming someone

- *Rename* is disabled whenever *Move* is. It opens a field with their given name selected, which has
  the keys while you type. Enter or *Save* keeps the name. Escape, *Cancel* or anything that closes
  the card leaves it as it was. So do *Flick for me* and thrown mud, as they call off a move.
- Spaces of any kind are dropped from the ends, and each run of them inside becomes one plain space.
  Otherwise the name is kept just as typed. It has to be 1 to 12 characters as a reader counts them,
  so a letter with its accents is one, and so is a flag or a joined emoji. One that can't be seen,
  such as a zero-width space, isn't counted.
- **A name that a relative has is refused,** since no two people in one family have the same name.
  Capitals and accents make a different name, so Bao and bao can be relatives. It makes no difference
  how an accent was typed, or whether there's a zero-width space. A few other characters that can't be
  seen do make one, as the limits below say.
- If a name is refused, the field stays open and says why. Saving the name that they already have just
  closes it.
- A typed name goes with them as any given name does. So **if they join a family that already has it,
  they lose it.** If it's one of the 41 names, they take the next that the family doesn't have, so a
  second Dan becomes En. Otherwise they take the first that it doesn't have. Newcomers are named in
  turn, whoever has been renamed.
- Wherever a name shows, the words around it read as usual, and it draws nothing outside its card, line
  or row. Whatever doesn't fit, such as a tall pile of accents, is cut off there, but is still kept.
- A renaming changes that one given name and nothing else. It's saved at once, is one step of Undo,
  and ends Redo.

## Where the brief was silent

- A drop counts as on the page once it leaves the rope, since its spot is fixed then. Mud that's
  thrown at the mountains, at the river or out of view bounces back onto the plain.
- Over a full scroll, *Flick for me* puts no more than 45% of its splashes in the top, middle or
  bottom third of the plain.
- A person picks up the specks that lie near their splash. Other specks stay where they are, and can
  merge with later mud. Mud that lands on a person doesn't merge with them, and whoever it makes
  steps aside if there's room.
- A newcomer joins the nearest neighbor whose family has room. Two families never merge. There are
  nine colors and eighty surnames, so on a busy scroll several families have the same one.
- A new family takes the color whose nearest wearer stands farthest from the newcomer who forms it.
  A color that nobody wears comes first, and a tie goes to the earliest of the nine. Families can
  still grow until they meet their own color.
- People are given 41 names in turn. Someone who joins a family that already has their name takes the
  next that it doesn't have, going round from the last to the first. If several join at once, the
  oldest chooses first.
- Someone whose feet are farther up the paper than a cottage's doorstep is behind it and its tree,
  and anyone else is in front. They can be pointed at even if they're covered, and come to the very
  front while their card shows. Wet mud shows over the whole village.
- The river has 96,000 grains for each scroll. That's forty full dips, or about 1,100 people.
- Undo goes back up to twenty flicks, moves and renamings, until a reload, a new scroll or a change in
  another tab. A flick is all the mud that was wet at once. Each takes its own press.
- Each press of Redo reverses one Undo, the latest first, and brings back the scroll as it was then.
  Mud that was wet lands and stands up. There's nothing to redo once more mud is dipped or thrown, or
  after a move, a renaming, a reload, a new scroll or a change in another tab.
- After Undo or Redo, a rope that's left hanging in the river takes no mud until it's used again.
- The scroll is saved whenever the mud stands up or someone is moved or renamed, or if you leave while
  it's wet. A reload only forgets a dip from which nothing has been thrown.
- Tabs share one scroll. When one saves, the others show that. A tab that loses wet mud that way says
  that its flick wasn't kept, until you dismiss the notice. It says nothing if the newer scroll has
  that mud, as it may once you've left the tab. A tab won't save over a newer scroll than its own.
  It shows that scroll, says so if that costs it a change, and plays on. The limits below have four
  exceptions.
- If the browser's graphics restart, everything is painted again by itself. The scroll, Undo and Redo
  stay as they were.
- If a save can't be read, or is refused, the page says so. A tab that's open keeps its scroll, and a
  new one starts empty. The next save first copies the old text to `scroll.unread` in local storage.

## Limits

- The keyboard can't aim. It can roll to a stretch of the scroll and ask for a whole flick there, but
  only a pointer can choose the spot, the force or how much to throw, or set someone down.
- Where two people's middles are within a pixel of each other, pointing there may give either's card.
  The list of families finds both.
- A tap on a card goes through to the paper, unless it's on a button or the name's field is open. That
  closes the card, and can dip the rope and so end Redo.
- A finger that has been down for more than 0.15 seconds has already called Nuwa, so she may still dip
  or throw after a second one lands.
- A typed name that's lost on joining a family goes with no warning, and the line on the river still
  foretells the move under that name. Undo brings it back, but not after a reload.
- Two relatives can have names that look the same, if one has an unseen character that clings to a
  letter, such as U+200C, U+200D or U+FE0F.
- A name that's only U+2800, the blank braille cell, is accepted and shows as nothing.
- The list of families writes some unseen characters as codes, such as `<U+200B>`, which spoils the
  flag of Scotland. There, too, punctuation at the end of a right-to-left name shows on the wrong side.
- The saved picture spans the people, so it can leave out a cottage whose family has moved far from it.
- Where the GPU is imitated in software, the painting can take over two seconds to come back after a
  restart.
- A tab that's still running the page from before there were moves doesn't show them, and drops them
  if it saves. One from before there were renamings says that it can't open a scroll with a typed
  name. If it then saves, its own older scroll replaces that one, which is copied to `scroll.unread`.
  The other tabs then lose their later work, with no notice and no Undo.
- If a tab's save fails for lack of room, and another tab then saves, the first plays on but never
  saves again until it's reloaded. It only says that its changes couldn't be saved.
- A browser that's killed may lose its last minute of saves.
- The page can't open the copy of a save that it refused.
- Browsers have no lock on this storage, so if two tabs save within a few milliseconds of each other,
  one save may be lost with no notice.
- In a browser with no save yet, another window may save an empty scroll just as the first flick stands
  up. The first window then shows an empty scroll with no notice. Its people are saved, and come back
  on a reload, unless another flick replaces them first.

## The code

It's all in site/src, apart from the scripts in test/.

| Files | Job |
|-|-|
| paper, splash, scroll, figure, kinship, naming, clan, settlement, village | The rules |
| proofs/ | Lemmas for splash and scroll |
| rope, spray, hand, flourish, viewport, world | The motion, with no page in it |
| studio, sound, graphics | The page's state |
| scene, depth, crowd, keepsake, art/ | The painting |
| app, stage, toolbar, tally, overview, card, name, name_form, register, help | The views |
| advice, introduction | Words for the views |

It uses Stet's look, icons, dialogs, toasts, tooltips, shortcuts, tree_view, gestures and undo. It
leaves out extra/zoomable, because there a drag pans the picture, and here it has to swing the rope.
The families are in a tree_view and not a data_table, since they're names to pick from, with no
columns to sort.
