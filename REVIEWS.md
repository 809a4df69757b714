# Reviews

## 2027-01-08, of 4a73d15

I read the rules, the state and the views, and played the built page in headless Chromium. "The two
couples" is the save in TICKET.md: Feng An, Feng Bao, Jiang Chun and Jiang Dan.

### Bugs, worst first

**1. The page panics and freezes if another window saves just before the mud stands up.**
- Input: open the two couples in two windows. Press F in the first. In the second, rename Feng An,
  and press Enter just before the first one's mud stands up. With the first window's CPU slowed six
  times, as on a slow device, 9 of 40 tries that aimed for that moment failed. At full speed, none of
  60 did.
- This shows it at once, through `stet eval site/src/app.stet`:

      tab = open_tab("/"); tab.set_frame_rate(10); tab.press("f"); wait(2s); tab.store(:local, "scroll", `{"loads":[0,0,0,0,0,0,0,0,0,0,0,0],"people":[],"loose":[]}`, is_heard: false); wait(4s); tab.screen()

- Right: the first window shows the newer scroll, says that its change wasn't kept, and plays on.
  README.md says "A tab won't save over a newer scroll than its own, and says so".
- Seen: "Something went wrong." (range out of bounds, at studio.stet:191). After that, *Flick for me*
  throws nothing until a reload. The saved scroll is unharmed.

**2. The list of families shows some names as codes.**
- Input: rename someone to the flag of Scotland, 🏴󠁧󠁢󠁳󠁣󠁴󠁿, and open the list.
- Right: the flag, as on their card. The ticket says that a name "shows just as typed", wherever the
  old one did, and README.md gives a flag as an example of a character.
- Seen: `🏴<U+E0067><U+E0062><U+E0073><U+E0063><U+E0074><U+E007F>`, cut off at the edge. Likewise "Bo"
  with a zero-width space after it, as it might be pasted, is listed as `Bo<U+200B>`.

**3. Some invisible characters let two relatives have the same name.**
- Input: open the two couples, and rename Feng Bao to "An" followed by U+200C, U+200D or U+FE0F.
- Right: "This family already has Feng An.", as it says with U+200B. README.md says that it makes no
  difference "whether there's a character that can't be seen".
- Seen: it's accepted, and both cards are headed Feng An.

**4. A right-to-left name that ends in punctuation doesn't show as typed.**
- Input: rename Feng An to the Hebrew `שרה` and then "!".
- Right: the "!" is on the left of the letters, where the name ends, as it is in the field.
- Seen: on the card and in the list it's on their right, where the name begins.

**5. README.md gives the wrong rule for a typed name that's one of the 41.**
- Input: open the two couples, rename Feng Bao to "Dan", and move them to (1000, 400).
- Right, by "Renaming someone": Jiang An, "the first of the 41 names that the family doesn't have".
- Seen: Jiang En, the next after Dan. That's what the ticket on moves asked for, so it may be the
  sentence that should change.

### For the owner to decide

README.md names the first three, and each can cost a player something.

- **A typed name can be lost with no warning.** Rename Feng Bao and Jiang Chun both "Tom", and move
  the first to the Jiangs. The line says "Feng Tom would join the Jiang family.", and they become
  Jiang An. Undo brings the name back, but not after a reload.
- **A tab from before renaming can wipe out later work.** With one open, I renamed someone and flicked
  in a new tab, and then moved someone in the old one. The new tab went from 31 people to 4, with no
  notice and no Undo. The page can't open the copy in `scroll.unread`.
- **Two saves at nearly the same instant can lose one with no notice.** When F was pressed in two
  windows at once, that happened in 3 of 40 tries.
- **A tab can be left unable to save for good.** Let a save fail for lack of room, free the room, and
  save in another tab. The first tab plays on but never saves, and only says "Your changes couldn't be
  saved on this device." Mine reached 84 people, while the save had 4.

### Tried, with nothing found

- The proved rules, through about 280 random flicks, swings, moves, renamings, Undos, Redos and
  reloads, with a second window following. I checked the mud, the families, names and cottages in the
  save, and the line on the river.
- Some thirty other odd names, a simulated input method, double clicks, the list by keyboard, and
  renaming by touch in four small windows.
- A save that's cut short, full storage with one tab, and changing tabs while mud is wet.
- The largest scrolls, of 4,571 people and of one 96,000-grain splash. They reload in 4 and 1 seconds.

I didn't try a real phone, another browser, the sound or the saved picture.

## 2027-01-08, of a13118b

The code is as it was at the review above, so I looked elsewhere: at touch, pointing, the saved picture
and the browser around the page. I played the built page in headless Chromium. "A phone" is its
emulated touch screen, at 390 by 800. Places are in the paper's units.

### Bugs, worst first

**1. Rolling with two fingers can dip the rope, which ends Redo.**
- Input: on a phone, open the two couples, rename Feng An "Tom", and tap Undo. Put two fingers on the
  lower part of the plain, at y = 560, and slide them 150 pixels to the left.
- Right: the scroll rolls, no mud is dipped, and Redo brings back Feng Tom. README.md gives two fingers
  as a way to roll, and rolling isn't among the things that end Redo. That's what happens at y = 500.
- Seen: Nuwa dives to the river, the totals go from 0 + 400 to 2,400 + 400, and Redo is disabled. What
  was undone can't be got back. It's the same at y = 530 and 620, and if both fingers land at once.

**2. Some people can't be pointed at or tapped anywhere.**
- Input: make a child from one drop of 24 grains at (300, 400), and then a giant from two drops of 200
  at (271, 432) and (291, 432). Point at the child, Feng An, who shows under the giant's arms.
- Right: some spot gives Feng An's card. README.md says "Point at or tap anyone", and the ticket of
  0fce302 says "A person who's covered can still be pointed at".
- Seen: I pointed at every pixel around the two. 4,964 gave Feng Bao's card, and none gave Feng An's.
  Only the list of families finds them.
- It comes up in ordinary play. Asking `person_at` at each whole unit around everyone, it never gave 5
  of the 1,114 people in `world_after(40)`. After forty flicks in one view it missed 41 and 53 people,
  on two scrolls, and after ten at a phone's width, 9 and 3.

**3. A double tap on *Move* sets the person down where the button was.**
- Input: on a phone, open the two couples, tap Feng An, and tap *Move* twice, 0.1 seconds apart.
- Right: the move begins, and nobody is set down, as with a mouse. README.md says that nobody is set
  down "by the second half of a double click on *Move*", and moving has to work on a phone.
- Seen, in 3 of 3 tries: An is moved to (342, 525), the Feng family ends, and that's saved. Undo is
  offered.

**4. The painting goes blank if the browser's graphics restart, and the river stays gone.**
- Input: start Chromium with `--enable-gpu --enable-gpu-rasterization --ignore-gpu-blocklist
  --use-angle=swiftshader --enable-unsafe-swiftshader`, open the two couples, and send DevTools'
  `Browser.crashGpuProcess`. That stands in for a reset of the graphics driver.
- Right: the scroll is painted again, since the browser gives the canvases back within a second.
- Seen: Nuwa hangs over bare silk, with no people, mountains or river, and no dots on the strip. There's
  no notice. People come back after rolling far away and back, but the landscape doesn't. The totals
  and the count of people stay right.

**5. The saved picture can leave out a cottage.**
- Input: make (200, 500), (250, 500), (300, 500) and (2200, 500). Seven times, move the leftmost Feng
  to 70 units past the rightmost. They end at x = 650, 720 and 790, and their cottage stays at
  (200, 440). Press *Save picture*.
- Right: the picture has the cottage, as the page does. It's meant to leave out only an "empty stretch
  at either end" (keepsake.stet).
- Seen: it begins at x = 430, and has no cottage.

### For the owner to decide

The first two also end Redo by accident.

- **A tap on a card goes through to the paper.** On a phone, rename Feng An and tap Undo. Tap Feng An,
  and then the portrait on their card. The card closes, and 2,400 grains are dipped.
- **The last finger of a roll swings the rope.** On a phone, flick and tap Undo, which leaves the rope
  muddy. Roll briskly with two fingers, and lift one 66 pixels before the other. That threw 400 grains
  and made six people.
- **Rolling with two fingers stops *Flick for me*.** Mine ended with 1,436 grains still on the rope.

### Tried, with nothing found

- 960 of Nuwa's own flicks, filling 24 scrolls at six widths. Each emptied the rope and stood up once.
- F, Undo's keys and an arrow behind each dialog and on the strip, and Escape in a dialog during a move.
- Leaving with wet mud, renaming in another window, and coming back by the browser's Back button.
- Storage that's blocked altogether. The page plays on, and says that it can't save.
- The saved picture of 928 people, a double click on *Wash it away*, and the card in five windows from
  350 by 225 to 3840 by 900.
- Flicks, Undo and Redo with the sound on, which raised no error. I couldn't listen to it.

I didn't try a real phone, another browser or a screen reader.
