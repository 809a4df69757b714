# Reviews

## 2027-01-08, of 4a73d15

I read the rules, the state and the views, and played the built page in headless Chromium. "The two
couples" is the save in TICKET.md: Feng An, Feng Bao, Jiang Chun and Jiang Dan.

### Bugs, worst first

**1. The page panics and freezes if another window saves just before the mud stands up.**
- Input: open the two couples in two windows. Press F in the first. In the second, rename Feng An,
  and press Enter just before the first one's mud stands up. With the first window's CPU slowed six
  times, as on a slow device, 9 of 40 tries that aimed for that moment failed. At full speed, none of
  60 did.
- This shows it at once, through `stet eval site/src/app.stet`:

      tab = open_tab("/"); tab.set_frame_rate(10); tab.press("f"); wait(2s); tab.store(:local, "scroll", `{"loads":[0,0,0,0,0,0,0,0,0,0,0,0],"people":[],"loose":[]}`, is_heard: false); wait(4s); tab.screen()

- Right: the first window shows the newer scroll, says that its change wasn't kept, and plays on.
  README.md says "A tab won't save over a newer scroll than its own, and says so".
- Seen: "Something went wrong." (range out of bounds, at studio.stet:191). After that, *Flick for me*
  throws nothing until a reload. The saved scroll is unharmed.

**2. The list of families shows some names as codes.**
- Input: rename someone to the flag of Scotland, 🏴󠁧󠁢󠁳󠁣󠁴󠁿, and open the list.
- Right: the flag, as on their card. The ticket says that a name "shows just as typed", wherever the
  old one did, and README.md gives a flag as an example of a character.
- Seen: `🏴<U+E0067><U+E0062><U+E0073><U+E0063><U+E0074><U+E007F>`, cut off at the edge. Likewise "Bo"
  with a zero-width space after it, as it might be pasted, is listed as `Bo<U+200B>`.

**3. Some invisible characters let two relatives have the same name.**
- Input: open the two couples, and rename Feng Bao to "An" followed by U+200C, U+200D or U+FE0F.
- Right: "This family already has Feng An.", as it says with U+200B. README.md says that it makes no
  difference "whether there's a character that can't be seen".
- Seen: it's accepted, and both cards are headed Feng An.

**4. A right-to-left name that ends in punctuation doesn't show as typed.**
- Input: rename Feng An to the Hebrew `שרה` and then "!".
- Right: the "!" is on the left of the letters, where the name ends, as it is in the field.
- Seen: on the card and in the list it's on their right, where the name begins.

**5. README.md gives the wrong rule for a typed name that's one of the 41.**
- Input: open the two couples, rename Feng Bao to "Dan", and move them to (1000, 400).
- Right, by "Renaming someone": Jiang An, "the first of the 41 names that the family doesn't have".
- Seen: Jiang En, the next after Dan. That's what the ticket on moves asked for, so it may be the
  sentence that should change.

### For the owner to decide

README.md names the first three, and each can cost a player something.

- **A typed name can be lost with no warning.** Rename Feng Bao and Jiang Chun both "Tom", and move
  the first to the Jiangs. The line says "Feng Tom would join the Jiang family.", and they become
  Jiang An. Undo brings the name back, but not after a reload.
- **A tab from before renaming can wipe out later work.** With one open, I renamed someone and flicked
  in a new tab, and then moved someone in the old one. The new tab went from 31 people to 4, with no
  notice and no Undo. The page can't open the copy in `scroll.unread`.
- **Two saves at nearly the same instant can lose one with no notice.** When F was pressed in two
  windows at once, that happened in 3 of 40 tries.
- **A tab can be left unable to save for good.** Let a save fail for lack of room, free the room, and
  save in another tab. The first tab plays on but never saves, and only says "Your changes couldn't be
  saved on this device." Mine reached 84 people, while the save had 4.

### Tried, with nothing found

- The proved rules, through about 280 random flicks, swings, moves, renamings, Undos, Redos and
  reloads, with a second window following. I checked the mud, the families, names and cottages in the
  save, and the line on the river.
- Some thirty other odd names, a simulated input method, double clicks, the list by keyboard, and
  renaming by touch in four small windows.
- A save that's cut short, full storage with one tab, and changing tabs while mud is wet.
- The largest scrolls, of 4,571 people and of one 96,000-grain splash. They reload in 4 and 1 seconds.

I didn't try a real phone, another browser, the sound or the saved picture.
