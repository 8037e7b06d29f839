# Reviews

## 2027-01-08, of ab7ff69

**No bug was found.**

### What was tried

- The word books and their tags, against a separate search, on the twenty fields and 380 daily ones.
  They all match. Every daily field from 2027-01-01 to 2039-02-13 builds. In Chromium, the twenty
  fields and twelve daily ones each open within two seconds.
- 600 drawn clicks, right clicks and drags in Chromium on fields 1, 5, 9 and 20, most of them with a
  beam locked. The letters, loops and windows matched a separate model, and no locked beam changed.
- Following the way to every word of fields 6, 11 and 12, the last two of which have twin spares.
- Keys while a dialog is open, Escape with a lock or a tooltip, Undo after Start over, odd addresses,
  full storage and damaged saves.
- Two real tabs, with one frozen or brought back by the Back button. It caught up both times.
- Touch screens of nine sizes, with long beams, wins, hints and clues.

### Gaps for the owner to decide

1. **A player's own idea can be marked "with help", for good.** On field 1, press beam 1's bulb twice,
   for "Try WIT". Put the L on D1 before turning any mirror. With no further press, the hint becomes
   "Try WILT", and WILT is helped. Nothing takes the mark away.
2. **Some sideways phones don't get everything on screen.** At 998 by 448, just over the limit of 960,
   field 20 has the desktop's layout: rows 8 and 9, beams 3 and 4 and the spares are off the screen.
   At 568 by 320 and 800 by 280, which are within the limit, four open hints on field 17 or 20 push
   part of the beams off it. Everything fits at 640 by 360 and 667 by 331.
3. **Refusals can cover the padlock that would end them.** At 390 by 800, win field 20, lock beam 2 and
   tap A1 three times. Three toasts cover beams 1 to 3, and "Unlock beam 2", for three seconds.
4. **The tower still refuses some real words.** On the daily field of 2027-02-04, click C3, E9, G9,
   G9, G9, G7, G7, G7, G5, I5, I5, I3, I3, G3 and G3. Beam 3 brings SWASH, which is "Not a word the
   tower knows". SPLITTER (2027-03-01) and RASTER (2027-03-07) can be spelled too, and aren't in the
   lists. I saw no common word missing from the twenty fields.
5. **A damaged save is dropped without a word.** Take the last character off the saved progress and
   reload. Every field starts afresh, with no notice, and the page offers no way back to the copy
   that it sets aside. It took editing the storage by hand to get there.
6. **A tab that hasn't heard of another's move turns a mirror from the tilt that it still shows.** On
   field 1, have another tab turn A5 twice, unheard (`is_heard: false` in a test), and click A5. It
   goes 45° back from the saved tilt, though README.md says that a move is made on the newest saved
   position. Real tabs always heard in time, so this isn't counted as a bug.

## 2027-01-08, of 7564054

**No bug was found.** This review looked where the one above didn't, and its six gaps still stand.

### What was tried

All play was in Chromium, with no real phone or screen reader.

- Saves made by the builds of 0b0513b and 3805189, opened in today's page, and an old tab playing on
  beside a new one that has locks and a clue. Nothing was lost, and the right lock opened.
- Blocked storage, which plays on and says so. A save of 3,650 fields, where a move takes about a
  tenth of a second. The moved start of 2033-04-30, through a move, Start over and reloads.
- 2,131 drawn clicks, keys, drags, reloads and presses of Back in two tabs. No star, word or help mark
  was lost, no word was shown without being marked as helped, and none was marked without being shown.
- Undo, Escape, a number key, a right click and turning the phone, each in the middle of a drag, and a
  drag while zoomed in. Double clicks on mirrors, clues and fields' links, and Enter held on a clue.
- The way to every word of fields 17 to 20, from ten positions each, six of them with long beams, at
  667 by 375 and 800 by 360. The field, the clue, the count and the beams always fit.
- Five languages and time zones, French and Russian keys, forced colors, large type, muting from
  another tab, and the focus and the scroll after changing fields.
- Adding three words and refusing one as README.md says, in a copy. Its tests still pass.
- Reading the words in the books of the twenty fields and 1,100 daily ones.

### Gaps for the owner to decide

1. **One slip of the thumb beside the padlock marks a word "with help", for good.** On field 1, click
   A5 and A3, for RAG. At 390 by 800, beam 2's bulb is 8 pixels from "Lock beam 2". Tap the bulb
   once: it says "A spare turns RAG into RANG.", and RANG is helped. On a beam without its word, that
   first press is free, and the button looks the same.
2. **A medal can need a rare, odd or coarse word.** Field 3's needs SKALD, one of its six words. The
   daily fields need ASS on 2027-04-29, SHAG on 2027-09-22 and LUNARS on 2028-07-27, and the clues
   spell them out. Putting a word in `refused.txt` takes it out.
3. **The page has no way back to an earlier daily field.** Play the field of 2027-01-07, and then make
   a move on field 1. On 2027-01-08, the list of fields has only that day's. The earlier one's progress
   is still saved, but it takes its address or the browser's history to reach it.
4. **Start over doesn't ask, and a reload makes it final.** Win field 1, press Start over, and reload.
   Undo is off, and the winning position has to be found again. The stars and words stay.
5. **A still picture is redrawn all the time.** With reduced motion and no GPU, field 20 left alone
   kept the page busy for 4.6 seconds in 5, as much as with motion on. That may cost a phone's battery.
