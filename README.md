# Spelling With Sunbeams

A word puzzle, drawn on a canvas. Swivel mirrors so that each sunbeam passes through glass letters
and reaches the solar tower spelling a word. Longer words light more of the town's windows.

There are twenty fields, from two beams up to four, and a new one each day. A field's address can be
sent to a friend, and your progress stays in your browser.

    stet run --watch    # serves the page
    stet test           # runs the tests, some of them in Chromium
    stet prove          # proves the claims
    stet release        # writes the site to site/dist

It's written in Stet, whose pages are experimental. It has been tried only in Chromium.

## How to play

- **Click a mirror** to turn it 45° clockwise. A right click, or Shift, turns it back.
- **Drag a spare pane** to an empty spot, or click the pane and then the spot.
- **Earn three stars** by delivering one word, delivering with every beam, and lighting every window.
- **The bulb** beside each beam gives up to three hints.
- **With a keyboard,** the arrows move around the field, Enter or Space clicks, 1 and 2 pick up the
  spares, and Ctrl+Z undoes.

## The rules that it keeps

These are proved:

- Mirrors obey the law of reflection on both faces. So light that meets one head on comes straight
  back, and light that meets its edge goes past.
- A beam is followed cell by cell until it reaches the tower, leaves the field or repeats itself,
  and following it always ends.
- A beam's text is exactly the panes that it crosses, in order, including the spares and any pane
  that's crossed twice.
- The tower accepts a beam just when it arrives spelling a word that no earlier beam has brought.
  Any other beam earns nothing. Looking a word up in the built-in list is only tested.
- A longer word lights more windows than a shorter one.
- A spare stands only on empty ground, and no move changes a letter, a sun or another mirror.
- A move never lowers a field's stars or loses a word that was found there.
- A town's houses have exactly as many windows as they were asked for.

These are checked each time a field is built, and it's proved that no field gets past the check:

- With mirrors alone, every beam can deliver a different word.
- The spares can then light the whole town, with every beam still delivering a different word.
- The town starts dark.

These are only tested:

- That the builder, which tries until a field passes, finds one. The tests build all twenty fields
  and a few daily ones.
- That fields are built around everyday words, and that after the first four, their solutions have
  mirrors that two beams share.
- Which stars are earned, and that the hints lead to their words.
- Everything on the page: the drawings, the figures, dragging, the keys, undo, saving and two tabs
  at once. No test listens to the sound.

## Where the brief was silent

- A word that two beams deliver counts once.
- A word of 3 to 8 letters lights 3, 6, 10, 15, 21 or 28 windows. A town has as many windows as its
  field's own solution lights. That may not be the best one, and any surplus is shown.
- The spares' letters come with the field.
- The suns stand inside the field and light passes over them, which is what lets a beam loop. A
  looping beam shows the letters of one lap.
- The tower knows about 17,000 words. The list was written for this game, with regular endings added
  by rule, so it lacks some real words and has a few odd ones. Fields are built around the 3,700 in
  `everyday.txt`.
- Fields come from seeds, so a change to the builder or to either word list can change them. A saved
  setting is set aside if its field's letters have changed.

## The code

Everything is in site/src.

| Where | What |
|-|-|
| rules/ | Fields, beams, the tower and its words, with their claims |
| builder/ | Lays out mirrors, plants words and chooses the spares |
| picture/ | Draws the field and the town |
| views/ | The markup and its handlers |
| game.stet, hand.stet, guide.stet | The state: the field, the spare that's held, and the hints |
| places.stet, progress.stet | The list of fields, and what's saved |

The page uses Stet's look, icons, dialog, toasts, tooltips, shortcuts and extra/undo. It leaves out
extra/sortable, which reorders the rows of lists, since a spare is dropped on a square of a canvas.
The arrow keys have their own handler, since they move the focus in two dimensions.
