# Spelling With Sunbeams

A word puzzle, drawn on a canvas. Swivel mirrors so that each sunbeam passes through glass letters
and reaches the solar tower spelling a word. Longer words light more of the town's windows.

There are twenty fields, from two beams up to four, and a new one each day. A field's address can be
sent to a friend, and your progress stays in your browser.

    stet run --watch    # serves the page
    stet test           # runs the tests, some of them in Chromium
    stet prove          # proves the claims
    stet release        # writes the site to site/dist

It's written in Stet, whose pages are experimental. It has been tried only in Chromium.

## How to play

- **Click a mirror** to turn it 45° clockwise. A right click, or Shift, turns it back.
- **Drag a spare pane** to an empty spot, or click the pane and then the spot.
- **Earn three stars** by delivering one word, delivering with every beam, and lighting every window.
- **The bulb** beside each beam gives up to three hints.
- **The padlock** beside a beam that has its word keeps you from spoiling it.
- **Squares have names** such as D3, from the letters and numbers along the field's rim.
- **With a keyboard,** the arrows move around the field, Enter or Space clicks, 1 and 2 pick up the
  spares, Escape puts one back, and Ctrl+Z undoes. Tab reaches the padlocks, the word book and its
  clues.

## Locking a beam

- **A beam can be locked** while it arrives spelling a word that the tower knows, even one that
  another beam has already delivered. Several can be locked at once.
- **While it's locked,** no mirror that it meets will turn, even one that it passes edge on. No spare
  that it crosses can be picked up, and none can be put in its path. Those mirrors and spares show
  padlocks, and a screen reader calls them locked.
- **A refusal** names the lowest locked beam concerned, and isn't a move. A spare that's refused a
  spot is left as after any other refused spot.
- **Only the newest refusal shows,** whether it's for a lock or for a spare's spot. It stays for
  three seconds, and a screen reader hears it. While the whole field is on screen, it covers no
  square and no padlock button.
- **A clue or a hint** that calls for a move that a lock would refuse ends with "Unlock beam 2
  first." It names just the locks in the way, as they stand. The way is chosen as if there were no
  locks, and asking opens none.
- **Only Undo, Redo, Start over or another tab** can change a locked beam's path or letters. They
  ignore locks, and a lock whose beam they change opens, and stays open.
- **Locking and unlocking** change no position, word, star or Undo step. Locks aren't saved, so
  leaving the field or reloading drops them.

## The word hunt

- **A field's words** are all that the tower accepts today and that some beam can bring it, with any
  tilts and the spares anywhere. One is found when the tower accepts it, or is accepting it as the
  field opens.
- **"Words found: 4 of 10"** opens the word book, which lists them shortest first and then
  alphabetically, with blanks for those that aren't found. A word is tagged "needs a spare" or
  "crosses a pane twice" if every way to it does. Saved words that aren't the field's are listed
  apart, uncounted.
- **Each unfound word has three clues:** its first letter, the word, and the way. The way starts from
  the position as it stands and changes as few pieces as it can, and a tie goes to the lowest beam.
  Either one word's clue or the bulbs' hints are open, never both. Asking isn't a move.
- **A word is helped,** for good, if a press of a clue or a bulb spells it out before it's found.
  That costs no star. No move marks a word, and nor does a bulb's first press: where that would spell
  out an unfound word, it says "Press again to have a word spelled out."
- **Finding every word** earns the field's medal, which stays if the tower learns more words.
  Start over keeps everything but the position.

## Mending the words

The tower knows about 29,000 words, in site/src/rules/words. The lists were written for this game,
with regular endings added by rule, so they still lack some real words and have a few odd ones.

- **To add a word,** put it at the end of `added.txt`.
- **To take one out,** put it in `refused.txt`, and leave it in its own list. A word in
  `everyday.txt` can't be taken out, since fields are built around those 3,700.
- **Never edit `everyday.txt` or `other.txt`.** Every field is built from them.

Mending the words leaves every field's squares, starting tilts, spares, town and hints alone, and
costs no saved position, star, word or medal. There's one limit: a town starts dark, so if an added
word would light it before the first move, that field starts with some mirrors turned differently.
Its saves still open in their own positions. Of the daily fields from 2027 to 2041, that happens to
four, and first on 2033-04-30. It happens to none of the twenty.

## Where progress is kept

It's in the browser's local storage, which has two limits:

- A browser that's killed can lose the last minute of moves.
- If two tabs save within milliseconds of each other, one move can be lost.

Help marks and medals have the same limits. They're under a key of their own, so that a tab that's
still running the page from before the hunt can't drop them.

## The rules that it keeps

### Proved

These proofs cover the game's rules. How the page uses them is only tested: what it passes to them,
when it asks them, and what it then draws or says. So is writing a save to the browser and reading it
back. The proofs take the word list's answers on trust, and don't rule out a crash.

**Beams and stars**

- Mirrors obey the law of reflection on both faces. So light that meets one head on comes straight
  back, and light that meets its edge goes past.
- A beam is followed square by square until it reaches the tower, leaves the field or has made
  exactly one lap of a loop, and following it always ends.
- A beam's text is exactly the panes that it crosses, in order, including the spares and any pane
  that's crossed twice.
- The tower accepts a beam just when it arrives spelling a word that no lower-numbered beam has
  brought. Any other beam earns nothing.
- Each different word lights its windows once, and a longer word lights more than a shorter one.
- "One word" is earned just when some beam delivers a word, "Every beam" just when they all deliver
  different words, and "Every window" just when the whole town is lit. A win takes all three.
- A town's houses have exactly the town's number of windows between them.

**Moves and locks**

- With nothing locked, any mirror can be swiveled, and a spare can stand on any empty spot and
  nowhere else. No move changes a letter, a sun, another mirror or another spare.
- Picking up a spare returns it to the tray, and putting it back on the same spot leaves the field
  exactly as it was.
- A beam can be locked just when it arrives spelling a word. Locking or unlocking one leaves the
  other locks alone.
- The locks refuse just the moves that would turn a mirror on a locked beam's path, take a spare from
  that path or put one in it. They name the lowest such beam. The pieces that count as locked are
  just the mirrors and spares on those paths.
- No move that the locks let through changes a locked beam's path or letters.
- When the locks are checked against a new position, as after Undo, just those whose beams have
  changed open.

**Hints and the word book**

- From any position, turning just the mirrors that a hint marks brings that beam to the tower with
  the word that it was built around, provided that no spare is in its way.
- A bulb's first press shows no hint that names an unfound word. No other hint is kept back, and the
  next press shows the one that was. Which words a hint's text names is only tested.
- Every word that any beam delivers, in any position of a field, is in its book. The book has each
  word once, shortest first and then alphabetically.
- From any position, following the way to a word in the book delivers that word, so none is
  impossible. No other way changes fewer pieces, and a tie goes to the lowest beam.
- With any beams locked, opening the locks that are listed for a way lets all of its moves through,
  and leaving any one of them shut doesn't. Putting that list into the clue's text is only tested.

**Progress**

- A move keeps the field's stars and found words, and leaves other fields' progress alone. It adds
  just the stars and words that the position earns, and lists no word twice.
- A field never loses a star, a help mark or a medal. It loses found words only if a later version
  of the game changes its letters.
- Progress leads back to exactly the position that was played, even if mending the words has moved
  the field's start. A field's address names that field and no other.
- Opening a field adds just the words that are arriving there, and changes no position or star.
- A word that's spelled out is marked as helped just when it isn't found yet, and the medal is given
  just when every word is found.

**Mending the words**

- A field's start moves only if a beam would arrive there spelling a word from one of the lists.
- Laying a field out never asks whether the tower accepts a word today. That mending the words can't
  change the layout in some other way is only tested.

The compiler also checks that the browser's storage is written only to save a position, the words
that arrive as a field opens, help, a medal or the sound's switch, that locking or unlocking a
beam saves nothing, and that help is marked only in asking a bulb or a clue. That the padlock buttons
do no more than lock and unlock, and that only a press asks, is only tested.

### Checked as each field is built

The builder proposes a field with its solution, which is checked against the tower's words as they
are today. A field that failed wouldn't open. It's proved that a field passes just when:

- The spares start in the tray, and the town starts dark.
- It has at least two beams, and the solution's mirrors alone have every one deliver a different
  word.
- Placing the spares, with no mirror turned, then lights more windows, with every beam still
  delivering a different word. The town has exactly that many windows.

### Only tested

- Looking a word up in the built-in lists. They have to include a thousand common long words, and no
  ending that breaks the rules for doubling a letter or changing a Y. No everyday word is refused.
- That the builder, which tries until it has a sound draft and a dark start, finds them, and that
  the check then passes. The tests build all twenty fields and about fifty daily ones.
- That adding a word moves a start, even one that has moved before, only if the word lights it.
- That fields are built around everyday words, and that after the first four, their solutions have
  mirrors that two beams share.
- That fields stay as they are. `pinned_fields.txt` has all twenty and four daily ones, square for
  square, and a browser has to find each of them won in a save that won it. Digests pin 46 more days
  and every word list but `refused.txt`. If one of these tests fails, players' links and saves are
  affected.
- What the hints say, and their order. Doing as they say is tried from 100 drawn positions, spares
  included, on each of the twenty fields and two daily ones. Near each of the twenty
  solutions, the hint about mirrors is skipped just when obeying it would change nothing.
- Which locks a hint names, and that a clue's text names the right ones. Both are obeyed from drawn
  positions with drawn locks on each of the twenty fields, and compared with a plain model.
- That damage to one part of a save loses only that part.
- That a tab neither erases another's moves nor loses its own Undo needlessly. Drawn play in two
  tabs is compared with a plain model.
- That every move is made on the newest saved position. Drawn clicks, keys and drags are compared
  between a tab that hears of another's moves and one that doesn't.
- The book's tags. They're compared with a slow model on the twenty fields and five daily ones.
- That the search for a field's words ends, and soon. Of 3,000 daily fields from 2027 on, the
  longest searches add about a tenth to the time that the field takes to open.
- Which words a bulb or a clue spells out, when a clue closes, and when the page saves help or
  awards the medal. In drawn play, the marks are compared with the words that each step put on show.
- That an open clue is on screen with the whole field, at 640 by 360, 800 by 360, 667 by 375, 1280
  by 550, 390 by 800 and 320 by 568, and on a sideways phone with the count, the spares and every
  beam too.
- What Escape does. Drawn play with the spares, Undo and another tab is compared with a plain model.
- That locking, unlocking and refusals leave Undo alone, that play with nothing locked is as it was,
  and that leaving a field drops its locks. Drawn play with locks, Undo, Redo, Start over and another
  tab is compared with a plain model.
- That a phone on its side shows the field, the count, the spares and every beam with its padlock
  together. That's tried from 640 by 360 to 1920 by 550, with wins, very long beams and the longest
  hints that a search finds, in the fonts of the machine that runs the tests.
- That one refusal shows, on screen and clear of the squares and padlocks. That's tried on fifteen
  screens, with the field scrolled to the top, the middle and the bottom of each.
- That the rim's letters and numbers line up with their squares.
- That the page changes its records only through the proved `Progress.note` and `note_opening`.
- Everything on the page: the drawings, the figures, dragging, the keys, undo, saving and two tabs
  at once. No test listens to the sound.

## Where the brief was silent

- A word that two beams deliver counts once.
- A word of 3 to 8 letters lights 3, 6, 10, 15, 21 or 28 windows. A town has as many windows as its
  field's own solution lights. That may not be the best one, and any surplus is shown.
- The spares' letters come with the field.
- The suns stand inside the field and light passes over them, which is what lets a beam loop. A
  looping beam shows the letters of one lap.
- Fields come from seeds, so a change to the builder can change them. If a field's letters have
  changed, its saved setting and words are set aside, and its stars are kept.
- A save counts its moves from the start that the seed gives. So on a field whose start has moved, a
  save that was left at the old start opens there, lit, and so does one whose position is damaged.
  Start over goes to the dark start.
- The second hint always names the shorter word. It says when a spare has to come out of the beam,
  or already makes the solution's longer word.
- A beam that already spells its word skips the first hint. It skips the second too, if it has no
  mirror left to turn.
- A move is made on the newest saved position, even if the tab hadn't shown that yet. So a click or
  a drag finds whatever is on its square there. Undo is forgotten when another tab changes the same
  field, and when you leave the field or reload.
- If a field's saved position, stars or words can't be read, that part starts afresh and the rest is
  kept. A save that isn't JSON at all is set aside whole.
- Escape returns the held spare to the spot that it was picked up from, and Undo treats that as a
  move. It goes to the tray if it came from there, if its spot has been taken or is now in a locked
  beam's path, or if the other spare has been picked up, even by a drag. If another tab has placed it
  meanwhile, it stays there.
- Spots in a locked beam's path aren't outlined for a held spare. A square that could never take the
  spare, such as a pane's, still says that it needs an empty spot, locked or not.
- A locked spare doesn't follow a drag, which is refused when it's let go. If the other spare is
  held, it stays held.
- A piece's padlock has the color of the lowest locked beam that meets it.
- The third hint keeps its dashes, so it calls for those turns too, and for taking out a spare that
  would spoil its word. It names no spot, so where several spots or either of twin spares would do,
  it asks for as few locks as it can, and then the lowest.
- A lock opens when its tab hears of the change. So if a frozen tab misses both a change to the beam
  and the change back, its lock stays.
- A window that's wider than it's tall counts as a phone on its side if it's at most 550 high, or
  480 if it's under 640 wide. The town is then below the field. From 640 by 360 up, the field, the
  count, the spares and every beam show together, with any hints or clue. On a smaller screen, open
  hints may need a scroll.
- Asking for a clue closes the book and scrolls to the field. A word's clues start again from the
  first each time that they're opened, even if it's already helped.
- The way crosses out a spare that has to move or come out. If the spares have to trade places, it
  has one come out first, and they still count as two pieces.
- After "Press again", the next press gives the hint that was kept back, whatever has moved since.
  Once a bulb's hint has been closed, its next press is a first one again.
- Opening a field can find a word, but only a move adds to its saved stars.
- A field whose letters have changed keeps its help marks and its medal, as it does its stars.
- On a phone, the count of words is below the stars, and may be a scroll away. On a sideways one,
  a long clue can push what's below the beams, such as Undo, off the screen.
- A press on a spare is a click, unless the pointer leaves it. A second finger can't affect a drag.

## The code

Everything is in site/src.

| Where | What |
|-|-|
| rules/ | Fields, beams, the tower, the locks, the word book and the ways to its words, with their claims |
| builder/ | Lays out mirrors, plants words, chooses the spares and keeps the start dark |
| picture/ | Draws the field and the town |
| views/ | The markup and its handlers |
| game.stet, hand.stet, refusal.stet, guide.stet, hunt.stet | The state: the field and its locks, the spare that's held, the newest refusal, the hints and clues, and the hunt |
| places.stet, progress.stet, logbook.stet | The list of fields, and what's saved |

The page uses Stet's look, icons, dialog, toasts, floating, tooltips, shortcuts and extra/undo. A
refusal is in a floating panel and not in the list of toasts, which shows three at once in a fixed
corner. It leaves out extra/sortable, which reorders the rows of lists, since a spare is dropped on
a square of a canvas. It leaves out extra/data_table, since the word book is a list in one fixed
order, with no columns. The arrow keys have their own handler, since they move the focus in two
dimensions.
