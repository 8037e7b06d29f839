# Spelling With Sunbeams

This is a word puzzle, drawn on a canvas. You swivel mirrors so that each sunbeam passes through
glass letters and reaches the solar tower spelling a word. Longer words light more of the town's
windows. There are twenty fields, from two beams up to four, and a new one each day.

It's written in Stet, whose pages are experimental. Start it from the project's top:

    stet run --watch

Then open <http://127.0.0.1:8080/?field=1> for field 1. The numbers go up to 20. A daily field has
its date in its address, as in <http://127.0.0.1:8080/?field=2027-01-08>.

## Winning field 1

Squares have names such as A5, from the letters and numbers along the field's rim. With nothing
saved, field 1 starts like this:

        A B C D E
    1   \ . \ . -       \ | -   mirrors
    2   .   T   I       ^ <     the suns of beams 1 and 2
    3   | G # . -       #       the tower
    4   .   .   W       .       an empty spot
    5   - A R < ^

The beams show WW and RA, each with "Leaves the field", and the count is "0 of 12 windows lit".

1. **Click A5, and then A3.** Beam 2 shows RAG and "Lights 3 windows". The count is "3 of 12 windows
   lit", and you have the star "One word".
2. **Click E3 twice, E1 once and C1 twice.** Beam 1 shows WIT. The count is "6 of 12 windows lit",
   and you have the star "Every beam".
3. **Click the spare pane N, below the beams, and then A4.** Beam 2 shows RANG and "Lights 6
   windows". The count is "9 of 12 windows lit".
4. **Click the spare pane L, and then D1.** Beam 1 shows WILT. The count is "12 of 12 windows lit",
   and you have the star "Every window". The page says "Firstlight is aglow!" and offers "Next
   field". "Words found: 4 of 10" tells you that this field has six more words.

## What is proved, and what is only tested

Each of the rules below that begins with **Proved** holds for every input, and `stet prove` checks
that. They cover how beams travel and score, what moves and locks allow, the word book and the ways
to its words, and what progress keeps. The proofs take the word list's answers on trust, and don't
rule out a crash.

Every other rule is at most tested, by `stet test`. That includes how the page uses the proved
rules: what it passes to them, when it asks them, and what it then draws or says. It also includes
looking words up, building fields, and writing a save to the browser and reading it back. Undo, two
tabs, Escape, the locks, the locks that hints and clues name, and the book's tags are also compared
with slow, plain models. The page has been tried only in Chromium, and no test listens to the sound.

The compiler checks four things besides:

- Storage is written only for a position, the words that arrive as a field opens, help, a medal or
  the sound's switch.
- Locking or unlocking a beam saves nothing.
- Help is marked only in asking a bulb or a clue.
- Every move goes through player.stet. That it first catches up with other tabs is only tested.

## The rules

### Beams and stars

- **Proved:** Mirrors obey the law of reflection on both faces. So light that meets one head on
  comes straight back, and light that meets its edge goes past.
- **Proved:** A beam is followed until it reaches the tower, leaves the field or has made exactly
  one lap of a loop, and following it always ends. Light passes over the suns, so a beam can loop.
- **Proved:** A beam's text is exactly the panes that it crosses, in order, including the spares and
  any pane that's crossed twice.
- **Proved:** The tower accepts a beam just when it arrives spelling a word that no lower-numbered
  beam has brought. Any other beam earns nothing, so each different word counts once.
- **Proved:** A longer word lights more windows than a shorter one, and a town's houses have exactly
  the town's number of windows between them.
- A word of 3 to 8 letters lights 3, 6, 10, 15, 21 or 28 windows. Your words may light more than the
  town has, and the surplus is shown.
- **Proved:** "One word" is earned just when some beam delivers a word, "Every beam" just when they
  all deliver different words, and "Every window" just when the whole town is lit. A win takes all
  three stars.

### Moves

- A click turns a mirror 45° clockwise. A right click, or Shift, turns it back.
- Each field comes with two spare panes. Drag one to an empty spot, or click it and then the spot. A
  press on a spare is a click unless the pointer leaves it, and a second finger can't affect a drag.
- **Proved:** With nothing locked, any mirror can be swiveled, and a spare can stand on any empty
  spot and nowhere else. No move changes a letter, a sun, another mirror or another spare.
- **Proved:** Picking up a spare returns it to the tray, and putting it back on the same spot leaves
  the field exactly as it was.
- The arrow keys move around the field, Enter or Space clicks, 1 and 2 pick up the spares, and
  Ctrl+Z undoes. Tab reaches the padlocks, the word book and its clues.
- Escape returns the held spare to the spot that it was picked up from, and Undo treats that as a
  move. It goes to the tray if it came from there, if its spot has been taken or is now in a locked
  beam's path, or if the other spare has been picked up, even by a drag.
- Start over keeps everything but the position. Undo is forgotten when you leave the field or
  reload.

### Locks

The padlock beside a beam keeps you from spoiling its word. Several can be shut at once.

- **Proved:** A beam can be locked just when it arrives spelling a word, even one that another beam
  has delivered. Locking or unlocking one leaves the other locks alone.
- **Proved:** The locks refuse just the moves that would turn a mirror on a locked beam's path, even
  one that it passes edge on, take a spare from that path or put one in it. They name the lowest
  such beam. No move that they let through changes a locked beam's path or letters.
- **Proved:** The pieces that count as locked are just the mirrors and spares on those paths.
- A locked piece shows a padlock in the color of the lowest locked beam that meets it, and a screen
  reader calls it locked. Spots in a locked beam's path aren't outlined for a held spare.
- A locked spare doesn't follow a drag, which is refused when it's let go. If the other spare is
  held, it stays held.
- Undo, Redo, Start over and other tabs ignore locks, and nothing else can change a locked beam.
- **Proved:** When the locks are checked against a new position, as after those, just the ones whose
  beams have changed open. They stay open.
- Locking and unlocking change no position, word, star or Undo step. Leaving the field or reloading
  drops the locks.

### Refusals

- A move is refused by a lock, or because a spare needs an empty spot. A square that could never
  take the spare gives the second reason, locked or not.
- A refusal isn't a move, and a refused spare is left the same way for either reason.
- Only the newest refusal shows. It stays for three seconds, and a screen reader hears it. While the
  whole field is on screen, it covers no square and no padlock button.

### The word book

"Words found: 4 of 10" opens the book. A field's words are all that the tower accepts today and that
some beam can bring it, with any tilts and the spares anywhere.

- **Proved:** Every word that any beam delivers, in any position, is in the book. The book has each
  word once, shortest first and then alphabetically.
- A word is found when the tower accepts it, or is accepting it as the field opens. The others show
  as blanks. Saved words that aren't the field's are listed apart, uncounted.
- A word is tagged "needs a spare" or "crosses a pane twice" if every way to it does.
- **Proved:** The field's medal is given just when every word is found.

### Hints and clues

The bulb beside a beam gives up to three hints about the solution that the field was built around.
Each unfound word in the book has three clues. Either the hints or one word's clue is open, never
both, and asking isn't a move.

- The first hint gives the length and first letter of the beam's shorter word. The second names that
  word and marks the mirrors to turn with dashes. It says when a spare has to come out of the beam,
  or already makes the longer word. The third names the longer word, if there is one, and shows the
  dashes too.
- A beam that already spells its word skips the first hint. It skips the second too, if it has no
  mirror left to turn.
- **Proved:** From any position, turning just the marked mirrors brings that beam to the tower with
  its shorter word, provided that no spare is in its way.
- **Proved:** A bulb's first press shows no hint that names an unfound word. No other hint is kept
  back, and the next press shows the one that was, whatever has moved since. Which words a hint's
  text names is only tested.
- A bulb that keeps a hint back says "Press again to have a word spelled out." Once its hint has
  been closed, its next press is a first one again.
- A word's clues are its first letter, the word, and the way. They start from the first each time
  that they're opened. Asking for one closes the book and scrolls to the field.
- **Proved:** From any position, following the way delivers the word, so none in the book is
  impossible. No other way changes fewer pieces, and a tie goes to the lowest beam.
- The way crosses out a spare that has to move or come out. If the spares have to trade places, it
  has one come out first, and they count as two pieces.
- **Proved:** A word that's spelled out is marked as helped just when it isn't found yet.
- Only a press of a bulb or a clue marks a word, and help costs no star.
- A hint or a clue that calls for a move that a lock would refuse ends with "Unlock beam 2 first."
  It names just the locks in the way, as they stand, and opens none. The way is chosen as if there
  were no locks.
- **Proved:** Opening the locks that are listed for a way lets all of its moves through, and leaving
  any one of them shut doesn't. Putting that list into the clue's text is only tested.
- The third hint counts the locks on its dashed mirrors, and on a spare that would spoil its word.
  It names no spot, so where several spots or either of twin spares would do, it asks for as few
  locks as it can, and then the lowest.

### Saves

Progress is kept in the browser's local storage, and help marks and medals have a key of their own.

- **Proved:** A move keeps the field's stars and found words, and leaves other fields' progress
  alone. It adds just the stars and words that the position earns, and lists no word twice.
- **Proved:** Opening a field adds just the words that are arriving there, and changes no position
  or star.
- **Proved:** A field never loses a star, a help mark or a medal, even if the tower learns more
  words. It loses found words only if a later version of the game changes its letters.
- If a field's letters have changed, its saved position is set aside too.
- **Proved:** Progress leads back to exactly the position that was played, even if mending the words
  has moved the field's start.
- If a field's saved position, stars or words can't be read, that part starts afresh and the rest is
  kept.

### Two tabs

- A move is made on the newest saved position, even if the tab hadn't shown that yet. So a click or
  a drag finds whatever is on its square there, and no tab erases another's moves.
- A tab forgets its Undo when another tab changes the same field, but not another field.
- If another tab places the spare that's held, it stays there, even after Escape.
- A lock opens when its tab hears of the change. So if a frozen tab misses both a change to the beam
  and the change back, its lock stays.

### Small screens

- A window that's wider than it's tall is sideways if it's at most 550 high, or 480 if it's under
  640 wide. The beams are then beside the field, and the town is below it.
- In a sideways window from 640 by 360 up, the field, the count, the spares and every beam with its
  padlock show together, with any hints or clue. That's tried up to 1920 by 550, in the fonts of the
  machine that runs the tests. On a smaller screen, open hints may need a scroll.
- On an upright phone too, an open clue is on screen with the whole field. That's tried at 390 by
  800 and 320 by 568.
- On a phone, the count of words is below the stars, and may be a scroll away. In a sideways window,
  a long clue can push what's below the beams, such as Undo, off the screen.

### Building a field

The builder makes a field from its seed and proposes a solution, which is checked against today's
words. A field that failed wouldn't open. That the builder always finds one that passes is only
tested, on the twenty fields and about fifty daily ones.

- **Proved:** A field passes just when all of this holds. The spares start in the tray, and the town
  starts dark. There are at least two beams, and the solution's mirrors alone have each deliver a
  different word. Placing the spares, with no mirror turned, then lights more windows, still with a
  different word from every beam. The town has exactly that many windows.
- Fields are built around everyday words. After the first four, their solutions have mirrors that
  two beams share.
- **Proved:** A field's address names that field and no other, so you can send it to a friend.
- A change to the builder can change the fields, and so break players' links and saves. To catch
  that, tests pin the twenty fields, fifty daily ones and every word list but `refused.txt`.

### Mending the words

The tower knows about 29,000 words, which are in site/src/rules/words. To add one, put it at the end
of `added.txt`. To take one out, put it in `refused.txt`, and leave it in its own list. Never edit
`everyday.txt` or `other.txt`, since every field is built from them, and don't refuse any of the
3,700 words in `everyday.txt`.

- The lists have to include a thousand common long words, and no ending that breaks the rules for
  doubling a letter or changing a Y.
- Mending the words leaves every field's squares, spares, town and hints alone, and costs no saved
  position, star, word or medal.
- **Proved:** Laying a field out never asks whether the tower accepts a word today. A field's start
  moves only if a beam would arrive there spelling a word from one of the lists.
- If an added word would light a town before the first move, that field starts with some mirrors
  turned differently, and moves again only if another word lights it. That happens to none of the
  twenty, and to four daily fields from 2027 to 2041, first on 2033-04-30.
- A save counts its moves from the start that the seed gives. So where the start has moved, a save
  that was left at the old start opens there, lit, and so does one whose position is damaged. Start
  over goes to the dark start.

## Limits

- The tower lacks some real words, such as SWASH, and has a few odd ones, since its lists were
  written for this game with regular endings added by rule. A medal can need a rare or coarse word.
- The list of fields has only today's daily field. An earlier one takes its address to reach.
- Start over doesn't ask first, and can't be undone after a reload.
- A save that isn't JSON is set aside whole, with no notice.
- A browser that's killed can lose the last minute of saves. If two tabs save within milliseconds of
  each other, one move, help mark or medal can be lost.
- A still picture is redrawn all the time, which may cost a phone's battery.
- That the search for a field's words ends, and soon, is only tested. Of 3,000 daily fields, the
  longest searches add about a tenth to the time that the field takes to open.

## The code

    stet test       # runs the tests, some of them in Chromium
    stet prove      # proves the claims
    stet release    # writes the site to site/dist

| In site/src | What's there |
|-|-|
| rules/ | Fields, beams, the tower, locks, hints, the word book and the ways to its words, with their claims and tests |
| builder/ | Lays out mirrors, plants words, chooses the spares and keeps the start dark |
| picture/ | Draws the field and the town |
| views/ | The markup, its styles and its wording |
| player.stet | What the player can do, which is where a new kind of move goes |
| game.stet, hand.stet, refusal.stet, guide.stet, hunt.stet | The state: the field and its locks, the held spare, the newest refusal, the hints and clues, and the hunt |
| places.stet, progress.stet, logbook.stet | The list of fields, and what's saved |
| page_tests/ | The page's tests, in files named for their subjects, and their shared helpers |

The page's own layout is in site/style.css, and all of the sideways one is in site/sideways.css.

The page uses Stet's look, icons, dialog, toasts, floating, tooltips, shortcuts and extra/undo. A
refusal is a floating panel, since toasts show three at once in a fixed corner. The page leaves out
extra/sortable, since a spare is dropped on a canvas and not into a list, and extra/data_table,
since the word book has one fixed order and no columns. The arrow keys have their own handler, since
they move the focus in two dimensions.
