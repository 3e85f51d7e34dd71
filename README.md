# Who Crossed the Riverbed

This is a puzzle in a web page, about finding each animal's trail in a confusion of fossil footprints.
Low water has uncovered a slab of rock, and you have clear templates of six animals' walks. Lay them
over the rock until every print belongs to one trail. Then night falls, and the animals walk across
again in outline.

Eight slabs bring in bends, pools, broken rock and wear, and 991 more lie downriver. A slab's address
gives everyone the same one. Your work is saved in the browser, and the shelf, under "Slabs", leads
back to it.

## Starting

You need Stet, and Node 22.15 or later. Run this, and open http://127.0.0.1:8080/?slab=1.

    stet run --watch

Two trails cross on slab 1. In a window that's wider than it's tall, you can solve it like this:

1. Press "Chalk", and click the first four of the sharp-toed prints that begin at the upper left.
2. Click the Allosaur card. Its template lies along that whole trail, and the notebook says "12 of 31
   prints explained".
3. Click the four blunt-toed prints that are nearest the bottom left corner.
4. Click the Iguanodon card. The notebook says "2 animals crossed the riverbed", and they set off.

You can also place a template by hand. Click its card, or drag it onto the slab, and slide it by its
film until one ring is on a print. L is a left foot, and R a right. Pull the other ring to turn it and
stretch its stride, and the diamond to bend it. When it's nearly right, it settles into place and
turns to follow the toes. Sliders and keys do the same, and the help lists the keys.

If you're stuck, "Who's left?" says whose trails are still to find, and "Hint" gives one away.

## The rules

These three must always hold:

1. In a finished answer, each print is claimed by exactly one trail.
2. A template may lack a print only where the rock is hidden or broken.
3. Any set of trails within the animals' stride limits that explains the slab is accepted.

The rest of this file and the code use these words:

- A foot *claims* a print if their middles are within 11 cm.
- A template is *loose* if it has a foot on bare rock with no print.
- A print's *maker* is a template that claims it and isn't loose. A print with no maker is *free*.
- The *tally* is the notebook's count of the prints that have just one maker.

### Trails

- A trail runs right across, at one stride and along one arc, which bends by at most 8° a meter.
- A foot is hidden if its middle is, and the river around the slab counts as hidden rock. So a spare
  template that lies wholly in the river is ignored, but a loose one has to be lifted.
- Only a print's place counts, and its toes are just a clue. A trail of another animal, or one that
  walks the other way, is accepted if it sits on the prints.
- A template settles only on prints that have no other maker, and only where their toes, taken
  together, don't point against it. Otherwise it stays where it was put, and is judged like any other.
- A template that's one print short doesn't settle onto it, since that print could be another trail's
  in a different answer. So when only one to three prints are free, and nothing else is wrong, the
  advice says that a laid template may have to move. A hint mends it.
- A hint's trail replaces a template that already fits mostly on its prints. Failing that, it replaces
  one of the same animal that's loose or in the river, starting with the one in hand.

### Saving and Undo

- A move lays, shifts or lifts templates, chalks a print or rubs chalk out. Each is saved, and is one
  step for Undo, which also brings back any chalk that the move took.
- Pinching, asking who's left, and opening the shelf or a slab aren't moves. They save nothing, and
  change no slab's templates, chalk or tally.
- Undo doesn't outlast a reload or a change of slab, so "Lift all templates" is then final.
- Tabs share their templates, their chalk and the shelf. If a tab has missed another's work on its
  slab, its next move is dropped, and it shows that work.
- A saved trail or chalk mark that can't be read is left out, and the rest of the save is kept.

### The pointer

- Two fingers on the slab are always a pinch, whatever they land on and however late the second comes.
  A template that the first had begun to move goes back, and whatever was in hand is in hand again. If
  one finger lifts, the other only pans.
- A ring's foot follows the pull from where it lay. A ring whose foot is out of sight waits at the
  scene's edge, so it comes in behind the pointer. A free print draws a ring in, but by no more than
  it has been pulled.
- The second half of a double click or tap does nothing to a control that the first half brought under
  the pointer. That takes in a slider, the next row's ×, the slab behind a dialog, and a button that
  has changed its name, as "Hint" does to "Lay it for me". Presses a second apart both count.
- Quick keys all count, and so do quick presses on a control that stays as it is, such as Undo, Redo,
  a zoom button, a card or the slab.

### Chalk

- "Chalk", or C, takes it up and lets go of the template in hand. The same again, Escape, choosing a
  template, or changing or solving the slab puts it down. It can't be taken up on a solved slab.
- A tap picks the nearest print within 40 cm, even under a template, and chalks it or rubs it clean.
  A drag pans, and two quick taps don't zoom. The arrows go from print to print, and Space chalks.
- Only a free print can be chalked, and it loses its chalk when a finished move gives it a maker.
- Chalk is only a note, and never changes the tally, a hint or the verdict. "Rub out" clears it all,
  and "Lift all templates" leaves it.
- With chalk in hand and four or more prints chalked, a click on a card lays a template that claims
  them all, within its animal's limits. It lifts any template that claimed four or more of them. Any
  other use of a card lays a plain template, and puts the chalk down.
- If it can, that template claims only free prints, isn't loose and follows the toes. Otherwise it
  just lies on the chalk. The slab's own answer is never consulted.
- If the animal can't be laid through the chalk, nothing changes, and the notebook says so. A close
  call may be refused, but not if its feet could come within 6 cm of every chalked print.

### Who's left

- Once you ask, the notebook says how many trails are still to find, and each card how many of those
  are its animal's. The cards' numbers add up to the notebook's, and they move with the tally.
- The trails that are counted are those of the slab's own answer. One is found once each of its prints
  has a maker, of whichever animal. So a template that's loose or a print short finds nothing, and two
  on the same prints count once.
- A card with none left is gray and has no number, but it can still be laid.
- Each tab asks for itself. The answer can't be turned off, and lasts until the slab is changed or the
  page is reloaded. None of it shows while the animals walk.

### The shelf

- A slab is begun if a template or chalk lies on it and it has never been solved.
- Under the eight cards, each slab from 9 to 999 that's begun or has ever been solved is listed once,
  in order of number. With none, there's no list or heading.
- An entry or a card says "Solved", or gives the tally if its slab is begun. Any other card gives its
  count of prints. The slab that's being played is marked.

### The screen

- From 320 pixels wide, the slab and the whole tray show at once, and the title takes two lines at most.
- Each card's name is whole and inside it. So is its number, which covers no name and takes no room
  from the slab.
- No button covers any part of a print. The zoom buttons have a strip under the slab or beside it.
- In the list of who crossed, no line breaks between a number and its unit.
- On a phone, "Chalk", its count and a refusal can be seen without scrolling.
- On a laptop, from 640 pixels high, the notebook's list scrolls by itself if it has to, so that "Turn
  around" and "Next slab" stay in sight.
- With forced colors, as in a high-contrast theme, the row of the template in hand has the theme's
  highlight, and every row's words can be read.

## Limits

- Stet's pages are experimental. This one has been tried only in Chromium, with touch and forced
  colors emulated, and with no screen reader.
- A browser that's killed may lose its last minute of moves.
- A move can be lost if two tabs save within a few milliseconds.
- A tab that's still running a version from before chalk may drop all the chalk when it saves.
- Laying through chalk can miss a place where the template wouldn't be loose, if it only just works.
- A nearly square window leaves the slab small. It's 156 pixels wide at 412x430, and 264 at 520x600.
  Under about 370 pixels, "Zoom in" is cut off too.
- A double click on a card lays twice, so with chalk it leaves a spare template.
- With forced colors, the tally's bar doesn't show.

## What's proved

The proofs are about the rules. They leave out the page, and they take the geometry on trust: where a
trail's feet fall, whether a foot reaches a print, and whether a point is inside an outline.

- **The verdict** is "solved" exactly when every print is claimed by one template, and none is loose.
- **The animals** walk exactly when the slab is solved and no template is in hand. Each walks one of
  the player's trails, and each print is trodden by just one of them.
- **The tally** counts just the prints that have one maker, and is full on a solved slab.
- **No template** is ever outside its animal's stride limits or bent too sharply, whether it was
  dragged or read from a save. A stride, a bend and a place within the limits are kept as they were
  given. Keeping a heading is only tested, as are the limits' numbers.
- **If a template settles,** it's the same animal, is on at least four prints, isn't loose, and doesn't
  walk against their toes, taken together. It takes no print that has another maker, and one that
  wasn't loose keeps just the prints that it had.
- **A hint** can be had exactly while some print is free. It's about a trail of the slab's own answer,
  and marks from one to four of that trail's free prints.
- **A hint's trail** replaces the player's own find of that trail, if there is one. Otherwise it can
  replace only a template of that animal that doesn't fit, and does if that one is in hand. That it
  does when none is in hand is only tested, as is what counts as a find or a fit.
- **Who's left** counts each trail of the slab's own answer that has a free print, and the cards'
  numbers add up to that count. It's zero exactly when no print is free, as on any solved slab. Adding
  a loose template, or one that claims no free print, changes no number. That each trail is counted on
  the right card is only tested.
- **Chalk** stays only on free prints. Chalking or rubbing one print changes no other, and no template.
- **If a template is laid through chalk,** it's the card's animal, and claims every chalked print,
  which the search checks on every call. It lifts just the templates that claimed four or more of those
  prints, and these are always loose.
- **A save** keeps the templates, and all the chalk that's on free prints. It changes nothing if the
  slab's saved work isn't what the player was looking at. It marks the slab as solved exactly when the
  templates solve it or it was marked before, and changes no other slab's work or mark. The compiler
  checks that the page saves in no other way. Two tabs that save at the same instant aren't covered.
- **The shelf's list** has just the slabs from 9 to 999 that are begun or marked as solved, once each
  and in order. So every slab with saved work is either listed or one of the first eight.

That a slab has an answer is checked each time it's made, and a test makes all 999.

## What's only tested

- **The geometry** agrees with a judge that works it out in other ways, in rules/model.tests.
- **No slab ever changes.** All 999 are fingerprinted, both in native code and in JavaScript.
- **The page** shows what the rules answer, for right answers and near misses on a few slabs. The tests
  solve the first eight with a pointer, and play the example above.
- **The controls** follow the rules above, by mouse, touch and keys, and in two tabs at once.
- **A save is read back,** even if it's damaged or from the first version. Its "Solved" is believed.
- **A template settles and turns when it should,** and never jumps or slips far. With its rings on a
  curved trail, a straight one has to settle 7 times in 8.
- **Chalk** picks the right print, lays the best template, and isn't refused within 6 cm. Four prints
  of a slab's own trail have to give that whole trail 99 times in 100.
- **The layout** is measured in one font, at up to 114 sizes. The check of forced colors leaves out the
  help, disabled buttons and the letters on the slab.
- **The ghosts' feet** land on their trails. Their speeds come from Alexander's formula for trackways,
  with hip heights that are made up.

The colors, the ghosts' shapes and the look of the chalk were only judged by eye.

## The code

    stet prove
    stet test --scripts  # needs Chromium
    stet release         # writes the site to site/dist

| In site/src | What it has |
|-|-|
| rules/ | The rules and their claims, with no page in them. Start at survey.stet, which gives the verdict. |
| address.stet, progress.stet, hand.stet | Which slab is played, what's saved, and what's in hand. |
| game.stet | How the game stands, which follows from those three. |
| moves.stet, history.stet | The moves, and saving each as a step for Undo. |
| presses.stet | Whether a press on the slab is a drag, a tap, a pan or a pinch. |
| double_presses.stet | What a new control needs, to be safe from a double press. |
| views/, ghosts/ | The drawings and the controls, and the animals' bodies as they walk. |
| testing/ | What the page's tests share, to set up a tab, play it and read it back. |

A file's tests are beside it, and screens.tests has those of the layout. The spec functions and the
judge look like copies of the code that they check, and have to stay apart from it.

A slab is made from its number, so a change to the rhythms, the recipes or the terrain changes the
slabs under people's saved work. The fingerprints in rules/puzzle.tests notice that.

The page uses Stet's look, zoomable, undo, dialog, shortcuts, tooltips and icons. It uses
extra/gestures only to count fingers and tell a tap from a pan, since a template's handles need the
pointer's place and not its motion. It has no toasts, since the notebook's advice should stay until
it's been followed. The shelf's list isn't an extra/data_table, since a table is given all its rows,
which would mean making every listed slab for its tally.
