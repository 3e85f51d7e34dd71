# Who Crossed the Riverbed

A puzzle in a web page. Low water has uncovered a slab of fossil footprints, and you have clear
templates of six animals' walks. Lay them over the rock until every print belongs to one trail. Then
night falls, and the animals walk across again in outline.

1. Click a template in the tray, or drag it onto the slab.
2. Slide it by its film until one of its rings is on a print. L is a left foot, and R a right.
3. Pull the other ring to turn it and stretch its stride, and the diamond to bend it. When it's
   nearly right it settles into place, and turns to follow the toes.

Or take up the chalk, tap four prints that seem to belong together, and click an animal's card to lay
its template through them. If you're stuck, "Who's left?" says whose trails are still to find, and a
hint gives one away.

Sliders and keys do the same, and the help lists the keys. Eight slabs bring in bends, pools, broken
rock and wear, and 991 more lie downriver. A slab's address gives everyone the same one. Your work
is saved in the browser, and the shelf, under "Slabs", leads back to it.

    stet run --watch     # serves it at http://127.0.0.1:8080
    stet test --scripts  # needs Node 22.15 or later, and Chromium
    stet prove
    stet release         # writes the site to site/dist

It's written in Stet, whose pages are experimental. It has been tried only in Chromium.

## The rules

- In a finished answer, each print is claimed by exactly one trail.
- A template may lack a print only where the rock is hidden or broken.
- Any set of trails within the animals' stride limits that explains the slab is accepted.

The brief left these open, and they were decided so:

- A trail runs right across, at one stride and along one arc, which bends by at most 8° a meter. The
  river around the slab counts as hidden rock.
- A foot claims a print if their middles are within 11 cm. It's hidden if its middle is.
- Only a print's place counts. Its toes are a clue, so a trail of another animal, or one that walks
  the other way, is accepted if it sits on the prints.
- A spare template with a foot on bare rock has to be lifted. One that lies wholly in the river is
  ignored.
- A template settles only on prints that no other trail has, and only where their toes, taken
  together, don't point against it. One that doesn't settle stays where it was put, and is judged
  like any other.
- A hint's trail takes the place of a template that already fits mostly on its prints. Failing that,
  it takes a loose one of the same animal, starting with the one in hand.
- Tabs share their work. If a tab has missed another's work on its slab, its next move is dropped,
  and it shows that work.
- A saved trail that can't be read is left out, and the rest of the save is kept.
- A template that's one print short doesn't settle onto it, since that print could be another trail's
  in a different answer. A hint mends it. So when only one to three prints have no maker, and nothing
  else is wrong, the advice says that a laid template may have to move.
- Undo doesn't outlast a reload or a change of slab, so "Lift all templates" is then final.

With a pointer:

- Two fingers on the slab are always a pinch, whatever they land on and however late the second comes.
  A template that the first had begun to move goes back, and whatever was in hand is in hand again. If
  one finger lifts, the other only pans.
- A pinch changes no template, chalk, tally or save, and is no step for Undo.
- A ring whose foot is out of sight waits at the scene's edge. Any ring's foot follows the pull from
  where it lay, so a ring from the edge comes in behind the pointer. A print with no maker draws a ring
  in, but by no more than it has been pulled.
- The second half of a double click or tap does nothing to a control that the first half brought under
  the pointer. That takes in a slider, the next row's ×, the slab behind a dialog, and a button that
  has changed its name, as "Hint" does to "Lay it for me". Presses a second apart both count.
- Quick presses all count on a control that stays as it is, such as Undo, Redo, a zoom button, a card or
  the slab. So do quick keys.

With chalk:

- "Chalk", or C, takes it up and lets go of the template in hand. The same again, Escape, choosing a
  template, or changing or solving the slab puts it down. It can't be taken up on a solved slab.
- A tap picks the nearest print within 40 cm, even under a template, and chalks it or rubs it clean.
  A drag pans, and two quick taps don't zoom. The arrows go from print to print, and Space chalks.
- No print that has a maker has chalk. A maker is a trail that claims the print and lacks none. Such
  a print can't be chalked, and a chalked one loses its chalk when a finished move gives it a maker.
- Chalk is only a note. It never changes the tally, a hint or the verdict. "Rub out" clears it all,
  and "Lift all templates" leaves it.
- With chalk in hand and four or more prints chalked, a click on a card lays a template that claims
  every chalked print, within its animal's limits. It lifts any template that claimed four or more of
  them. Any other use of a card lays a plain template, and puts the chalk down.
- If it can, that template lacks no print, takes none that has a maker, and follows the toes.
  Otherwise it just lies on the chalk. The slab's own answer is never consulted.
- If the animal can't be laid through the chalk, nothing changes, and the notebook says so. A close
  call may be refused, but not if its feet could come within 6 cm of every chalked print.
- Each chalking, rubbing out or laying is one step for Undo, which brings back any chalk that a move
  took. Chalk is saved and shared as templates are, and any that can't be read is left out.

After "Who's left?":

- The notebook says how many trails are still to find, and each card how many of those are its
  animal's. The cards' numbers always add up to the notebook's.
- The trails that are counted are those of the slab's own answer. One is found once each of its prints
  has a maker, whichever animal's template that is. So a loose template finds nothing, nor does one
  that's a print short, and two on the same prints count once. The numbers move with the tally.
- A card with none left is gray and has no number. It can still be laid, since an answer that uses its
  animal is accepted like any other.
- It can't be turned off, and lasts until the slab is changed or the page is reloaded. It isn't saved,
  and each tab asks for itself. None of it shows while the animals walk.
- Asking changes no template, chalk, tally or save, and is no step for Undo.

On the shelf:

- A slab is begun if a template or chalk lies on it and it has never been solved.
- Under the eight cards is a list of each slab from 9 to 999 that's begun or has ever been solved,
  once, in order of number. With none, there's no list or heading.
- An entry or a card says "Solved", or gives the notebook's tally if its slab is begun. Any other card
  gives its count of prints. The slab that's being played is marked.
- The list comes from the saved work, whichever tab did it. Opening the shelf, or a slab from it,
  changes no saved template or mark.

On any screen from 320 pixels wide:

- The slab and the whole tray show at once, and each of the tray's names is whole and inside its card.
- A card's number is inside it too, covers no name, and takes no room from the slab.
- In the list of who crossed, no line breaks between a number and its unit.
- No button covers any part of a print. The zoom buttons have a strip under the slab or beside it.
- The title takes two lines at most.
- On a phone, "Chalk", its count and a refusal can be seen without scrolling.

On a laptop, from 640 pixels high, the notebook's list scrolls by itself if it has to, so that "Turn
around" and "Next slab" stay in sight.

With forced colors, as in a high-contrast theme, the row of the template in hand has the theme's
highlight, and every row's words can be read.

## Limits

- A browser that's killed may lose its last minute of moves.
- A move can be lost if two tabs save within a few milliseconds.
- A foot claims a print from 11 cm, but an animal that can't come within 6 cm of all the chalk may be
  refused. The search can also miss a way to lack no print that only just works.
- A tab that's still running a version from before chalk drops all the chalk when it saves.
- A nearly square window leaves the slab small. It's 156 pixels wide at 412x430, and 264 at 520x600.
  Under about 370 pixels, "Zoom in" is cut off too.
- A double click on a card lays twice, so with chalk it leaves a spare template.
- With forced colors, the tally's bar doesn't show.

## What's proved

The proofs are about the rules, and they all leave out two things:

- **The page.** That it gives the rules the right slab, templates and chalk, and shows what they
  answer, is only tested.
- **The geometry.** Where a trail's feet fall, whether a foot reaches a print, and whether a point is
  inside an outline are only tested, against a judge that works them out in other ways
  (rules/model.tests).

Below, a template is *loose* if it has a foot on bare rock with no print. A print's *maker* is a
template that claims it and isn't loose.

- **The verdict** is "solved" exactly when every print is claimed by one template, and none is loose.
  So no answer is accepted with a print left over or shared, and none is refused for differing from
  the slab's own.
- **The animals** walk exactly when the slab is solved and no template is in hand. Each walks one of
  the player's trails, and each print is trodden by just one of them.
- **The tally** is the number of prints that have just one maker. It's full on a solved slab.
- **A save** keeps the templates, and the chalk that's on prints with no maker. It changes nothing if
  the slab's saved work isn't what the player was looking at. It marks the slab as solved exactly when
  the templates solve it or it was marked before, and it changes no other slab's work or mark. The
  compiler checks that the page saves in no other way. Reading a save back is only tested, and a mark
  that's read is believed. Two tabs that save at the same instant aren't covered (see Limits).
- **The shelf's list** has just the slabs from 9 to 999 that are begun or marked as solved, once each
  and in order. So every slab with saved work is either listed or one of the first eight.
- **No template** is ever outside its animal's stride limits or bent too sharply, whether it was
  dragged or read from a save. A stride, a bend and a place that are within the limits are kept as they
  were given. That a heading is kept is only tested, as are the limits' numbers.
- **If a template settles,** it's still the same animal, is on at least four prints, isn't loose, and
  doesn't walk against their toes, taken together. It takes no print that has another maker, and one
  that wasn't loose keeps just the prints that it had. That it settles and turns when it should, and
  how far it slips, are only tested.
- **A hint** can be had exactly while some print has no maker. It's about a trail of the slab's own
  answer, and marks from one to four of that trail's prints that have no maker.
- **A hint's trail** replaces the player's own find of that trail, if there is one. Otherwise it can
  replace only a template of that animal that doesn't fit, and does if that one is in hand. That it
  does when none is in hand is only tested, as is what counts as a find or a fit.
- **Who's left** counts each trail of the slab's own answer that has a print with no maker, and the six
  cards' numbers add up to that count. It's zero exactly when every print has a maker, as on any solved
  slab. Adding a loose template, or one whose prints all had a maker, changes no number. That each
  trail is counted on the right card, and that asking changes nothing else, are only tested.
- **Chalk** stays on a print only while it has no maker, and no other chalk is lost when the slab is
  saved. Chalking or rubbing one print changes no other, and no template. Which print a tap picks is
  only tested.
- **If a template is laid through chalk,** it's the card's animal, and claims every chalked print. The
  search checks that on every call. It lifts just the templates that claimed four or more of those
  prints, and these are always loose ones. That one is laid when it should be, and that it's the best
  one, are only tested.

That every slab that's shown has an answer is checked each time a slab is made, and a test makes all
999.

## What's only tested

- **That a slab never changes.** A fingerprint covers every print, outline and answer of all 999, to a
  tenth of a millimeter. A script checks it in JavaScript too, since that's what a player runs.
- **That the page agrees with the rules.** Right answers and near misses are put on a few slabs, and
  the animals, the advice and the shelf are read back. So is every outline of eleven slabs, and every
  print of five. Each named slab is solved with a pointer.
- **The rest of the page:** dragging, touch, chalking, the keys, undo, addresses, two tabs at once, a save from
  the first version, damaged saves, a shelf with all 991 listed, and the layout at six sizes.
- **That a pinch only zooms,** with each finger on the water, a print, a found trail, a ring or the
  diamond, and with a template, the chalk or nothing in hand. The fingers are emulated.
- **That a double click or tap does just what one does,** on each control that doesn't repeat, in four
  states of one slab at one size.
- **That a slight pull on a ring is never a jump,** on generated trails. One of a pixel keeps each trail
  of twelve slabs on its prints, and did so in one run on all 999.
- **The tray's names and numbers, and that no button is on the slab,** at 114 sizes from 320x320 to
  1920x1180, in one font. Every slab's shore is checked to lie inside the space that's kept clear.
- **That words can be read with forced colors,** by their pixels, in Chromium's light and dark themes
  (test/forced-colors.mjs). That leaves out the help, disabled buttons and the letters on the slab.
- **That the numbers take no room from the slab,** at four sizes, and that a number stays with its unit,
  at twelve. A card's number is given to screen readers as its description, but none has been tried.
- **That a straight template settles on a curved trail** once its rings are on the prints. It has to
  do so 7 times in 8 on the first 200 slabs, and on one trail that bends each way.
- **That an animal within 6 cm of the chalk is never refused,** on 1,500 trails, many of them at their
  limits, with every print the full 6 cm off. One run of 300,000 had no refusal either.
- **That four prints of a slab's own trail give that whole trail,** facing the way of its toes. It has
  to do so 99 times in 100 on the first 200 slabs. In one run of 15,000 on all 999, it missed once.
- **That the arrows lead from any print to any other,** on all 999 slabs.
- **That chalk changes no tally or hint.** The code that works those out is never given the chalk.
- **That the ghosts' feet land on their trails.** Their speeds come from Alexander's formula for
  trackways, with hip heights that are made up.

The colors, the ghosts' shapes, and that chalk looks like chalk and hides no toes were only judged by
eye.

## The code

| In site/src | What it has |
|-|-|
| rules/ | Trails, the verdict (survey.stet), the parade (solution.stet), what's saved (logbook.stet), who's left (unfound.stet), moving and settling a template, chalk (layout.stet) and the search for a trail through it (threading.stet, pinning.stet), and making slabs |
| ghosts/ | The animals' bodies, and how they move as they walk |
| game.stet and the files beside it | The state, dragging, double presses, chalking, keys, hints, asking who's left, saving and wording |
| views/ | The drawings and the controls, each with its style sheet |

A slab is made from its number, so a change to the rhythms, the recipes or the terrain changes the
slabs under people's saved templates and chalk. The fingerprints in rules/puzzle.tests notice that.

The page uses Stet's look, zoomable, undo, dialog, shortcuts, tooltips and icons. It uses
extra/gestures only to count fingers and tell a tap from a pan, since a template's handles need the
pointer's place and not its motion. It has no toasts, since the notebook's advice should stay until it's
been followed. The shelf's list isn't an extra/data_table, since it's only links in one order, and a table
is given all its rows, which would mean making every listed slab for its tally.
