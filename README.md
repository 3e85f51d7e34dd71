# Who Crossed the Riverbed

A puzzle in a web page. Low water has uncovered a slab of fossil footprints, and you have clear
templates of six animals' walks. Lay them over the rock until every print belongs to one trail. Then
night falls, and the animals walk across again in outline.

1. Click a template in the tray, or drag it onto the slab.
2. Slide it by its film until one of its rings is on a print. L is a left foot, and R a right.
3. Pull the other ring to turn it and stretch its stride, and the diamond to bend it. When it's
   nearly right it settles into place, and turns to follow the toes.

Sliders and keys do the same, and the help lists the keys. Eight slabs bring in bends, pools, broken
rock and wear, and 991 more lie downriver. A slab's address gives everyone the same one. Your work
is saved in the browser.

    stet run --watch    # serves it at http://127.0.0.1:8080
    stet test           # needs Node 22.15 or later, and Chromium
    stet prove
    stet release        # writes the site to site/dist

It's written in Stet, whose pages are experimental. It has been tried only in Chromium.

## The rules

- In a finished answer, each print is claimed by exactly one trail.
- A template may lack a print only where the rock is hidden or broken.
- Any set of trails within the animals' stride limits that explains the slab is accepted.

The brief left these open, and they were decided so:

- A trail runs right across, at one stride and along one arc, which bends by at most 8° a meter. The
  river around the slab counts as hidden rock.
- A foot claims a print if their middles are within 11 cm. It's hidden if its middle is.
- Only a print's place counts. Its toes are a clue, so a trail of another animal, or one that walks
  the other way, is accepted if it sits on the prints.
- A spare template with a foot on bare rock has to be lifted. One that lies wholly in the river is
  ignored.

## What's proved

- The verdict is "solved" exactly when every print is claimed by one trail, and every foot is on a
  print or off the bare rock. So no answer is accepted with a print left over or shared, and none is
  refused for differing from the slab's own. Working out where a trail's feet fall, whether a foot
  reaches a print, and whether a point is inside an outline are only tested.
- No trail is ever outside its animal's stride limits or bent too sharply, whether it was dragged or
  read from storage. A stride and a bend that are within the limits are kept as they were given.
- If a template settles, it's still the same animal and lacks no print. One that already lacked none
  keeps just the prints that it had. That it settles when it should is only tested.
- Every slab that's shown has an answer. That is checked each time a slab is made, and a test makes
  all 999.

## What's only tested

The page itself: dragging, touch, the keys, the tally, hints, undo, saving, two tabs at once, the
layout at six sizes, and that the animals walk when the verdict says so. The tests solve each named
slab with a pointer, and read the drawn prints, feet and outlines back. The ghosts' feet are tested
to land on their trails, but their shapes were judged by eye. Their speeds come from Alexander's
formula for trackways, with hip heights that are made up.

## The code

| In site/src | What it has |
|-|-|
| rules/ | Trails, the verdict (survey.stet), moving and settling a template, and making slabs |
| ghosts/ | The animals' bodies, and how they move as they walk |
| game.stet and the files beside it | The state, dragging, keys, hints, saving and wording |
| views/ | The drawings and the controls, each with its style sheet |

A slab is made from its number, so a change to the rhythms, the recipes or the terrain changes the
slabs under people's saved templates. A test of a few slabs is there to notice that.

The page uses Stet's look, zoomable, undo, dialog, shortcuts, tooltips and icons. It leaves out
extra/gestures, since zoomable already pans and pinches, and a template's handles need the pointer's
place and not its motion. It has no toasts, since the notebook's advice should stay until it's been
followed.
