# Reviews

## 2027-01-09, at 15d6f51

I found no wrong verdict, tally or count. I found two small bugs, both from pressing twice.

### Bugs

1. **A double click on "Show templates" spoils the finished answer, and that's saved.**
   - Input: at 1280x720, solve slab 1 (H four times). Double-click the middle of "Show templates".
   - Right: the templates show as they were, with 31 of 31. The player asked only to look.
   - Seen: the allosaur is bent from straight to 3.6°/m, and is "On 4 prints, 8 missing". The tally is
     19 of 31. Undo mends it, but not after a reload. The "Solved" mark stays.
   - The same happens at 1366x768, 1440x900 and 1920x1080, and on slab 7 (97 falls to 78). A double tap
     at 844x390 changes the stride instead. An upright phone, 390x800, was unharmed.
2. **A double click on a row's × lifts two templates.**
   - Input: at 1280x720, on slab 5, press H six times, for 45 of 63. Double-click the first row's ×.
   - Right: just that sauropod is lifted, for 29 of 63. A double click on "Lay it for me" does act once.
   - Seen: both sauropods are lifted, for 13 of 63. One Undo brings back only one of them.

### For the owner to decide

README.md allows each of these, but they could hurt a player.

- **A trail that's one print short looks finished, and is still counted as unfound.** On slab 7, save an
  allosaur at (664.668, 517.58), with heading 143.425, stride 182.594 and bend -1.03. Its row has a check
  mark and says "Fits 9 prints", and a nudge doesn't mend it. Yet its card shows 1 and the advice says
  "Pick another template", so the player hunts for a second allosaur. It's rare: none of 39,435 rough
  placings settled short.
- **The wrong animal can get a check mark.** On slab 13, chalk (204, 606), (489, 533), (393, 555) and
  (970, 436), and click the allosaur. It "Fits 9 prints", which are half of the hopper's, and no card's
  number moves. This happened in 33 of 25,000 tries of a wrong card. Hints mend it.
- **"Lift all templates" asks nothing, and is soon final.** On slab 5, at 56 of 63, press it, visit slab 2
  and go back. The work is gone, and there's nothing to undo.
- **Two tabs that save at the same instant can lose a move,** with no notice, even on different slabs. It
  took a script, and moves 40 ms apart were all kept.
- **A small, nearly square window leaves the slab too small to play.** It's 64 pixels wide at 320x380,
  where "Zoom in" is off the screen, and still only 156 at 412x430, which is past the README's 370.

### Tried, and found sound

- About 6,000 random steps by mouse, touch and keys in Chromium, on slabs 1, 3, 5 and 7. After each, a judge
  that I wrote apart from the program agreed on the tally, the parade, who's left, the chalk and Undo.
- 30,000 layings through chalk on a slab's own trails, over all 999 slabs. Each gave the whole trail,
  facing its toes. A search through four crowded prints took 130 ms at most in the browser.
- Two tabs, Back in the middle of a drag, leaving the site and coming back, odd addresses, scrolling from
  a slider by touch, and a save with work on all 999 slabs.
- Full storage, which shows a notice. So did a tab from before chalk, built with today's Stet: it saved
  nothing, and so didn't drop the chalk as README.md warns.
- What has to stay in sight, at 72 laptop sizes and 23 phone sizes.

Not tried: a killed browser, a screen reader, and any browser but Chromium.

## 2027-01-09, again, at 2ef9eee

This looked where the review above didn't. The code hasn't changed, so that review's two bugs still
stand. I found no wrong verdict, tally or count, and three more bugs, all seen in Chromium.

### Bugs

1. **A pinch that begins on a found trail drags it off its prints and doesn't zoom, and that's saved.**
   - Input: on a touch screen at 390x800, on slab 1, tap "Hint" and "Lay it for me", for 12 of 31. Put one
     finger on the allosaur's foot at pixel (171, 333), and another at (221, 283) 10 ms later. Spread
     them, by 48 pixels each across and 48 up or down.
   - Right: the slab zooms, and the trail stays. The same pinch does just that on bare rock, or with chalk
     in hand. The player asked only to look closer, and had no template in hand.
   - Seen: there's no zoom. The allosaur is "On 0 prints, 12 missing", and the tally is 0 of 31. Undo can
     mend it, but not after a reload. It also happens if it's the second finger that lands on the foot.
   - It's common on a crowded slab. On slab 7, with five trails found, 12 of 40 pinches at random places
     each knocked a trail off.
2. **A ring that waits at the scene's edge makes its template jump at the slightest pull.**
   - Input: at 1280x720, on slab 56, press H six times and N three times, for 58 of 85 with the iguanodon
     in hand. Press its R ring, at pixel (422, 568), move one pixel to the right, and let go.
   - Right: it stays on its prints, as it does when the same is done to its L ring. One pixel is 1.5 cm,
     and the README says that a template that's nearly right settles into place.
   - Seen: its stride goes from 1.21 m to 1.12 m, and it turns by 3°. It's "On 6 prints, 7 missing", and
     the tally is 45 of 85. That's saved.
   - It's rare. By the rules alone, such a pull spoils 17 of the 5,000 trails that hints lay, as on slabs
     134, 136 and 149. None is on the first eight slabs, and no ring that's on its own foot did it.
3. **In a high-contrast theme, the row of the template in hand has no name.**
   - Input: with forced colors on (I used Chromium's emulation), on slab 5, press H four times and then N.
   - Right: the row says "Sauropod", as the other row does.
   - Seen: the name is white on white in a light theme, and black on black in a dark one.

### For the owner to decide

- **A double click on "Hint" gives the whole trail away.** It counts as asking twice, by mouse or by touch,
  so the player never gets to use the four marks. On slab 1, two double clicks solve the slab, and its
  "Solved" mark stays after Undo.
- **A double click on a card, with chalk, also lays a loose template.** On slab 1, press H twice, chalk
  (275, 632), (482, 533), (762, 455) and (969, 357), and double-click the iguanodon. The tally is 31 of 31,
  but no animals walk, and the advice is to slide the spare onto a trail.
- **A killed browser does lose moves,** as Limits says. Killed 1 second after two trails were laid, it lost
  both. After 10 seconds, or on an ordinary quit, it kept them.

### Tried, and found sound

- 2,520 random steps with up to three fingers or two mouse buttons, with keys, canceled touches and the
  screen turned in mid-drag. After each run of 70, no drag was stuck, a tap still chalked, and a new tab
  showed the same work.
- 12,205 layings through chalk on slabs 1 to 200, by each four prints in a row of a trail and by all of its
  prints. On half the slabs, the earlier trails were already found. Each gave the whole trail.
- 1,404 runs of 24 steps of a key's or a slider's size, away from a found trail. None kept snapping back.
- Keys behind both dialogs, Enter held on "Hint" and on a card, a capital H, long presses with chalk, and
  Escape during a drag from the tray or on a slider.
- Double clicks on the dialogs' buttons, two of the shelf's cards and "Next slab", and 100 templates on a slab.
- Playing on with storage blocked or full, which keeps the work until the page is left. A frozen tab, and
  storage cleared from another tab.
- Tabbing through the shelf's list, and the names and descriptions in Chromium's accessibility tree.
- A default font of 20 or 24 pixels. All that I noticed is that a phone's page can then be wider than its
  screen, as 398 pixels at 390.

Not tried: a real phone, a real screen reader, and any browser but Chromium.
