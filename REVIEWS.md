# Reviews

## 2027-01-09, at 15d6f51

I found no wrong verdict, tally or count. I found two small bugs, both from pressing twice.

### Bugs

1. **A double click on "Show templates" spoils the finished answer, and that's saved.**
   - Input: at 1280x720, solve slab 1 (H four times). Double-click the middle of "Show templates".
   - Right: the templates show as they were, with 31 of 31. The player asked only to look.
   - Seen: the allosaur is bent from straight to 3.6°/m, and is "On 4 prints, 8 missing". The tally is
     19 of 31. Undo mends it, but not after a reload. The "Solved" mark stays.
   - The same happens at 1366x768, 1440x900 and 1920x1080, and on slab 7 (97 falls to 78). A double tap
     at 844x390 changes the stride instead. An upright phone, 390x800, was unharmed.
2. **A double click on a row's × lifts two templates.**
   - Input: at 1280x720, on slab 5, press H six times, for 45 of 63. Double-click the first row's ×.
   - Right: just that sauropod is lifted, for 29 of 63. A double click on "Lay it for me" does act once.
   - Seen: both sauropods are lifted, for 13 of 63. One Undo brings back only one of them.

### For the owner to decide

README.md allows each of these, but they could hurt a player.

- **A trail that's one print short looks finished, and is still counted as unfound.** On slab 7, save an
  allosaur at (664.668, 517.58), with heading 143.425, stride 182.594 and bend -1.03. Its row has a check
  mark and says "Fits 9 prints", and a nudge doesn't mend it. Yet its card shows 1 and the advice says
  "Pick another template", so the player hunts for a second allosaur. It's rare: none of 39,435 rough
  placings settled short.
- **The wrong animal can get a check mark.** On slab 13, chalk (204, 606), (489, 533), (393, 555) and
  (970, 436), and click the allosaur. It "Fits 9 prints", which are half of the hopper's, and no card's
  number moves. This happened in 33 of 25,000 tries of a wrong card. Hints mend it.
- **"Lift all templates" asks nothing, and is soon final.** On slab 5, at 56 of 63, press it, visit slab 2
  and go back. The work is gone, and there's nothing to undo.
- **Two tabs that save at the same instant can lose a move,** with no notice, even on different slabs. It
  took a script, and moves 40 ms apart were all kept.
- **A small, nearly square window leaves the slab too small to play.** It's 64 pixels wide at 320x380,
  where "Zoom in" is off the screen, and still only 156 at 412x430, which is past the README's 370.

### Tried, and found sound

- About 6,000 random steps by mouse, touch and keys in Chromium, on slabs 1, 3, 5 and 7. After each, a judge
  that I wrote apart from the program agreed on the tally, the parade, who's left, the chalk and Undo.
- 30,000 layings through chalk on a slab's own trails, over all 999 slabs. Each gave the whole trail,
  facing its toes. A search through four crowded prints took 130 ms at most in the browser.
- Two tabs, Back in the middle of a drag, leaving the site and coming back, odd addresses, scrolling from
  a slider by touch, and a save with work on all 999 slabs.
- Full storage, which shows a notice. So did a tab from before chalk, built with today's Stet: it saved
  nothing, and so didn't drop the chalk as README.md warns.
- What has to stay in sight, at 72 laptop sizes and 23 phone sizes.

Not tried: a killed browser, a screen reader, and any browser but Chromium.
