# Reviews

## 2027-01-09, at c887704

**No bug was found.** There are five questions for the owner, below.

### What was tried

The built site was played in Chromium, by mouse, keys and touch, at widths from 320 to 1280. The
figures were checked against geometry that was written apart from the page's.

- **The best try.** 1,320 random steps in two tabs, on hats 9, 14 and 20 and a made hat, with 215
  comparisons and 85 goings back, among marks, peeks, Undo, reloads and comparisons that were called
  off. Every gap and best try agreed with a separate model. Also going back twice, from a jam and in
  the middle of a drag, playing again, and a comparison in a hidden tab.
- **Every linkage.** A separate search also finds 15,719 that can be wrapped. Each has a repair on
  the spoon's real curve, and no match for any of them strays beyond 0.10, once rounded, between
  whole degrees.
- **Saves.** Storage that's full or blocked, one hat saved twice, saves of the wrong shape, a tab
  that's come back by the Back button, and 3,000 games in the hatbox, with which a move takes 50 ms.
- **The rest.** Thirteen odd addresses, sixty fresh hats, keys under a dialog, double clicks on
  buttons that remove things, the focus, and the phone's count of checks.

### For the owner to decide

Each of these was seen, and README.md allows it. The likeliest to hurt comes first.

1. **Should a peek's question warn that it may cost the best try?** On hat 9, compare the start, and
   then spoon 9, for a best try of 1.94. Peek at the crank. The question says only "It costs one of
   this dinner's stars." After a yes the best try and its button are gone, and so is Undo, so a
   player who had moved on can't get that try's other parts back. The help mentions this. The ticket
   doesn't list a peek among the things that forget a best try. Going back could instead keep the
   peeked part and restore the rest, but then its gap wouldn't be the one that's shown.
2. **Should dinner follow the spoon's real curve on hats beyond the rack?** It's judged by straight
   lines between whole degrees. Over all 15,719 linkages, 19 moves of a pivot were found on which
   the two disagree, none of them on the rack. All but these two differ by under 0.004 of a hole:
   - Match `?code=bwbjbfspnpns` with spoon 7, and serve with the crank pivot in C6. The spoon comes
     within 0.486 of the mouth, where 0.5 feeds. The page says "Still hungry. The spoon misses the
     mouth by 0.01 holes."
   - Match `?code=bvvbqdlmvcfj` with spoon 9, and serve with the rocker pivot in J3. The spoon never
     comes nearer than 0.521, and dinner is served.
3. **Should a saved game that reads, but breaks the rules, count as damaged?** Serve hat 1 for three
   stars, and change `"link":5` to `"link":6` in the save. It opens at the repair, with no notice,
   while the rack shows 3 of 60. After the next move the rack shows 0, and nothing has been set
   aside. Serving again earns the stars back.
4. **Should a phone that's held sideways count the checks?** At 800 by 390 the workshop has no
   count, and with the crank's buttons in mid-screen, the checks are all out of sight.
5. **May a best try outlast playing again, in a tab that was away?** Compare hat 1's start, and go
   to another site. In a second tab, serve hat 1, play again and make a mark. Press Back in the
   first. It shows the new game with "Best try: 5.27 holes apart.", though the ticket says that
   playing again starts without one. The gap is still right.

### What's called proved

In a scratch copy, three slips were planted together, and `stet prove` still passed: a new game
starts with the hat's own linkage on its pegboard, a comparison turns only 36°, and the inventor
ignores rows when measuring a pivot's move. README.md called each of those rules proved, and now
says which part is. It also said that every hat's repairs are tested against the real curve, which
is true only of the twenty.

## 2027-01-09, at 54b4988

**Three bugs were found,** and the first loses stars. This review looked where the last one didn't.

### Bugs, worst first

1. **After the Back button, one damaged game can cost the whole games that were played meanwhile.**
   - *Input.* In a new browser, open `?hat=2` and mark 90°. Type `?hat=1` into the address bar, so
     that the browser keeps the first page for Back. Serve hat 1 for three stars. Take hat 3 from
     the rack, and mark 45°. Change that `[45]` to `[999]` in the save. Go back two pages, to hat 2,
     and mark 180°.
   - *Right answer.* Only hat 3 starts afresh, and the rack has 3 of 60 stars. README.md says "Every
     game whose own text is whole is kept", and that a tab never saves over a game that it hasn't
     seen, or erases one.
   - *What it did.* The rack showed 0 of 60, with no notice. After the mark, the save held only hat
     2's game. Hat 1's dinner was left only in `soup-hat.unread`, which the page doesn't offer back.
   - *Also seen* with two tabs, where the first goes to another site and comes back. The second tab
     had just opened the damaged save and shown 3 of 60. If the first tab is on hat 1 itself, its
     mark replaces the served game with its own unmatched one. After a reload it's still 0 of 60.
   - *Not seen* without the damage, or if the first tab stays open, or if it left before there was
     any save.
2. **In high-contrast mode, unearned stars look earned, and the pivots' holes can't be read.**
   - *Input.* Start Chromium with `--force-high-contrast`, or emulate `forced-colors: active`, light
     or dark. In a new browser, open `?hat=17`, and then the rack.
   - *Right answer.* The hats show no stars, and the notes give the pivots as E3 and J5, as they do
     in the usual colors.
   - *What it did.* Under "You have 0 of 60 stars", every hat but the open one had three solid
     stars, so a served hat can't be told from an unplayed one. A one-star dinner on hat 1 showed
     three as well. All four lists for the pivots' columns and rows were blank while closed.
3. **A saved game whose number is no hat's isn't always counted as damaged.** This takes an edit by
   hand, and harms no other game.
   - *Input.* Mark hat 1, change `[[1,` to `[[29501,` in the save, and reload.
   - *Right answer.* The notice shows, and the hatbox is empty. README.md says "A game whose number
     is no hat's is damaged too."
   - *What it did.* There was no notice. The hatbox listed "Tepid Toque 3504", "Homemade, 0 hidden
     parts", and its link led to "That address isn't a hat."

### For the owner to decide

**Should the notes fit a phone with large text?** On hat 17, at 390 wide with the browser's font at
24 pixels, the notes' right edge is cut off. Every peek button is partly or wholly out of sight, and
so is the end of "Flip the elbow". It's the same at 260 wide, which is that phone zoomed to 150%.
README.md promises a fit only at 390 by 800, and says nothing of the text's size.

### What else was tried

The released site was played in Chromium. None of these found a bug.

- **The workshop.** 600 drafts, against geometry that was written apart from the page's: each
  check's outcome, the angle that's blamed, the ear's miss and the list of repairs. For the 152 that
  pass, the inventor's move was a least one. Also the draft and its Undo, when another tab changes
  it while this one is on a hat or away.
- **Made hats.** 1,270 codes, ten for each choice of hidden parts, all started with the right parts
  wrong, in about 50 ms at most. A separate search found no wrappable linkage whose checks hang on
  the rounding of a last digit. "Surprise me" took at most a third of a second, at a sixth of the
  speed.
- **Damage on opening.** A save of three games was cut short, lost a character or had one changed to
  a bracket, in 668 ways. Each time the notice showed, every whole game was kept, and the save was
  set aside.
- **The hatbox.** 120 games, reached by Tab at three sizes of screen, and the last thrown away.
- **Hands and keys.** A held Enter or a double tap on a button that costs stars, quick taps on the
  rods and Undo, and a drag that leaves the picture, or meets a scroll, a pinch zoom, the right
  button or an arrow key. Also dark mode, and Back to a page that has to be loaded again.
