# Reviews

## 2027-01-09, at c887704

**No bug was found.** There are five questions for the owner, below.

### What was tried

The built site was played in Chromium, by mouse, keys and touch, at widths from 320 to 1280. The
figures were checked against geometry that was written apart from the page's.

- **The best try.** 1,320 random steps in two tabs, on hats 9, 14 and 20 and a made hat, with 215
  comparisons and 85 goings back, among marks, peeks, Undo, reloads and comparisons that were called
  off. Every gap and best try agreed with a separate model. Also going back twice, from a jam and in
  the middle of a drag, playing again, and a comparison in a hidden tab.
- **Every linkage.** A separate search also finds 15,719 that can be wrapped. Each has a repair on
  the spoon's real curve, and no match for any of them strays beyond 0.10, once rounded, between
  whole degrees.
- **Saves.** Storage that's full or blocked, one hat saved twice, saves of the wrong shape, a tab
  that's come back by the Back button, and 3,000 games in the hatbox, with which a move takes 50 ms.
- **The rest.** Thirteen odd addresses, sixty fresh hats, keys under a dialog, double clicks on
  buttons that remove things, the focus, and the phone's count of checks.

### For the owner to decide

Each of these was seen, and README.md allows it. The likeliest to hurt comes first.

1. **Should a peek's question warn that it may cost the best try?** On hat 9, compare the start, and
   then spoon 9, for a best try of 1.94. Peek at the crank. The question says only "It costs one of
   this dinner's stars." After a yes the best try and its button are gone, and so is Undo, so a
   player who had moved on can't get that try's other parts back. The help mentions this. The ticket
   doesn't list a peek among the things that forget a best try. Going back could instead keep the
   peeked part and restore the rest, but then its gap wouldn't be the one that's shown.
2. **Should dinner follow the spoon's real curve on hats beyond the rack?** It's judged by straight
   lines between whole degrees. Over all 15,719 linkages, 19 moves of a pivot were found on which
   the two disagree, none of them on the rack. All but these two differ by under 0.004 of a hole:
   - Match `?code=bwbjbfspnpns` with spoon 7, and serve with the crank pivot in C6. The spoon comes
     within 0.486 of the mouth, where 0.5 feeds. The page says "Still hungry. The spoon misses the
     mouth by 0.01 holes."
   - Match `?code=bvvbqdlmvcfj` with spoon 9, and serve with the rocker pivot in J3. The spoon never
     comes nearer than 0.521, and dinner is served.
3. **Should a saved game that reads, but breaks the rules, count as damaged?** Serve hat 1 for three
   stars, and change `"link":5` to `"link":6` in the save. It opens at the repair, with no notice,
   while the rack shows 3 of 60. After the next move the rack shows 0, and nothing has been set
   aside. Serving again earns the stars back.
4. **Should a phone that's held sideways count the checks?** At 800 by 390 the workshop has no
   count, and with the crank's buttons in mid-screen, the checks are all out of sight.
5. **May a best try outlast playing again, in a tab that was away?** Compare hat 1's start, and go
   to another site. In a second tab, serve hat 1, play again and make a mark. Press Back in the
   first. It shows the new game with "Best try: 5.27 holes apart.", though the ticket says that
   playing again starts without one. The gap is still right.

### What's called proved

In a scratch copy, three slips were planted together, and `stet prove` still passed: a new game
starts with the hat's own linkage on its pegboard, a comparison turns only 36°, and the inventor
ignores rows when measuring a pivot's move. README.md called each of those rules proved, and now
says which part is. It also said that every hat's repairs are tested against the real curve, which
is true only of the twenty.
