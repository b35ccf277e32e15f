# Inside the Soup Hat

An inventor's hat delivers soup to its wearer's ear, and its rods are hidden under felt.

1. **Mark.** Stop the crank, and pin the spot where the spoon lands. You have eight pins.
2. **Build.** Change the rods and drag the pivots on the pegboard until its spoon follows the marks,
   and then compare a full turn. On a hard hat, the sight lines show where the joints must be.
3. **Repair.** The felt comes off. Move one pivot so that the spoon reaches the mouth.
4. **Serve** dinner. It's worth three stars, less one for each hint, and never fewer than one.

There are twenty hats, from two unknown rods up to a machine about which you're told nothing. The
browser keeps your progress, and an address such as `?hat=17` is the same hat for everyone.

It's written in Stet, whose pages are experimental. It has been tried only in Chromium.

    stet run --watch                  # serves it, with Node 22.15 or later
    stet prove --thorough
    stet test --thorough --scripts
    stet release                      # writes the site to site/dist

## The rules, and how they're kept

Distances are measured in holes of the pegboard. The crank stops only at whole degrees.

**Rods have whole-number lengths, and never stretch or flip in midturn.** A length is an integer
from 1 to 12. It's proved that the spoon's path is only ever worked out for a linkage that passes
an exact test for jams. It's also proved that in such a linkage the link and the rocker always meet
at an angle, and never lie flat, which is the only place where they could flip. That proof covers
every position of the crank's tip that has rational coordinates. A linkage that jams is drawn
still, with its elbow unpinned.

The floating-point geometry that places the joints is only tested: each rod keeps its length to a
billionth of a hole, and the elbow keeps to its side. That the test for jams refuses no good
linkage is only tested too. The proofs below take the spoon's position from that geometry.

**Every hat dealt can complete a turn, and has a one-pivot repair.** The dealer tries linkages at
random, and checks each one. It's proved that no hat can exist unless it turns fully, feeds the ear,
misses the mouth, and feeds the mouth once one pivot is moved. To feed is to come within half a
hole. That the search finds a hat is only tested, by playing all twenty through to dinner.

**Matches are judged by the spoon's position around the whole turn.** It's proved that a linkage
matches exactly when it turns fully and its gap from the hat's spoon is at most 0.10 at all 360
degrees, and that a failed match names the angle with the widest gap. Measuring a gap, which is
rounded to a hundredth, is only tested.

**The game can't be skipped or spoiled.** It's proved that a locked part is never wrong, that a
comparison lifts the felt exactly when it's a match, that the pegboard then differs from the hat
by at most one pivot, and that dinner is served only if the spoon reaches the mouth.

Everything on the screen is only tested: the drawings, the figures, dragging, undo, stars and saving.
The page tests' coordinates and gaps were worked out separately, by the law of cosines. A saved game
is replayed through the rules, but the rack takes its stars from the save on trust.

## The code

| In site/src | |
|-|-|
| rules/ | Linkages, the dealer, the judge and the game, as plain functions with their claims |
| state/ | The crank, the workbench and the keys |
| views/ | The pictures and controls, each with its own styles |
| *.tests | The page tests |

It uses Stet's look, icons, dialog, tooltips, shortcuts and extra/undo. It leaves three parts that
might have fitted. The close-up frames both paths by itself, so it has no use for the panning of
extra/zoomable. The notes are a form of seven controls, with nothing for extra/data_table to sort or
filter. A verdict has to stay in sight while you act on it, so it isn't a toast.
