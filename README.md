# Inside the Soup Hat

An inventor's hat delivers soup to its wearer's ear, and its rods are hidden under felt.

1. **Mark.** Stop the crank, and pin the spot where the spoon lands. You have eight pins.
2. **Build.** Change the rods and drag the pivots on the pegboard until its spoon follows the marks,
   and then compare a full turn. On a hard hat, the sight lines show where the joints must be.
3. **Repair.** The felt comes off. Move one pivot so that the spoon reaches the mouth.
4. **Serve** dinner. It's worth three stars, less one for each hint, and never fewer than one.

There are twenty hats, from two unknown rods up to a machine about which you're told nothing. The
browser keeps your progress, and an address such as `?hat=17` is the same hat for everyone. Each
shelf of the rack also deals fresh hats, and in the workshop you can make one for a friend.

It's written in Stet, whose pages are experimental. It has been tried only in Chromium.

    stet run --watch                  # serves it, with Node 22.15 or later
    stet prove --thorough
    stet test --thorough --scripts
    stet release                      # writes the site to site/dist

## The rules, and how they're kept

Distances are measured in holes of the pegboard. The crank stops only at whole degrees.

**Rods have whole-number lengths, and never stretch or flip in midturn.** A length is an integer
from 1 to 12. These are proved of the floating-point code itself, rounding included:

- A linkage is said to jam exactly when its link and rocker can't meet at an angle at the crank's
  farthest or nearest point. Lying flat counts as a jam. One that jams is never driven.
- In any other, wherever the crank points, each rod keeps its length to a millionth of a hole, the
  handle goes straight on from the link, and the elbow stays on its own side, clear of lying flat.
- The joints, paths and marks that are worked out for the pictures are the ones that are judged. A
  linkage that jams keeps still, and its rods keep their lengths too.

The prover can't follow a sine or a cosine. So these proofs rest on a check, made on every call,
that a direction worked out from an angle is one hole long. That it passes, and that the direction
is the right one, are only tested, at every hundredth of a degree.

A linkage that nearly folds isn't a jam, however fast its spoon swings. A jam's loose ends may be
drawn nearly touching, since the jam is named.

**Every hat dealt can complete a turn, and has a one-pivot repair.** The dealer tries linkages at
random, and checks each one. It's proved that no hat can exist unless it turns fully, feeds the ear,
misses the mouth, and feeds the mouth once one pivot is moved. A repair may still feed the ear, so
long as it reaches the mouth. That the search finds a hat, that its pegboard starts wrong and that
its rods stay under the felt are only tested, on all twenty.

To feed is to come within half a hole, anywhere on the path as it's drawn, with a straight line from
each whole degree to the next. It's proved that nothing farther from that path counts, and that any
whole degree within reach does. That a pass between two degrees counts is only tested, on the
twenty. The straight lines can be a few hundredths of a hole from a fast spoon's real curve, so on a
few hats beyond the rack, a spoon that barely reaches the mouth is refused, or a near miss is
served.

**Matches are judged by the spoon's position around the whole turn.** It's proved that a linkage
matches exactly when it turns fully and its gap from the hat's spoon is at most 0.10 at all 360
degrees, that a gap is the distance between the spoons to the nearest hundredth, and that a failed
match names the angle with the widest gap. A match isn't judged between whole degrees.

**The game can't be skipped or spoiled.** These are proved:

- Only a comparison lifts the felt, and it does so exactly when it's a match. Only serving ends the
  game, and it does so exactly when the felt is off and the spoon reaches the mouth.
- The pegboard accepts every lawful change, and no other. Under the felt, that's any change to the
  secret parts that haven't been peeked at. After a match, it's the hat with at most one pivot
  moved.
- A locked part is never wrong, and any game can still be played to dinner without another hint.
- Marking, peeking and asking the inventor each change only what they're for.

**A star is lost only for a hint.** It's proved that the first peek at a secret part under the felt
costs one star, as does first asking the inventor during the repair, down to the last star. No other
move changes the stars, and none does after dinner. Playing a hat again starts a new game.

The proofs also stop any move that's added to `Game` later from lifting the felt, ending the game or
changing the stars. None stops new code from erasing a game.

**The page asks before a hint, and turns the crank before a verdict.** It's proved that it gets a
yes from a dialog before it takes a hint or breaks a hat again. It's also proved that it judges a
match or a dinner, or makes a try, only once the crank says that its turn is over. That the turn is
a whole one, that a change to the pegboard calls it off, what the dialog asks, and that a yes is
ignored if the game has changed since are only tested.

**The best try can be gone back to.** A try is a comparison that runs its whole turn and isn't a
match. The best is the one whose widest gap, as it's shown, is smallest, and of two that are level,
the earlier. "Back to my best try" puts its parts on the pegboard as one change, and runs no
comparison.

- A peek locks a part, and a locked part is never wrong. So a peek rules out the tries that had that
  part wrong, and the best of the others is shown, if there are any.
- Whenever there's a best try, a peek's question adds, after its price, "If your best try has this
  part wrong, you won't be able to go back to it." That's so even if the first try ends while the
  question is open. Nothing that's asked before a peek gives away whether a part is right.
- Tries aren't saved, and each tab has its own. They're forgotten on a reload, on going to another
  hat, when the felt comes off, and when the hat is played again or thrown away. They outlast a
  visit to the workshop, and another tab's marks and changes to the pegboard. A tab that misses the
  whole of another's match, dinner and new start keeps its tries, which are still true of the hat.

It's proved that the best is rightly chosen from the tries that the page holds, and that there's
none once the felt is off. It's also proved that the pegboard accepts it, that this costs no star
and changes no mark, and that a comparison then gives the same gap. Recording and forgetting the
tries, showing the gap, a peek's question and the button itself are only tested.

**A saved game comes back as it was left.** It's proved that a saved game resumes with the same
pegboard, marks, hints and stage, that the rack gives it the same stars, that the other hats' games
are untouched, and that the save's JSON reads back the same. Undo and the crank's angle aren't
saved. That the page saves after each move, and that a hat's number always deals the same hat, are
only tested.

A tab never saves over a game that it hasn't seen, or erases one. Its move is dropped, and it shows
the newer game. That refusal is proved. That each tab knows which game it last saw, and keeps in
step even if it misses another's save, is only tested.

It's proved that even a save that's been tampered with resumes as a lawful game. Whatever in it
breaks the rules is dropped, with no notice. The rack takes a save's stars on trust.

**A damaged game costs only its own hat, however a page came to be open.** Every game whose own text
is whole is kept, even if the save is no longer JSON. If two games bear one hat's number, the one
that has got further is kept. A game is damaged too if its number is neither one of the twenty nor
a code's. For a code that deals no hat, see the hatbox, below.

- A page that comes back by Back or Forward, or hears of another tab's save, shows the games and
  stars that a reload would. Moves that it had no room to save last only until the save changes.
- A page that opens on a damaged save, comes back to one or hears of one says "Some saved games
  couldn't be read, so those hats start afresh." The notice goes if the page comes back to a whole
  save, or else at its next move, which turning the crank or failing a trial isn't.
- That move sets the damaged save aside, as `soup-hat.unread`. If the damage is to the very game
  that's being played, and the page hasn't heard of it, the move saves that game whole again.

It's proved that every game that's found in a damaged save is kept, unless the same hat has one
that's at least as far on, and that no game is made up. Noticing the damage, finding the games,
coming back, the notice and the setting aside are only tested.

**A dragged pivot keeps its distance from the pointer.** It goes to the hole on the board that's
nearest to where it started, plus however far the pointer has moved since the press. That's proved
for any move of up to 1,000 holes, and so is that a slip of less than half a hole leaves it where it
was. Measuring the pointer's move is only tested.

**The finger that takes the wheel or a pivot keeps it,** until it lifts or is interrupted.
Meanwhile, other fingers on that picture do nothing.

**Removing a mark keeps the keyboard's place.** The focus goes to the list of marks, or if none is
left, to the button that marks the spoon. Any other button that goes once it's pressed, or is
disabled while it has the focus, leaves the focus in its column.

**The pegboard shows what a change has done.**

- The notes say which side the elbow is on, even while it can be flipped.
- If the linkage turns, and its spoon is outside the pegboard's picture at any whole degree, the
  picture says "Your spoon leaves the picture." That forbids nothing.
- On a phone of 390 by 800, the whole picture and all seven rows of the notes fit on the screen
  together, however many marks there are. The marks, and the advice for a repair, go below the
  notes. The workshop's picture and its seven parts fit together in the same way, along with a count
  such as "Checks passed: 5 of 6", which only a phone shows. A check that waits hasn't passed.

**Every control and its words are whole,** with no overlap and no sideways scrolling, from 260 wide
with the usual font, and from 390 wide with a font of up to 24 pixels. Where there's little room, a
part's control goes below its name, and a shelf's label above its hats. That's tested at fourteen
sizes, on each kind of screen and dialog.

**The page reads in the system's high-contrast colors,** light or dark. The pictures keep their own
colors, and so do the swatches, pins and key that stand for things in them. The current step is
filled, and a mark that's hit is ringed. In any colors, an earned star is solid and an unearned one
is hollow.

**Everything on the screen is only tested:** the drawings, the figures, the controls, dragging,
undo, second fingers, the focus, the fit on a phone, that the spoon is said to leave the picture,
that a jam's advice can be followed, and that the felt hides the rods. playing.tests plays hat 17
beside a plain model that has its own rules and geometry, and after each step reads back the
controls, the gaps, and the rods, pins and rings in the pictures. The other page tests' figures were
worked out separately, by the law of cosines. The faces and scenery are hardly tested at all, and
the colors only for whether they can be read and told apart.

A proof covers the calls that return, and those about handlers assume that Stet's pages behave as
its experimental model says.

## Hats beyond the rack

**The workshop,** at `?workshop`, has one draft, which outlasts a reload and is the same in every
tab. Undo takes back a change to a part, a tick or a surprise, and is cleared when another tab's
change arrives. A surprise keeps the ticks. A saved draft that can't be read gives way to the first.
There are six checks:

1. It turns fully. If not, checks 2 to 5 wait.
2. At every whole degree, the crank's tip and the elbow are in the dealer's box under the felt, and
   the spoon is in its box between the brim and the table. Any length from 1 to 12 will do.
3. It feeds the ear.
4. It doesn't feed the mouth. If it does, check 5 waits.
5. It has a one-pivot repair.
6. At least one part is hidden.

It's proved that a draft can be wrapped exactly when it passes all six, and that the search for
repairs finds all of them and no others. Which check is blamed or waits, its words, the repairs that
it lists, and a phone's count of the checks are only tested.

**Whatever an address says, it only ever deals a hat that passes the six checks.** That's proved of
every code, and tested for the twenty. A code is the twelve small consonants after `?code=`. It's
proved that one of any other length is refused, and so is a good one with one character changed.
The page then says "That address isn't a hat." A code hides the parts from a glance, and not from
someone who reads the source.

**A wrapped hat's address gives exactly that hat and those hidden parts, with the same start, in
every browser.** It's proved that its code gives back the same linkage, hidden parts, shelf, start
and repair. Nothing but the code goes into them. That the page shows and reads that code, that the
order of the ticks makes no difference, and that a few published codes and starts never change are
only tested.

**These hats are played by the rack's rules,** so all that's said above of a game and its save holds
for them too. If a match is made of other parts than the hat's, the page says so until the next
change or reload.

- The pegboard starts with every hidden rod and pivot wrong, the parts that aren't hidden right, and
  no match. It turns, unless no such start does. That's proved of the start that's chosen, and
  putting it on the pegboard is only tested. That some start is always found isn't proved, but it
  was tried once for all 15,719 linkages that can be wrapped, with each choice of hidden parts.
- The inventor suggests a repair that moves a pivot least. It's proved that the repair works, and
  that no other has a shorter move. Measuring a move is only tested.

**A fresh hat** is proved to pass the six checks, to have a start that turns, and never to have the
linkage of one of the twenty. That it hides its shelf's kinds of parts and meets the rack's other
standards is only tested. One that's already in the hatbox is dealt again, up to twenty times.

**The hatbox** lists these games from their first move, the latest begun first. Each hat has a name
that's the same for everyone, though about one pair in three million shares one. Playing a hat again
takes it out until its next move. It's proved that a hat is thrown away only after a yes in a
dialog. The order, the names, and that a yes is ignored if the game has changed since the question
are only tested.

**The hatbox never offers a game whose address deals no hat.** Its row says "This isn't a hat.", has
no link and no stars, and can be thrown away. Such a game isn't counted as damaged, and there's no
notice, since checking every hat would slow the page's opening. It's proved that the check agrees
with what the game's code deals. That each row makes the check is only tested.

**Nothing done with a draft or with one of these hats changes another hat's game or stars.** It's
proved that saving or forgetting one of these games leaves every other game as it was, and the
rack's stars too. That the page names the right game, and that the workshop and its keys reach no
game at all, are only tested.

## The code

| In site/src | |
|-|-|
| rules/ | Linkages, the dealer, the judge, the game, the tries, the checks and the codes, as plain functions with their claims |
| rules/proofs/ | The lemmas about rounding |
| state/ | The address, the crank, the workbench, the draft, the keys and asking before a star is spent |
| views/ | The pictures and controls, each with its own styles |
| *.tests | The page tests, and the plain model that some compare the page with |

The scripts in test/ drive the built site in Chromium, for what a page test can't set up: a page
that's kept for Back, high contrast and the browser's font size. A new screen or dialog goes in
test/support/tour.mjs, which has it checked for fit and contrast.

It uses Stet's look, icons, dialog, tooltips, shortcuts and extra/undo. It leaves three parts that
might have fitted. The close-up frames both paths by itself, so it has no use for the panning of
extra/zoomable. The notes are a form of seven controls, with nothing for extra/data_table to sort or
filter, and the hatbox is a list of links in one fixed order. A verdict has to stay in sight while
you act on it, and so does the notice of a damaged save, so neither is a toast.
