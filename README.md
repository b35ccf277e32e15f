# Inside the Soup Hat

This is a puzzle for a web browser. An inventor's hat delivers soup to its wearer's ear, and its
rods are under felt. You watch where the spoon goes, build a machine that moves the same way, and
then move one pivot so that the soup reaches the mouth.

## The machine

Every hat has the same kind of machine, a *linkage*, on a grid of holes from A1 to K6. Distances are
measured in holes.

    crank pivot ──crank── tip ──link── elbow ──handle── spoon
                                         │
                 rocker pivot ──rocker───┘

- The two **pivots** are pegs that stay in their holes.
- The **crank** is the rod that you turn, around the crank pivot. Its free end is the *tip*.
- The **link** is the rod from the tip to the elbow.
- The **rocker** is the rod from the rocker pivot to the elbow, and swings as the crank turns.
- The **elbow** is the joint where those two meet. It bends to the left or to the right.
- The **spoon** goes straight on from the link. The code calls its rod the *handle*.

Those are its seven *parts*. The inventor's notes give some of them, and the rest are *hidden*. You
work those out on a *pegboard*, which the same crank turns.

## Play a hat

Run `stet run --watch`, which needs Node 22.15 or later. Open the address that it prints, with
`?hat=1` on the end.

1. **Mark.** Set the slider under the hat to 90°, and press "Mark the spoon". The mark's gap is
   1.84, which is how far the pegboard's spoon is from the hat's at that angle.
2. **Build.** In the notes, shorten the crank to 1 and the link to 5. The gap is now 0.00. Press
   "Compare a full turn", and the felt comes off.
3. **Repair.** Drag the rocker pivot from A1 to A3.
4. **Serve.** Press "Serve dinner". You took no hint, so it earns three stars.

The *rack* has twenty hats on five shelves, from two hidden rods up to seven hidden parts. An
address such as `?hat=17` is the same hat for everyone. On a hard one, the sight lines show where
the joints must be. Each shelf also deals fresh hats, and in the workshop you can make one for a
friend.

## The rules

Each rule is listed as **proved** for every input, or as **only tested**. In short, the geometry,
the judging, the stars, the codes and resuming a saved game are proved. What's on the screen, and
when the page reads and writes its save, are only tested. A proof covers the calls that return, and
those about the page assume that it behaves as Stet's experimental model says.

### Rods

A length is a whole number from 1 to 12, and the crank stops only at whole degrees. A linkage that
can't turn fully *jams*.

**Proved,** of the floating-point code itself, rounding included:

- A linkage jams exactly when its link and rocker can't meet at an angle at the crank's farthest or
  nearest point. Lying flat is a jam, but nearly folding isn't, however fast the spoon swings.
- A linkage that jams is never driven. It keeps still, and its rods keep their lengths.
- In any other, at any angle, each rod keeps its length to a millionth of a hole, the spoon goes
  straight on from the link, and the elbow stays on its own side, clear of lying flat.
- The joints, paths and marks that are worked out for the pictures are the ones that are judged.

**Only tested:**

- The prover can't follow a sine or a cosine, so those proofs rest on a check, made on every call,
  that an angle's direction is one hole long. At every hundredth of a degree, the check passes and
  the direction is the right one.

### Hats and matches

A spoon *feeds* the ear or the mouth if it comes within half a hole, on the path as it's drawn, with
a straight line from each whole degree to the next. That can be a few hundredths from a fast spoon's
real curve, so a few hats beyond the rack refuse a bare hit, or serve a near miss.

**Proved:**

- Every hat turns fully, feeds the ear, misses the mouth, and feeds the mouth once one pivot is
  moved. A repair may still feed the ear too.
- Nothing farther than half a hole from the path is fed, and any whole degree within reach feeds.
- A linkage matches exactly when it turns fully and its gap is at most 0.10 at all 360 degrees.
  Nothing between them is judged. A gap is the distance between the spoons, to the nearest
  hundredth, and a failed match names the angle with the widest.

**Only tested,** on all twenty:

- The dealer's random search finds a hat, and always the same one for a number. Its pegboard starts
  wrong, its rods stay under the felt, and a pass between two degrees feeds.

### Moves and stars

You have eight pins to mark with. There are two kinds of hint: a *peek* gives away a hidden part and
locks it, and the inventor suggests a repair. A dinner is worth three stars, less one for each hint,
and never fewer than one. Playing a hat again starts a new game.

**Proved:**

- Only a comparison lifts the felt, exactly when it's a match. Only serving ends the game, exactly
  when the felt is off and the spoon feeds the mouth.
- The pegboard accepts every lawful change, and no other. Under the felt, that's any change to the
  hidden parts that haven't been peeked at. After a match, it's the hat with at most one pivot
  moved.
- A locked part is never wrong, and any game can still reach dinner without another hint.
- Marking, peeking and asking the inventor each change only what they're for.
- A star goes for the first peek at each hidden part under the felt, and for first asking the
  inventor during the repair, down to the last star. No other move changes the stars, and none does
  after dinner.
- No move that's added to `Game` later can lift the felt, end the game or change the stars, though
  nothing stops new code from erasing a game.
- The page gets a yes from a dialog before it takes a hint, plays a hat again or throws one away. It
  judges a match or a dinner, or makes a try, only once the crank says that its turn is over.

**Only tested:**

- That turn is a whole one, and a change to the pegboard calls it off.
- Each dialog asks the right question, and a yes is ignored if the game has changed since.
- If a match is made of other parts than the hat's, the page says so until the next change or
  reload.

### The best try

A *try* is a comparison that runs its whole turn and isn't a match. "Back to my best try" puts the
best one's parts on the pegboard as one change, and runs no comparison.

**Proved:**

- Of the tries that the page holds, the best is the one whose widest gap, to the hundredth, is
  smallest, or the earlier of two that are level. A peek rules out those that had its part wrong,
  and there's no best once the felt is off.
- The pegboard accepts the best try, this costs no star and changes no mark, and a comparison then
  gives the same gap.

**Only tested:**

- Each try is recorded, the best one's gap is shown, and the button works.
- Whenever there's a best try, a peek's question adds, after its price, "If your best try has this
  part wrong, you won't be able to go back to it." It does so even if the first try ends while it's
  open. Nothing that's asked before a peek gives away whether a part is right.
- Tries aren't saved, and each tab has its own. They're forgotten on a reload, on going to another
  hat, when the felt comes off, and when the hat is played again or thrown away. They outlast a
  visit to the workshop, and another tab's marks and changes to the pegboard. A tab that misses the
  whole of another's match, dinner and new start keeps them, since they're still true of the hat.

### Saving

The browser keeps every hat's game in one *save*, which its tabs share. Undo and the crank's angle
aren't saved, and turning the crank or failing a trial isn't a move. A game is *damaged* if its text
can't be read, or if its number is neither one of the twenty nor a code's.

**Proved:**

- A game resumes with the same pegboard, marks, hints and stage, the rack gives it the same stars,
  and the save's JSON reads back the same.
- Saving or forgetting a game leaves every other as it was, and a game beyond the rack never changes
  the rack's stars.
- Saving over a game, or erasing it, is refused unless it's the one that the tab says it last saw.
- Even a save that's been tampered with resumes as a lawful game. Whatever breaks the rules is
  dropped, with no notice, though the rack takes the save's stars on trust.
- Every game that's found in a damaged save is kept, unless the same hat has one that's at least as
  far on, and no game is made up.

**Only tested:**

- The page saves after each move, under the right hat, and knows which game it last saw even if it
  misses another tab's save. A move that's refused is dropped, and the newer game is shown.
- A page that hears of another tab's save, or comes back by Back or Forward, shows the games and
  stars that a reload would. Moves that it had no room to save last only until the save changes.
- Damage is noticed, and costs only its own hat. Every game whose own text is whole is found, even
  if the save is no longer JSON.
- A page that opens on a damaged save, hears of one or comes back to one says "Some saved games
  couldn't be read, so those hats start afresh." That goes when it comes back to a whole save, or
  at its next move, which sets the damaged save aside as `soup-hat.unread`. If the damage is to the
  game that's being played, and the page hasn't heard of it, the move saves that game whole again.
- The rack's *hatbox* lists the games of other hats from their first move, the latest begun first.
  Playing one again takes it out until its next move. A hat's name is the same for everyone, though
  about one pair in three million shares one.
- Each row of the hatbox checks that its code deals a hat, by a check that's proved to agree with
  the dealing. If not, it says "This isn't a hat.", has no link or stars, and can be thrown away.
  That isn't damage and has no notice, since checking every hat would slow the page's opening.

### Hats beyond the rack

Fresh and homemade hats are played and saved by the rules above. The address of one has a *code* of
twelve small consonants after `?code=`, which hides the parts from a glance, but not from someone
who reads the source. The workshop, at `?workshop`, has one *draft* of a hat, and six checks for it:

1. It turns fully. If not, checks 2 to 5 wait.
2. At every whole degree, the tip and the elbow are in their box under the felt, and the spoon is in
   its box between the brim and the table. Any length from 1 to 12 will do.
3. It feeds the ear.
4. It doesn't feed the mouth. If it does, check 5 waits.
5. It has a one-pivot repair.
6. At least one part is hidden.

**Proved:**

- A draft can be wrapped up exactly when it passes all six, and no code deals a hat that doesn't.
  The search for repairs finds all of them and no others.
- A code of another length is refused, and so is a good one with one character changed.
- A wrapped hat's code gives back the same linkage, hidden parts, shelf, start and repair. Nothing
  but the code goes into them, so they're the same in every browser.
- The start that's chosen has every hidden rod and pivot wrong, the parts that aren't hidden right,
  and no match. It turns, unless no such start does.
- The inventor's repair works, and no other moves a pivot less.
- A fresh hat passes the six checks, has a start that turns, and never has the linkage of one of the
  twenty.

**Only tested:**

- The twenty pass the six checks. The right check is blamed or waits, with the right words and list
  of repairs.
- The draft outlasts a reload and is the same in every tab. One that can't be read gives way to the
  first. The workshop and its keys reach no game at all.
- Undo takes back a change to a part, a tick that hides one or "Surprise me", and is cleared when
  another tab's change arrives. A surprise keeps the ticks.
- The page shows and reads the right code, whatever the order of the ticks, and says "That address
  isn't a hat." of a bad one. A few published codes and starts never change.
- The chosen start goes on the pegboard, and a pivot's move is rightly measured. That a start is
  always found was tried once, for all 15,719 linkages that can be wrapped and each choice of hidden
  parts.
- A fresh hat hides its shelf's kinds of parts, and meets the rack's other standards. One that's
  already in the hatbox is dealt again, up to twenty times.

### The screen

**Proved:**

- A dragged pivot goes to the hole on the board that's nearest to its start plus the pointer's move
  since the press, for any move of up to 1,000 holes. A slip of less than half a hole does nothing.

**Only tested:**

- The drawings, figures, controls and Undo are right, and so is the measure of a pointer's move. The
  felt hides the rods. The faces and scenery are hardly tested, and the colors only for whether they
  can be read and told apart.
- The finger that takes the wheel or a pivot keeps it until it lifts or is interrupted. Meanwhile,
  other fingers on that picture do nothing.
- Removing a mark moves the focus to the list of marks, or if none is left, to the button that marks
  the spoon. Any other button that goes once it's pressed, or is disabled while it has the focus,
  leaves the focus in its column.
- The notes give the elbow's side, even while it can be flipped. A jam is named, with advice that
  can be followed, so its loose ends may be drawn nearly touching. If a turning spoon is outside the
  pegboard's picture at any whole degree, it says "Your spoon leaves the picture." That forbids
  nothing.
- On a phone of 390 by 800, the whole pegboard and all seven rows of the notes fit together, however
  many marks there are. The marks, and the advice for a repair, go below the notes.
- So do the workshop's picture, its seven parts and a count such as "Checks passed: 5 of 6", in
  which a check that waits hasn't passed. Only a window up to 640 wide has that count, with the
  usual font, so a phone that's held sideways has none.
- Every control and its words are whole, with no overlap and no sideways scrolling, from 260 wide
  with the usual font, and from 390 wide with a font of up to 24 pixels. Where there's little room,
  a part's control goes below its name, and a shelf's label above its hats. That's tried at fourteen
  sizes, on each kind of screen and dialog.
- The page reads in the system's high-contrast colors, light or dark. The pictures keep their own
  colors, and so do the swatches, pins and key that stand for things in them. The current step is
  filled, and a mark that's hit is ringed. In any colors, an earned star is solid and an unearned
  one is hollow.

## The code

It's written in Stet, whose pages are experimental, and has been tried only in Chromium.

    stet prove --thorough             # proves the claims
    stet test --thorough --scripts    # runs the tests
    stet release                      # writes the site to site/dist

| In site/src | What's there |
|-|-|
| app.stet | The page's columns, and the claims about when it asks and judges |
| rules/ | Plain functions, with their claims: `linkage` and `motion` for the machine, `limits`, `repairs`, `milliner` and `dealer` for hats, `judge`, `game` and `tries` for play, `progress` for saves, and `checks`, `code` and `parcel` for hats beyond the rack |
| rules/proofs/ | The lemmas about jams and rounding |
| state/bench, trials | The hat that's being played and its moves, and what came of its trials |
| state/save | Reading, writing and following the save |
| state/drafting | The workshop's draft |
| state/editing | Dragging, resizing and Undo, for both the bench and the draft |
| state/, the rest | The address and following it, the crank, the keys and asking before a star is spent |
| views/ | The pictures and controls, each with its own styles |
| *.tests | The page tests, which share helpers.tests |

playing.tests plays hat 17 beside model.tests, a plain model with its own rules and geometry, and
reads back the controls, gaps and pictures after each step. The other page tests' figures were
worked out separately, by the law of cosines. The model, the `spec fn`s and the tests' words and
numbers look like copies of the code, but are kept apart so that they can't share its slips.

The scripts in test/ drive the built site in Chromium, for what a page test can't set up: a page
that's kept for Back, high contrast and the browser's font size. A new screen or dialog goes in
test/support/tour.mjs, which has it checked for fit and contrast.

It uses Stet's look, icons, dialog, tooltips, shortcuts and extra/undo, and leaves three parts that
might have fitted. The close-up frames both paths by itself, so it has no use for extra/zoomable.
The notes are a form and the hatbox has one fixed order, so extra/data_table would have nothing to
sort or filter. A verdict and the notice of a damaged save have to stay in sight, so neither is a
toast.
