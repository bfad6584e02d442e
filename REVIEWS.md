# Reviews

## 2027-01-09, at 0d790b6

**No bug found.**

### What was tried

- All 29,997 schools, with the rules built as a command. Each was designed in under half a second,
  and following hints won it in exactly par.
- A separate model of sight, steps, par, the map and Take back, written for this review. It agreed on
  the mappable squares of 753 schools, and on par in 251 of them. All 753 can be mapped to 100%
  before the win.
- The built page in Chromium against that model: 6,370 random keys, reloads and changes of tab, in 91
  games of all three sizes. They included 1,201 Take backs, 85 refused ones and 31 wins.
- The views before a move and after its Undo, 119 times. They differed only where a refusal had been
  on show, which Undo isn't meant to bring back.
- A win by Take back, held keys, keys in each dialog, odd school numbers, a drag that ends outside its
  view, a card of 400 rows, games of 60,000 moves, and eleven sizes of screen.
- Storage that's full, blocked or cut short, and a second tab that was frozen, slow or left and
  returned to while the first played and won.

### For the owner to decide

The games are in Village school no. 1.

1. **Take back is sometimes refused, which the ticket doesn't provide for.** This is README.md's open
   question. Two of its cases may surprise a player, since the pupils could stand where it would
   leave them.
   - D, W, up, up, down, Q. Juno's earlier square is empty and in sight, but Otis has been on it, so
     she can't go back.
   - Take the ticket's route, but stop Juno at (3, 1) on the last walk. Press S, walk Otis to (2, 1),
     and press left and then Q. That would leave them side by side with everything found, which the
     ticket calls "a win like any other". It's refused because Otis has turned. Backspace and then Q
     wins.
2. **On a phone, two thumbs at once move nobody.** At 844 by 390, with simulated touches, press one of
   Juno's buttons and one of Otis's so that the taps overlap. Both are ignored. Only a keyboard is
   promised to two players, but this layout invites them.
3. **A full storage loses moves at a reload,** as README.md says. With 50,000 of Otis's moves after
   Juno's, her second Take back didn't fit, and a reload brought the move back. The page did say that
   it couldn't save.
4. **Two tabs that move at once lose a move, with no warning,** as README.md says. That happened with
   keys up to 10 ms apart, and never at 20 ms or more. The tabs always ended up agreeing.
5. **A report card that can't be read starts again empty, with no warning.** With its saved text cut
   short, the next win left a card of that one row. The old text is kept under `report_card.unread`,
   which a player won't find. No play was seen to spoil a card.
6. **A map can be lost with no warning at 0 steps.** Walk Juno to (14, 10), and press L and then N.
   The map is still at 47%, but the dialog doesn't say that starting a school ends this game.

## 2027-01-09, second review, at b4c4a5c

**Two bugs found.** Both need two tabs, and a storage that was full for a moment. To fill it, a spare
key was put in the site's localStorage, and removing that key made room again. All of this is the
built page in Chromium.

### Bugs

1. **A tab that once failed to save stops keeping up, and its next move wipes out the game that was
   played in another tab.**
   - Input: in tab A, in a fresh Village school no. 1, press D. Fill the storage and press W, and the
     page says that it couldn't save. Make room. Open tab B, start Village school no. 2, and follow
     four hints, to 4 leaps and 27 steps. Go back to tab A, and turn Juno left.
   - Right answer: tab A shows no. 2 at 27 steps, and the turn is made there. README.md says "Every tab
     shows that one game, and keeps up with the others". At the least, the saved game isn't replaced
     without a warning.
   - What it did: tab A still showed no. 1 at 1 step, with its old notice. The turn saved that game
     over no. 2, and tab B changed to it. Neither tab said that a game had been lost, and neither Undo
     nor a reload brought it back.
2. **A tab that once failed to save a win saves no more wins after another tab has saved one, however
   much room there is.**
   - Input: in tab A, take the ticket's route up to its last step. Fill the storage, and press W to
     win. Make room. Open tab B, win Village school no. 2 by hints, and close that tab. In tab A, win
     no. 3 by hints, start no. 4, and reload.
   - Right answer: the card has nos. 1, 2 and 3. README.md says that a win outlasts reloads, that every
     tab shows the same card, and that one with no room is tried again at each move and each new
     school. There was room for all of those tries, and no. 3 was never short of it.
   - What it did: tab A's card showed nos. 1 and 3, and never no. 2. It went on saying that it couldn't
     save, though it was saving the game. After the reload the card had only no. 2, so an A and a Pass
     were lost. With tab B left open, no. 3 was kept and no. 1 was still lost.

### What was tried

- Saves made by four earlier builds (7b976ad, efe6a68, a9342d3 and 98316ba), with the old page left
  open beside today's. Each opened as the same game, and Take back and Undo unwound it to the start.
- 163 random schools, played to the end in the browser by hints that were often cut short. With turns,
  Undos and Undo leaps mixed in, all 62 were won at par. The other 101 had Take backs too, which can
  cost leaps. Every win went on the card, no error was logged, and no load took over 2.5 seconds.
- A full storage together with a hidden tab, a second tab, Undo leap and a new school.
- The focus on a button that becomes disabled, or outside an open dialog. Double clicks and a held
  Enter in dialogs, and canceling the card's question.
- A drag that's interrupted by a dialog, a win, a right click or a second finger. Clicks and taps near
  the edges of squares, at four pixel ratios.
- Five other keyboard layouts, Caps Lock, forced colors, and 29 sizes of screen with the largest school.

### For the owner to decide

1. **The views and the map go blank if the browser's graphics restart.** After Chromium's GPU process
   was crashed on purpose, all three were still empty six seconds later. The next move brought them
   back, and nothing was lost.
2. **Small phones have to scroll.** Upright, the page needs a height of 660, so at 375 by 553 the
   walking buttons are all below the edge. On its side it needs a width of 600, so at 568 by 320 the
   map is too. README.md says that it fits a phone, and the ticket that asked for that named only 390
   by 844, both ways up.
3. **On a Russian keyboard, the U key doesn't undo,** since commands go by their letters. Ctrl+Z works.
4. **A tab that still has the build at efe6a68 follows today's game, but can't save a move in it.** It
   says that it couldn't save. README.md expects it to save, and drop who was watching.
