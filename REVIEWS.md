# Reviews

## 2027-01-09, at 0d790b6

**No bug found.**

### What was tried

- All 29,997 schools, with the rules built as a command. Each was designed in under half a second,
  and following hints won it in exactly par.
- A separate model of sight, steps, par, the map and Take back, written for this review. It agreed on
  the mappable squares of 753 schools, and on par in 251 of them. All 753 can be mapped to 100%
  before the win.
- The built page in Chromium against that model: 6,370 random keys, reloads and changes of tab, in 91
  games of all three sizes. They included 1,201 Take backs, 85 refused ones and 31 wins.
- The views before a move and after its Undo, 119 times. They differed only where a refusal had been
  on show, which Undo isn't meant to bring back.
- A win by Take back, held keys, keys in each dialog, odd school numbers, a drag that ends outside its
  view, a card of 400 rows, games of 60,000 moves, and eleven sizes of screen.
- Storage that's full, blocked or cut short, and a second tab that was frozen, slow or left and
  returned to while the first played and won.

### For the owner to decide

The games are in Village school no. 1.

1. **Take back is sometimes refused, which the ticket doesn't provide for.** This is README.md's open
   question. Two of its cases may surprise a player, since the pupils could stand where it would
   leave them.
   - D, W, up, up, down, Q. Juno's earlier square is empty and in sight, but Otis has been on it, so
     she can't go back.
   - Take the ticket's route, but stop Juno at (3, 1) on the last walk. Press S, walk Otis to (2, 1),
     and press left and then Q. That would leave them side by side with everything found, which the
     ticket calls "a win like any other". It's refused because Otis has turned. Backspace and then Q
     wins.
2. **On a phone, two thumbs at once move nobody.** At 844 by 390, with simulated touches, press one of
   Juno's buttons and one of Otis's so that the taps overlap. Both are ignored. Only a keyboard is
   promised to two players, but this layout invites them.
3. **A full storage loses moves at a reload,** as README.md says. With 50,000 of Otis's moves after
   Juno's, her second Take back didn't fit, and a reload brought the move back. The page did say that
   it couldn't save.
4. **Two tabs that move at once lose a move, with no warning,** as README.md says. That happened with
   keys up to 10 ms apart, and never at 20 ms or more. The tabs always ended up agreeing.
5. **A report card that can't be read starts again empty, with no warning.** With its saved text cut
   short, the next win left a card of that one row. The old text is kept under `report_card.unread`,
   which a player won't find. No play was seen to spoil a card.
6. **A map can be lost with no warning at 0 steps.** Walk Juno to (14, 10), and press L and then N.
   The map is still at 47%, but the dialog doesn't say that starting a school ends this game.
