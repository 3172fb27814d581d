# Patience on a Wet Floor

This is a patience game that's played on a web page. You're locked in a house that leaks, and the
puddle washes the suits and then the ranks off your cards, which makes them more useful just before
it ruins them. You rescue runs of six cards to open three doors with one pack, or you play a single
room.

It's written in Stet, a language whose compiler proves claims about the code. The rules of play are
[proved](#whats-proved), and the page that shows them is [only tested](#whats-only-tested). Stet's
pages are experimental, and this one has only been tried in Chromium.

## Running it

You need Stet, and Node 22.15 or later. The tests also need Chromium. Run these in this folder.

    stet run --watch    # serves the game at http://127.0.0.1:8080
    stet test           # runs the tests
    stet test --scripts # also crashes Chromium's graphics, to see that the picture comes back
    stet prove          # proves the claims
    stet release        # writes the site to site/dist

Drag a card to a tile, or click it and then the tile. Click the deck to draw. The arrow keys and
Enter do the same, Z takes back a slip, and `?` shows the rules and the other keys. The game is
saved after every move. "New game" offers a house or a single room, each random, today's, or by
number, so that a friend can play yours.

## Your first run

Start the game with this command, and open http://127.0.0.1:8080.

    stet run

A first visit opens the cellar of house 1. If you've played before, choose "New game" and "House",
type 1, and press "Deal".

Each tile has its name and its height in a corner. The name is a letter for its column, from A on
the left to E, and a number for its row, from 1 at the wall to 4. So C1 is the middle tile by the
wall. The leak is beside it on D1, and the 8♦ tops the pile on D3. Make these five moves, and read
the status line below the floor after each.

| Lay | From | On | The status line says |
|-|-|-|-|
| the 7♣ | your hand | D3 | C1 floods in 2 moves. |
| the 6♥ | C1 | D3 | C1 floods in 1 move. |
| the 5♣ | C3 | D3 | C1 is under water. 2 cards went damp. C2 floods in 3 moves. |
| the 9♥ | A1 | E2 | Last chance for 2 soaked cards! |
| both blue cards, by the one underneath | C1 | D3 | Run rescued, for 80 points. C2 floods in 1 move. |

The fourth move gives the two cards on C1 time to soak, so that they fit anywhere and can finish the
run. The header now shows a score of 80, and 1 of 3 runs. The six cards hang on the **washing line**
along the wall, where every rescued run stays out of the water, and one of the door's bolts has slid
back.

## The rules

### In every room

- The floor has 20 tiles, of heights from 0 to 9. Twelve get a pile of three cards, face up. Four
  cards go to your hand, and the rest stay in the deck.
- A **run** goes down by one in alternating colors, from any rank. Aces are low. A complete run is
  six cards, and it's rescued to the washing line as soon as it tops a pile.
- A **move** is to lay a card from your hand or the floor, with any that lie on it, or to draw until
  you hold four. A run can go on a card that it fits, even in the water. Anything can go on a bare
  tile that isn't flooded.
- **The water** spreads with every move. It takes three to cover the lowest tile that shares a side
  with the puddle. A tie goes to the first tile in reading order.
- Each card on a flooded tile then gets one stage wetter. A **damp** card fits either color. A
  **soaked** card fits on any card, and any card fits on it. **Pulp** drops out of its pile.
- A run that your move completes is rescued before the water gets to it. The water can complete one
  too.
- **The door** opens when it has its runs. The move that opens it still gets the water's turn. A
  single room's door needs eight, so you can sacrifice four cards and still get out.
- A run **scores** 40, plus 10 for each dry card and 5 for each damp one, even if it's more than the
  door needs. An opened door adds 25 for each tile that isn't flooded.
- You're **stuck** when the door is shut and there's no move or draw left. If too few cards remain
  for a run, "Out of cards" sums up the game though a move is left, and lets you play on.
- While you hold a card, each tile that will take it tells of the whole move. **"Pulps"** counts
  every card that it would pulp, anywhere on the floor. **"Run"** adds up the points of every run
  that it would rescue, without the door's bonus. **"Dead end"** means that it would leave you
  stuck, and is still allowed. The tile's color follows its words. A draw gets no warning.

### Taking back

- **"Take back"**, or Z, works just when your last move in this room was a lay that rescued no run
  and made no card wetter, anywhere on the floor, and you haven't taken back since. So it never
  dries a card or takes back a draw or "Go on", and you must make another lay to use it again.
- The lay's cards return to their pile in order, or to their place in the hand. It no longer counts
  as a move, so the water goes back by one, and leaves any bare tile that the lay flooded. Any card
  that you're holding is put back.
- It isn't a move, and being stuck doesn't prevent it. Z works while the summary is open too.
- It's free. It never changes the deck, the score, your best or the count of hints.
- When it can't be used, the button is dimmed. Pressing that or Z changes nothing but the status
  line, which says why.
- Reloads and other tabs agree on whether you can take back.

### The house

- It has **three rooms**: the cellar, the kitchen and the hall. Their doors need 3, 5 and 7 runs, so
  ten cards can be spared in all. You're told when the eleventh is pulped, and can play on. From
  then on, the page shows "Too few cards to win" in place of the cards to spare.
- The cellar of house N is deal N. The other two rooms have their own floors and shuffles. The same
  number and moves always give the same house.
- **"Go on"** deals the next room, with a one-tile puddle and an empty washing line. It isn't a
  move. It's in the summary, which is the dialog that comes up as a room ends, and it's beside the
  status line whenever that's closed.
- **The pack** that enters a room is every card that isn't pulp, once, exactly as wet as it was.
  Pulp stays behind. No card recovers, and no pulp returns, anywhere in a house.
- A short pack shortens the deck. Below 40 cards, the hand gets four, and the twelve piles share the
  rest as evenly as they can.
- **You win** at the hall's door. The house also ends when you're stuck, or when a door opens and
  too few cards remain for the next: 30 for the kitchen, or 42 for the hall. That isn't called
  stuck.
- "Try again" starts from the cellar, with a dry pack. No later room can be restarted alone.
- Score and Pulped cover the whole house. Runs and the bolts follow this room's door, so Runs can
  read "4 of 3".

### Hints, best scores and saves

- Hints are free. They aim for this room's door, and don't peek at the deck. "Copy result" counts
  them, if you took any. The same hint isn't counted twice, unless you've tried a move, taken one
  back or reloaded in between.
- A hint is never a dead end while you can draw, or make a lay that isn't one, even if the dead end
  rescues a run. If only dead ends are left, it suggests one.
- Hints look only three moves ahead, so they don't find every win. A draw never counts as a dead
  end, so one that's suggested can still leave you stuck.
- Houses have one best score, and single rooms another. From its first hint, the rest of a game or a
  house doesn't count toward it, though a best that was set before the hint stands. A deal or a
  house that's played again counts afresh, with its hints forgotten.
- No deal or house is checked as it's dealt, so one may not be winnable.
- A first visit, or a save that can't be read, opens house 1. A save that breaks the rules, by a
  move or by going on, starts its deal over, or its house from the cellar, and doesn't say why.
- An older save still opens, and its last lay can be taken back by the usual rule. One from before
  there were houses is a single room, and the best score from then is the single rooms'.
- Tabs share one game, so a new game in any replaces it in all. A tab that has missed another's save
  shows the newer game in place of the move, hint, "Take back" or "Go on" that you ask for.

### Stray taps

- A tap, a click or a drag is called off if a dialog opens or closes before you let go. One on the
  cards is also called off if a move is made or taken back.
- A tap or a click that begins in a summary's first half second does nothing, however long it's
  held. It neither presses a button nor closes the summary. The keys work at once, and once one has
  closed the summary, the next tap counts.
- That half second starts when the summary appears, even if it has waited behind another dialog.
  It's counted to when the page hears of a press, so on a page that lags, an early tap can still
  count. One that began at 28 ms has dealt a new game, when the page heard of it at 754 ms.

## Known limits

- One slip can be final. A stray tap on "Hint" stops the game counting toward your best, and Enter
  twice on "New game" replaces the game.
- The "Stuck" summary doesn't mention "Take back", and a summary that you've closed only comes back
  with a reload, or when the game ends in another way.
- A best score that's set while the browser's storage is full can be lost.
- On a phone, a tile's caption can cover its flood countdown. On one that's held sideways, a pile
  can cover its tile's name and height.
- A long status line has to be scrolled on a small phone, and a screen that's under 320 pixels high
  can cut it off. With text at 150%, the page is wider than a phone of 360 pixels.
- A screen reader isn't told of a tile's caption, such as "Dead end".
- The letter keys do nothing on a Russian keyboard layout, though the toolbar still works.

## What's proved

These hold for every position and every move. They're about the answers that the game works out.
That the page asks for the right answer, and then shows and saves it, is only tested.

- **Moves.** A move is made just when the rules allow it, and one that's refused changes nothing.
  Its cards end up on the tile or in the hand, in order. Two cards fit just as the rules say. The
  reason that's worked out for refusing a move is true of it, though its wording is only tested.
- **Wetting.** A new game starts dry. Once a move's runs are rescued, each card in the water gets
  one stage wetter, and no other card changes. So none recovers or skips a stage, and none is harmed
  in the hand, in the deck, on a dry tile or once it's rescued.
- **Pulp and runs.** All pulp drops out of its pile, and nothing else does. Every run of six that
  tops a pile is rescued, both before the water's turn and after it, and nothing else is. Pulp never
  comes back, and a rescued run stays on the washing line for the rest of its room.
- **The pack.** Each of the 52 cards is in exactly one place, and no pulp is in play. The pack that
  enters a room is just the one that left the last, exactly as wet.
- **Doors.** A door is open just when it has its 8, 3, 5 or 7 runs. You can go on just when the
  cellar's is open with at most 22 cards pulped, or the kitchen's with at most 10. That leads to the
  next room in order, with a one-tile puddle and no runs rescued. The cards to spare are ten less
  those pulped.
- **The water.** The puddle starts on one tile and is in one piece, and no move shrinks it. Every
  third move it takes the lowest tile that shares a side with it, until the floor is covered. A tie
  goes to the first in reading order. It doesn't cross a corner, or wrap round to the next row.
- **Stuck or out.** You're stuck just when this room's door is shut and the rules allow no move or
  draw. You win just when a single room's door or the hall's is open.
- **The score** is as the rules say, in all and for each run. It never falls, and it rises just when
  a run is rescued. Going on changes neither the total nor the count of hints.
- **The best score** that a game earns is the higher of the old best and its own score. Once a hint
  has been counted, it's the old best. That each kind of game keeps its own best, and that only a
  move changes the one that's kept, is only tested.
- **Taking back** works just when the room's last move was a lay that rescued no run and made no
  card wetter, and nothing has been taken back since. It restores the whole position, water and all,
  or else changes nothing. No card is lost, doubled or dried. The deck, the rescued runs, the score,
  the best that the game earns and the count of hints stay as they were. The reason that it gives
  for refusing is only tested.
- **A hint** is a legal move, and there's one whenever a move is left. It's a dead end, a lay that
  leaves you stuck, only when every move is. Nothing proves that it's the best move.
- **A held card** is offered just the tiles that will take it. A tile says "Dead end" just when
  laying there would leave you stuck. Its points and its pulp are just what laying there brings,
  over the whole floor. Putting those two numbers into words is only tested.
- **The game on the page** is always what its number and its legal moves give, even if it came from
  a save.
- **The status line** says "stuck" only when you are, and then its news of a move or a reload does.
- **The summary's headline** is "Stuck" just when you are, "You're out!" just when you've won, "The
  door is open" just when you can go on, and "Too few cards" at any other open door.
- **A click** that's found to be on a tile is never taken for the deck or the hand. Finding the tile
  and the card is only tested.

### Where the proofs stop

- Reading and writing the browser's storage isn't proved. Someone who edits it can load any legal
  game, or set any best score. If two tabs save within a few milliseconds, one move may be lost.
- No claim stops new code from going back to an earlier position, as by loading a shorter save.
- A claim says nothing about code that crashes or never ends. Indexes, sums, and that a pile has six
  cards before a run is taken from it, are checked as the game runs wherever they aren't proved.
- The claims compare the code with rulebook.stet, which states the rules of play a second time. They
  would miss a mistake that's made in both.
- Claims about the game on the page rest on Stet's model of a page, which is experimental.

## What's only tested

The tests try each of these on some games and some screens, and not on all.

- A deal has twelve piles of three on an uneven floor, and a short pack is shared out evenly.
- A number keeps its deal and its house, a house's cellar is its deal, and its other rooms differ.
  An older save comes back as a single room.
- A game ends, the countdowns and the pulp warnings come true, and you're told of the eleventh
  pulped card.
- Hints reach the door in a few sample games, and don't peek at the deck.
- "Take back" is dimmed just when it won't work, it puts back a held card, and reloads and other
  tabs agree on it.
- A tap or a click does nothing if it began before the summary opened, or if the page hears of it in
  the summary's first half second.
- The whole picture comes back by itself each time that the browser resets its graphics, in "How to
  play" too.
- The toolbar, the buttons of the summary and of "How to play", and all of New game's choices are in
  view on a phone held either way. On a shorter screen, "Cancel" still is.
- The example in "Your first run" goes as it's shown.

The rest of the page is only tested too. That's the pointer, touch, the keys, saving, two tabs on
one game, the counting of hints, the other words, the summary's figures, the dialogs and the
picture. The water, the cards' colors, the badges, the pegs, the bolts, the tiles' outlines, and the
colors of each room and of the labels are read back from the canvas. The lettering on the canvas has
only been looked at, and nobody has listened to the sounds or tried a real screen reader.

As a check on rulebook.stet itself, model.tests compares whole games and houses, move by move, with
a plain model that was written separately. It takes lays back too.

## The code

It's all in site/src, apart from the script in test/. A name in this table is a .stet file, unless
it says otherwise, and a file's tests are beside it in a .tests file of the same name.

| Files | What they hold |
|-|-|
| card, floor, rooms, tableau, game, outcome | They have the rules of play, and their claims. |
| rulebook | It has the rules again, as the claims state them. It never runs. |
| saves | It says what a save holds, and replays one. |
| playthrough, take_back, best_score | They pair a game with its save, and have the rules of taking back and of the best score. |
| advisor, prospects, narration | They work out the hints, the tiles' captions and the words. |
| geometry, layout, poses, spots, puddle, motion | They say where things are on the canvas, and how they move. |
| paint/ | It does the drawing. |
| progress, session, dialogs | They hold the page's state: the game, the held card and the hint, and which dialog is shown. |
| saved_game, saved_best | They keep the game and the best scores in the browser's storage, which tabs share. |
| pointer, stray_taps, keyboard, commands, sound | They hear the player, and make the sounds. |
| app, stage, help, new_game, ending | They are the views. |
| house.tests, screens.tests, model.tests | They test a whole house on the page, what fits on which screen, and the game against a model. |
| helpers/ | It has what the tests share: moves written as `8s>A1`, games to start from, and playing on the page. |

The page uses Stet's look, icons, dialogs and shortcuts. It leaves out extra/sortable, which moves
elements in lists and not cards on a canvas, and extra/undo, whose copies last only as long as the
page, while the save's moves let any tab take back after a reload. It leaves out toasts and tooltips
too, which would cover the cards, and has a status line. It leaves out tabs, since New game's choice
of house or room is a setting of one form, and extra/data_table, since a summary's receipt is a few
sums with nothing to sort or filter.
