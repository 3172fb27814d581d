# Patience on a Wet Floor

A patience game on a 2D canvas. You're locked in a room with a leak, and the puddle washes the suits
and then the ranks off your cards, which makes them more useful just before it ruins them. Rescue
eight runs and the door opens.

    stet run --watch    # serves it at http://127.0.0.1:8080 (needs Node 22.15 or later)
    stet test           # runs the tests, many of them in Chromium
    stet prove          # proves the claims
    stet release        # writes the site to site/dist

Drag a card, or click it and then a tile. Click the deck to draw. The arrow keys and Enter do the
same, and `?` shows the rules and the other keys. The game is saved after every move. New game
offers a random deal, today's, or one by its number, so that a friend can play yours.

It's written in Stet, whose pages are experimental. It has only been tried in Chromium.

## The rules

- The floor has 20 tiles, of heights from 0 to 9. Twelve get a pile of three cards, face up. Four
  cards go to your hand, and twelve stay in the deck.
- A **run** goes down by one in alternating colors, from any rank. Aces are low. When the top six
  cards of a pile are a run, they're rescued.
- A **move** is to lay a card from your hand or the floor, with any that lie on it, or to draw until
  you hold four. A run can go on a card that it fits, even in the water. Anything can go on a bare
  tile that isn't flooded.
- **The water** spreads with every move. It takes three to cover the lowest tile that shares a side
  with the puddle. A tie goes to the first tile in reading order.
- Each card on a flooded tile then gets one stage wetter. A **damp** card fits either color. A
  **soaked** card fits on any card, and any card fits on it. **Pulp** drops out of its pile.
- A run that your move completes is rescued before the water gets to it. The water can complete one
  too.
- A run **scores** 40, plus 10 for each dry card and 5 for each damp one. Eight runs win, and add 25
  for each tile that isn't flooded. So you can sacrifice four cards and still get out.
- You're **stuck** when there's no move or draw left. If too few cards remain for a run, the page
  sums up the game, but lets you play on.

The brief left some things open. A complete run is six cards, since thirteen wouldn't fit on a tile.
There's no undo, since that would let a card recover. In its place, holding a card shows which tiles
would rescue a run or pulp their pile. Hints are free, but a game stops counting toward your best
score once you take one. A deal isn't guaranteed to be winnable.

## What's proved

For every deal and every move:

- No card gets drier, or skips a stage.
- A move never wets a card that ends up in your hand or on a tile that isn't flooded, and it leaves
  no pulp in a pile.
- The puddle is in one piece and never shrinks. Every move adds to it until the floor is covered,
  and the only tile that it can take is a lowest one among those that it touches.
- The game's outcome is "stuck" exactly when you haven't won and it would refuse every move and
  draw. A move that it allows is always made, and one that it refuses changes nothing. It's never
  "stuck" while you have room to draw from the deck, or have a card in hand and a bare, dry tile.
- Two cards fit just as the rules above say, and whatever is rescued is a true run of six.
- Each of the 52 cards is in exactly one place.

## What's only tested

- Which moves are allowed, which tiles touch, that every card in the water does get wetter, that
  every complete run is rescued, and the score. Whole games are compared, move by move, with a plain
  model of the rules, in model.tests.
- That a game ends, that the countdowns and warnings come true, and that hints don't peek at the
  deck.
- All of the page: the pointer, touch, the keys, saving, the words, the dialogs and the picture. The
  water, the cards' colors, the badges, the pegs and the bolts are read back from the canvas. The
  lettering on the canvas has only been looked at, and nobody has listened to the sounds or tried a
  real screen reader.

## The code

It's all in site/src.

| Files | What they hold |
|-|-|
| card, floor, tableau, game, outcome | The rules and their claims |
| advisor, prospects, narration, saves | Plain functions of a game: hints, previews, words and saves |
| geometry, layout, poses, spots, puddle, motion | Where things are on the canvas, and how they move |
| paint/ | The drawing |
| session, pointer, keyboard, commands, sound | The page's state, and what changes it |
| app, stage, help, new_game, ending | The views |

The page uses Stet's look, icons, dialogs and shortcuts. It leaves out extra/sortable, which moves
elements in lists and not cards on a canvas, and extra/undo, since there's no undo. It leaves out
toasts and tooltips too, which would cover the cards, and has a status line.
