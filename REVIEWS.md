# Reviews

## 2027-01-09, at f374e7c

I found two bugs, neither of which loses a save. No proved rule failed.

I tried, in Chromium: three whole games by pointer across two tabs, with random take-backs and
reloads, checked against the rules after each move; touch drags, turning the phone during a drag,
and dropping a card off the canvas; held and repeated keys; odd house numbers, and 99999999; full
storage and an illegal save; and a laptop's and several phones' screens. Off the page, I played
300 games by hints alone, and 1,500 with some moves at random.

Moves are written as `written` in staging.tests reads them, so `8s>A1` lays the 8♠ on A1.

### Bugs

**1. A hint leads into a dead end when the game can be won in two moves.**

Play deal 1665 as a single room:

    3c>D3 Js>B4 2h>D3 Qd>D4 Ac>D4 5s>C2 3c>B1 5s>B1 Jc>B1 3c>D3 As>E2 2c>C4 5h>E2 As>C4 2d>C4
    9s>A1 5c>B3 6h>A4 9h>A1 Ah>A4 10c>A4 Jd>D4 9c>C4 Kd>C4 10s>D4 6s>A1 Jd>E4 Jd>A1 Ad>A2 5d>B2
    Jd>E3 Qc>A2 Kh>E4 Kh>A1 draw 4c>B2 3d>B2 6d>A3 4c>E4 4c>B2 Ad>B2 draw 4d>B2 5d>A3 10h>B2
    7s>A4 10h>A4 8h>A4 6c>E3 draw 4s>E4 10h>E4 8d>E3 draw 7s>E4

Seven runs are rescued, the deck is empty, and the hand is 9♦, 7♥, K♣, Q♥. Press Hint.

- **Right:** the K♣ on E4. The Q♥ then follows it and opens the door, for 640 points. README.md says
  that hints "aim for this room's door", and no card is hidden.
- **Seen:** "Try laying the 9 of diamonds on E4", with the arrow on a tile that the page itself
  captions "Dead end". That lay gives "You're stuck", at 7 of 8 runs and 560 points.

In 500 single rooms played by hints, with 15 to 45% of the moves at random, a hint left the player
stuck 107 times when another move wouldn't have. In four of those (deals 1581, 1665, 1724 and 1896),
another move and then the hints went on to win. In 500 houses it was 9 times, and I found no win.

**2. On a phone held sideways, "New game" hides "Cancel" and the number field.**

At 667 by 375 or 844 by 390, with a touch screen, tap "New game".

- **Right:** "Cancel" is in view, or it's plain that the dialog scrolls. The ticket for "Take back"
  calls this same thing a fault in the other two dialogs.
- **Seen:** the field starts 399 pixels down and "Cancel" 459, both below the screen. At 667 by 375
  the dialog ends neatly under "This house again", so it looks complete. It seems to have no way to
  play a friend's number, and the three ways on that it shows all throw the game away. Scrolling,
  or a tap outside, gets round it.

### For the owner to decide

- **Many slips can't be taken back.** In house 1, lay `8s>A1 7c>D3 Js>A4`, and Z is refused, since
  the cards on C1, far from the slip, went damp. The ticket lists no such exception, and README.md
  asks about it. It blocked 26% of the 14,720 lays that the hints made. Of 332 careless games that
  ended stuck, only 77 could take back their last move.
- **A stray tap on "Hint" stops a game counting toward the best,** and can't be undone. On a phone
  it's 34 pixels wide, and touches "Take back".
- **A draw can leave you stuck with no warning,** and can't be taken back. That ended 49 of 399
  single rooms played at random, each while a lay was still possible.
- **Enter twice on "New game" replaces the game** with a random one, and nothing brings it back.
- **The "Stuck" summary has no "Take back",** and doesn't mention it. Its main button deals a new
  game, so someone with no keyboard has to know to close it first.
- **A long status line is cut off on a small phone,** and has to be scrolled. At 320 by 568, the
  news of the eleventh pulped card ended at "B4 floods in". "Last chance" comes in that place too.
- **A best score that's set while storage is full is lost,** even if the game is saved later. I got
  through house 1's cellar, went on, freed the storage, took a hint and reloaded. That showed Score
  555 and Best 0. The page had said that it couldn't save.
- **A save with an illegal move restarts the house** from the cellar, and doesn't say why. I could
  only get one by editing the storage.
- **A house that's played again forgets its hints,** so copying them out sets a best score.

Of README.md's other gaps, the hints won houses and deals 1 to 150, so I met none that can't be won.
I couldn't make two tabs save in the same few milliseconds.
