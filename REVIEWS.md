# Reviews

## 2027-01-09, at f374e7c

I found two bugs, neither of which loses a save. No proved rule failed.

I tried, in Chromium: three whole games by pointer across two tabs, with random take-backs and
reloads, checked against the rules after each move; touch drags, turning the phone during a drag,
and dropping a card off the canvas; held and repeated keys; odd house numbers, and 99999999; full
storage and an illegal save; and a laptop's and several phones' screens. Off the page, I played
300 games by hints alone, and 1,500 with some moves at random.

Moves are written as `written` in staging.tests reads them, so `8s>A1` lays the 8♠ on A1.

### Bugs

**1. A hint leads into a dead end when the game can be won in two moves.**

Play deal 1665 as a single room:

    3c>D3 Js>B4 2h>D3 Qd>D4 Ac>D4 5s>C2 3c>B1 5s>B1 Jc>B1 3c>D3 As>E2 2c>C4 5h>E2 As>C4 2d>C4
    9s>A1 5c>B3 6h>A4 9h>A1 Ah>A4 10c>A4 Jd>D4 9c>C4 Kd>C4 10s>D4 6s>A1 Jd>E4 Jd>A1 Ad>A2 5d>B2
    Jd>E3 Qc>A2 Kh>E4 Kh>A1 draw 4c>B2 3d>B2 6d>A3 4c>E4 4c>B2 Ad>B2 draw 4d>B2 5d>A3 10h>B2
    7s>A4 10h>A4 8h>A4 6c>E3 draw 4s>E4 10h>E4 8d>E3 draw 7s>E4

Seven runs are rescued, the deck is empty, and the hand is 9♦, 7♥, K♣, Q♥. Press Hint.

- **Right:** the K♣ on E4. The Q♥ then follows it and opens the door, for 640 points. README.md says
  that hints "aim for this room's door", and no card is hidden.
- **Seen:** "Try laying the 9 of diamonds on E4", with the arrow on a tile that the page itself
  captions "Dead end". That lay gives "You're stuck", at 7 of 8 runs and 560 points.

In 500 single rooms played by hints, with 15 to 45% of the moves at random, a hint left the player
stuck 107 times when another move wouldn't have. In four of those (deals 1581, 1665, 1724 and 1896),
another move and then the hints went on to win. In 500 houses it was 9 times, and I found no win.

**2. On a phone held sideways, "New game" hides "Cancel" and the number field.**

At 667 by 375 or 844 by 390, with a touch screen, tap "New game".

- **Right:** "Cancel" is in view, or it's plain that the dialog scrolls. The ticket for "Take back"
  calls this same thing a fault in the other two dialogs.
- **Seen:** the field starts 399 pixels down and "Cancel" 459, both below the screen. At 667 by 375
  the dialog ends neatly under "This house again", so it looks complete. It seems to have no way to
  play a friend's number, and the three ways on that it shows all throw the game away. Scrolling,
  or a tap outside, gets round it.

### For the owner to decide

- **Many slips can't be taken back.** In house 1, lay `8s>A1 7c>D3 Js>A4`, and Z is refused, since
  the cards on C1, far from the slip, went damp. The ticket lists no such exception, and README.md
  asks about it. It blocked 26% of the 14,720 lays that the hints made. Of 332 careless games that
  ended stuck, only 77 could take back their last move.
- **A stray tap on "Hint" stops a game counting toward the best,** and can't be undone. On a phone
  it's 34 pixels wide, and touches "Take back".
- **A draw can leave you stuck with no warning,** and can't be taken back. That ended 49 of 399
  single rooms played at random, each while a lay was still possible.
- **Enter twice on "New game" replaces the game** with a random one, and nothing brings it back.
- **The "Stuck" summary has no "Take back",** and doesn't mention it. Its main button deals a new
  game, so someone with no keyboard has to know to close it first.
- **A long status line is cut off on a small phone,** and has to be scrolled. At 320 by 568, the
  news of the eleventh pulped card ended at "B4 floods in". "Last chance" comes in that place too.
- **A best score that's set while storage is full is lost,** even if the game is saved later. I got
  through house 1's cellar, went on, freed the storage, took a hint and reloaded. That showed Score
  555 and Best 0. The page had said that it couldn't save.
- **A save with an illegal move restarts the house** from the cellar, and doesn't say why. I could
  only get one by editing the storage.
- **A house that's played again forgets its hints,** so copying them out sets a best score.

Of README.md's other gaps, the hints won houses and deals 1 to 150, so I met none that can't be won.
I couldn't make two tabs save in the same few milliseconds.

## 2027-01-09, at eb810ce

I found two more bugs, and the first throws a game away. No proved rule failed. The code hasn't
changed since the review above, so its two bugs still stand.

I tried what that review didn't, on the released site in Chromium: a whole house by keys alone;
taps and clicks as the summary opens; real saves from three older builds, with their tabs left
open; blocked and cleared storage; the Back button; a reset of the graphics process; four time
zones and languages; other keyboard layouts; forced colors, large text, and screens from 280 to
3440 wide; and a hint's speed and the page's memory. Off the page, I compared each lay's preview
with what came of it in 360 games. I had no real phone, screen reader or other browser.

### Bugs

**1. A tap that began on the floor presses the summary's "New deal", and the game is gone.**

On a touch screen of 390 by 660, play the 55 moves of deal 1665 that are listed above. Lay the 9♦
on E4, which leaves you stuck. About 1.7 seconds later, just before the summary opens, tap the top
of B4, at (117, 450), for 0.15 seconds.

- **Right:** the tap does nothing, and the summary stays up. README.md says that a click is called
  off if "a dialog opens, before you let go", and with a mouse it is. The game isn't lost yet:
  "Take back", `Kc>E4 Qh>E4` opens the door, for 640 points.
- **Seen:** the finger went down on the canvas, the summary opened under it, and lifting it pressed
  "New deal". A random deal replaced the save, and nothing brings it back. On D4, at (280, 450),
  it pressed "Try again", which wiped the moves. That was six times out of six.

"Out of cards" does the same, and there the player still has moves to tap on. A tap that begins a
tenth of a second after the summary opens, too soon to have read it, replaces the game too.

**2. After the browser resets its graphics, the floor is gone and stays gone.**

Open house 1 in a Chromium that draws its canvases by the GPU process. I used `--enable-gpu
--use-angle=swiftshader --enable-unsafe-swiftshader --ignore-gpu-blocklist
--enable-gpu-rasterization`. Then send the DevTools command `Browser.crashGpuProcess`, which stands
in for a driver's reset, or for a phone taking back its memory. Each canvas gets `contextlost` and
then `contextrestored`.

- **Right:** the whole room comes back, as the cards and the water do.
- **Seen:** the cards float on black. There are no tiles, and the dry ones have no names or heights,
  so a bare tile can't be seen and "C1 floods in 2 moves" names nothing on the screen. The legend's
  four cards are blank too. It was the same after a move and 20 more seconds. Resizing the window
  brings back the floor, and a reload brings back both. The save is unharmed.

### For the owner to decide

- **A preview tells only of its own tile, which can make the others look safe.** In house 1, lay
  `8s>A1 7c>D3 Js>A4 4s>E3` and hold the J♠. C1 says "Pulps 3" and E1 says nothing, but laying on
  E1 pulps the same three cards. The status line's "Last chance" goes as the card is lifted, though
  C1 keeps its "!". A rescue can go untold too: in deal 256, after
  `9c>A4 10h>D1 8c>B4 8c>D2 8s>B4 8d>D1`, no tile says "Run" for the A♣, yet `Ac>D4` scores 40.
- **A screen reader isn't told of a preview.** With the 9♦ held in bug 1, "Dead end" is nowhere in
  the accessibility tree, though "How to play" says that a tile gives that warning.
- **A summary that's closed can't be opened again,** except by a reload. A tap outside it closes
  it, and "Copy result" is nowhere else.
- **A sideways phone with its browser's bars showing loses the status line.** The page needs 319
  pixels of height. At 667 by 300 the line is cut off, and at 568 by 260 so is half of row 4. A
  swipe on the canvas doesn't scroll, though one on the header does.
- **At 667 by 375, a pile of three covers its tile's height,** and a taller one covers its name,
  which the hints and the status line go by.
- **With text at 150% on a phone 360 wide, the page is wider than the screen.** "Best" and the
  summary's right side are cut off, and the header reads "room 2 of 310 cards to spare".
- **The letter keys do nothing on a Russian layout.** I tried H. The toolbar still works.
