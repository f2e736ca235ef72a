# Reviews

## 2027-01-09, of 0a23ebc

### What I tried

I played the built page in Chromium, with emulated phones, beside a separate model of the rules.

- Six whole matches, one from each opening, against every rival and a friend, with reloads. Every web and score agreed with the model, and so did the figures, warning and growl of 384 previews.
- About 2,000 random clicks, taps, drags, keys, hints and mutings. No key or tap played a move that wasn't previewed, and no note was started while muted.
- Double clicks, held keys, each way out of "Clear your record?", two tabs finishing one match at once, going Back to the page, going offline, and storage that's full, blocked or unreadable.
- Twenty window sizes, and the live sound from the page's first moments. Nobody has listened to it.

### Bugs

Each starts from the first opening, with Amber on 14, 30 and 55.

**1. A safe move can growl.**

- **Input:** open the page with the sound on. Before any click, press and release Alt, as when switching windows. Point at 6, then rest on 83 for three seconds, and click there.
- **Right:** no growl at 83, whose worst reply leaves 4. The ticket says that the growl is never a false alarm, and README.md that the coils growl at a risky move "and never at any other".
- **Seen:** nothing sounds at 6. A whole growl then sounds from about 40 to 350 ms after the click on 83. Without the Alt, there's none.
- **Also seen:** Ctrl, Shift, Meta and Escape hold the sound back in the same way. The plucks of every earlier preview come at that click too, all at once. After 21 previews, the peak was 1.5 to 2 times the usual. This was measured on the browser's live audio, and not on the tests' tape.

**2. After a scroll, a click plays a different move from the one that's previewed.**

- **Input:** in a match against Surge, in a 1366x650 window, point at 33. Scroll down 100 pixels with the wheel, without moving the mouse. Wait a second or more, and click.
- **Right:** the preview is of the socket that a click would play. README.md says "Point at an empty socket to see how the web would change, and click to plant a coil there."
- **Seen:** the prompt still says "Plant at 33", which is safe, but the click plants at 54. That move is risky, and gets no growl and no "Risky!". Taking it back makes the match practice. At 1280x720, the same steps plant at 44.

**3. A short phone, held sideways, cuts off the prompt and its warning.**

- **Input:** in a match against Tempest, on a touch screen with a 568x260 window, tap 6.
- **Right:** the prompt is in view. README.md promises that for any window from 560 to 1000 pixels wide, and at most 500 high.
- **Seen:** only the first of its three lines can be read, and not "Risky!" or "Tap again to play it." In a match its words end 288 pixels down at that width, and 280 down at widths from 640, however short the window is.

**4. Ctrl+Space that's begun while the page thinks plays a move.**

- **Input:** against Flicker, click 6 and press the left arrow. Hold Ctrl+Space until Flicker has replied, and then let go.
- **Right:** nothing is played. README.md says that a key that's begun while the page thinks "plays nothing, then or later". Space and Enter alone keep to that.
- **Seen:** a coil is planted at 5.

### For the owner to decide

I saw each of these. README.md gives the first four as rules or limits.

- **A closed tab's match can be lost without warning.** Leave a match one move from its end, start a single duel in a second tab, and close both. The next tab has only the single duel.
- **A new duel replaces a match for good,** after a one-line warning. A match that's given up at its last move leaves no loss in the record.
- **Hints can be had without making a match practice.** Open it in a second tab, press Hint there, and finish in the first tab. It counts.
- **A record that can't be read starts empty.** A match that it had counted then counts again, if a second tab that has it is reloaded and finishes it.
- **If the first finish couldn't be saved, a second tab's finish counts,** once storage has room. README.md says that only the first to finish can count.
- **On an upright phone, the muted warning can be out of sight.** In a match at 390x664 or 360x640, the whole stage is in view, but the prompt with "Risky!" is below the window until the page is scrolled.
- **Nothing sounds before the first click or key,** since the browser forbids it. So on a fresh page, pointing at 6 says "Risky!" but doesn't growl as in the ticket's first case. README.md doesn't mention that.

## 2027-01-09, second review, of f72c685

The code is the same as in the review above, whose bugs I didn't try again.

### What I tried

I played the built page in Chromium, and looked where that review didn't. Touch and pens were emulated.

- Two fingers, a pen, the other mouse buttons, double taps on dialogs, and turning the phone or opening a dialog during a drag.
- Each button's whole face, after 25 finished duels at five window sizes. Large fonts, forced colors, and previews on seven layouts, none of which shifted the stage.
- Tempest's last move of a match, in 811 matches that a separate model played, and one of those on the page.
- Plain HTTP, a slow network, a frozen tab whose match is finished in another, and keys during dialogs and playbacks. Only the slow network gave trouble.
- 1,500 previews with fourteen coils, which leaked no memory or voices to speak of. On a processor slowed six times, aiming was about as quick with the search for a risk as without.

### Bugs

All but the fourth start from the first opening, with Amber on 14, 30 and 55.

**1. Pinching to zoom can play a move.**

- **Input:** in a match against Surge, on a 390x844 touch screen, put one finger on 66 and then another on 55. Spread them by 60 pixels each, and lift both.
- **Right:** nothing is played. A pinch isn't one of README.md's ways to move, and the same pinch from 66 and 45 zooms the page.
- **Seen:** the page doesn't zoom, and 55 moves to 43. Taking that back makes the match practice.
- **Also seen:** with the first finger on 55, and the second on the words below the stage, 55 moves to 34. With the first on 55 and the second on 66, nothing is played.

**2. A drag doesn't growl if it's the first thing done on the page.**

- **Input:** play the ticket's fourth case until nobody has a spare coil, and reload, with the sound on. With the mouse, drag 1 to 3, and hold it there for over a second.
- **Right:** it growls. The ticket says that it's the same for a drag. The browser isn't what forbids it: once the button is down, it lets a new audio context run, even on a page that has never been clicked.
- **Seen:** the prompt says "Risky!", but there's no growl, pluck or chord, and letting go plays the move. After one click elsewhere on the page, the same drag growls.

**3. A pen's first tap plays a move, with no time for a warning.**

- **Input:** in a match against Surge, on an 820x1180 touch screen, tap the scores with a finger to wake the sound. Then tap 6 for 40 ms with a pen that doesn't hover (`pointerType: "pen"`).
- **Right:** it previews 6 and growls. README.md says "On a touch screen, the first tap previews and the second plays", and that a tap only plays a move that a tap or Hint has previewed.
- **Seen:** the coil is planted at once, with no growl.

**4. Tempest's last move can lose a match that it could have saved.**

- **Input:** run this in the console, and open the page in a new tab. It's round 8 of the second duel, and Tempest leads by 90 to 89. After its move, move 8 to 38.

  ```js
  moves = text => text.split(" ").map(m => m.includes(">") ? { shift: m.split(">").map(Number) } : { plant: +m })
  localStorage.duel = JSON.stringify({
    rival: "tempest", opening: 3, match_id: `${Date.now()}`,
    moves: moves("62>58 84>46 91 26 18 30>88 83 81 67 16 8>9 57 58>21 16>13 21>14 88>2"),
    second_moves: moves("37 44 58 25 54 62>21 49 12 30>57 56 65>29 21>82 54>78 56>73"),
  })
  ```

- **Right:** it doesn't lose. README.md says, under "What's proved", that of its 24 best moves it "plays the one that leaves it best off after your strongest reply". Moving 84 to 74 is among them, and your strongest reply to that, 12 to 76, only draws at 97 each.
- **Seen:** it moved 58 to 75 in all of eight tries. After 8 to 38, it loses by 99 to 98, and the record gains a win.
- **How often:** in the model's 811 matches, its last move cost it points in 25. In 7 of those, no way of settling equal moves would have helped.

**5. A thin strip of a verdict's button can ignore clicks.**

- **Input:** in a match against a friend, in a 1280x800 window, play the sample duel, but plant at 51 as Blue's last move. Wait five seconds, and click "Second duel" about 6 pixels to the right of its middle.
- **Right:** the second duel begins.
- **Seen:** nothing happens, in three clicks. The strip is 4 pixels wide, and nothing shows there. A click 10 pixels to the left works. Six of the 25 duels had such a strip, all after a last move near the stage's edge, and one was on "Play it back".

### For the owner to decide

I saw each of these.

- **After Hint, a click can play a move that nobody chose.** Against a friend, plant in turn at 1, 91, 6, 86, 41 and 51. Point at 33 and press H, which shows "Move 55 to 49". A click without moving the mouse moves 55 to 33, with no time to see that first. README.md says that its proof about keys doesn't cover clicks.
- **A drag goes on behind a dialog.** Press ? or N while dragging a coil, and letting go plays the move while the dialog is open.
- **The page's first reply waits on the network.** With its worker's file held back, Surge was still "thinking" after a minute, and replied once the file came. README.md only promises to do without a worker that can't be started.
- **Larger text makes the stage smaller.** With the browser's font at 24 pixels, a 960x900 window has a stage 240 pixels wide, whose socket numbers can't be read.
- **A coil's foot belongs to the sockets below it.** Clicking the foot of 55 to pick it up plants a coil at 65.
