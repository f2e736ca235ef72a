# Reviews

## 2027-01-09, of 0a23ebc

### What I tried

I played the built page in Chromium, with emulated phones, beside a separate model of the rules.

- Six whole matches, one from each opening, against every rival and a friend, with reloads. Every web and score agreed with the model, and so did the figures, warning and growl of 384 previews.
- About 2,000 random clicks, taps, drags, keys, hints and mutings. No key or tap played a move that wasn't previewed, and no note was started while muted.
- Double clicks, held keys, each way out of "Clear your record?", two tabs finishing one match at once, going Back to the page, going offline, and storage that's full, blocked or unreadable.
- Twenty window sizes, and the live sound from the page's first moments. Nobody has listened to it.

### Bugs

Each starts from the first opening, with Amber on 14, 30 and 55.

**1. A safe move can growl.**

- **Input:** open the page with the sound on. Before any click, press and release Alt, as when switching windows. Point at 6, then rest on 83 for three seconds, and click there.
- **Right:** no growl at 83, whose worst reply leaves 4. The ticket says that the growl is never a false alarm, and README.md that the coils growl at a risky move "and never at any other".
- **Seen:** nothing sounds at 6. A whole growl then sounds from about 40 to 350 ms after the click on 83. Without the Alt, there's none.
- **Also seen:** Ctrl, Shift, Meta and Escape hold the sound back in the same way. The plucks of every earlier preview come at that click too, all at once. After 21 previews, the peak was 1.5 to 2 times the usual. This was measured on the browser's live audio, and not on the tests' tape.

**2. After a scroll, a click plays a different move from the one that's previewed.**

- **Input:** in a match against Surge, in a 1366x650 window, point at 33. Scroll down 100 pixels with the wheel, without moving the mouse. Wait a second or more, and click.
- **Right:** the preview is of the socket that a click would play. README.md says "Point at an empty socket to see how the web would change, and click to plant a coil there."
- **Seen:** the prompt still says "Plant at 33", which is safe, but the click plants at 54. That move is risky, and gets no growl and no "Risky!". Taking it back makes the match practice. At 1280x720, the same steps plant at 44.

**3. A short phone, held sideways, cuts off the prompt and its warning.**

- **Input:** in a match against Tempest, on a touch screen with a 568x260 window, tap 6.
- **Right:** the prompt is in view. README.md promises that for any window from 560 to 1000 pixels wide, and at most 500 high.
- **Seen:** only the first of its three lines can be read, and not "Risky!" or "Tap again to play it." In a match its words end 288 pixels down at that width, and 280 down at widths from 640, however short the window is.

**4. Ctrl+Space that's begun while the page thinks plays a move.**

- **Input:** against Flicker, click 6 and press the left arrow. Hold Ctrl+Space until Flicker has replied, and then let go.
- **Right:** nothing is played. README.md says that a key that's begun while the page thinks "plays nothing, then or later". Space and Enter alone keep to that.
- **Seen:** a coil is planted at 5.

### For the owner to decide

I saw each of these. README.md gives the first four as rules or limits.

- **A closed tab's match can be lost without warning.** Leave a match one move from its end, start a single duel in a second tab, and close both. The next tab has only the single duel.
- **A new duel replaces a match for good,** after a one-line warning. A match that's given up at its last move leaves no loss in the record.
- **Hints can be had without making a match practice.** Open it in a second tab, press Hint there, and finish in the first tab. It counts.
- **A record that can't be read starts empty.** A match that it had counted then counts again, if a second tab that has it is reloaded and finishes it.
- **If the first finish couldn't be saved, a second tab's finish counts,** once storage has room. README.md says that only the first to finish can count.
- **On an upright phone, the muted warning can be out of sight.** In a match at 390x664 or 360x640, the whole stage is in view, but the prompt with "Risky!" is below the window until the page is scrolled.
- **Nothing sounds before the first click or key,** since the browser forbids it. So on a fresh page, pointing at 6 says "Risky!" but doesn't growl as in the ticket's first case. README.md doesn't mention that.
