# Reviews

## 2027-01-08, after trimming

I found no bug in flipping, trimming, peeling or scoring. There's one rare way to lose finished borders, and one small fault in the controls.

### What I tried

All of it was on the built page in headless Chromium, apart from the ticket's cuts. No real phone or other browser was tried.

- About 70 random games on all eight walls, with and without the turtle, with uneven frames, mistimed flips, peels, pauses in midair and waiting borders. A model of my own checked the drawn wall, sheet, paper, guide, wet tiles, counts and report at each move, and then the stars and the gallery.
- The counts, depths and widths in the ticket's cases 1 to 5, on 300 cuts each, through the rules.
- Keys and clicks behind the dialog, a double click or tap on a wall that lies under "Chip them out", Back and Forward in the middle of a game, and two fingers on the buttons.
- Storage that's full, blocked or cut short, two tabs, and a killed browser.

### Bugs

**1. After one failed save and a save in another tab, a tab never saves a border again, even when there's room.**

- Input: Open the page in tab A, with the site's localStorage filled by some other key. Finish Ostia, and dismiss "Your changes couldn't be saved on this device." Remove that other key. Open tab B, finish Athens, which saves, and close B. Back in A, finish Knossos, and then reload.
- Right answer: Knossos and Athens are both in the gallery after the reload. README.md says that the gallery keeps your best border for each wall, and storage had room when Knossos was finished. Without tab B, the same steps save both Ostia and Knossos.
- What it did: A hung Knossos with three stars and showed no new notice, but didn't save it, nor Pompeii after it. A never showed Athens. The only warning was the browser's question on leaving, and nothing in A could save them. After the reload, only Athens was left.

**2. Pause ignores a tap while another finger holds Hurry.**

- Input: On a touch screen of 390 by 664, start Ostia, hold Hurry with one finger, and tap Pause with another.
- Right answer: The game pauses, as README.md says that the button does. The same tap on Peel works.
- What it did: The sheet went on, and still did once Hurry was let go. Pause worked when it was tapped alone. Nothing is lost by it.

### For the owner to decide

README.md names the first three, so they may be deliberate.

- **A swipe that starts on Flip lays tiles.** Swiping up from that button scrolled the page and also stuck 19 tiles, 10 of them wrong. On a phone it's just above the gallery, which you scroll to reach. Undoing that costs a peel and "Sure hand", and with no peels left it's for good.
- **A killed browser loses a border that it has already hung.** I finished four walls and killed Chromium a second or two later. The fourth was gone, and the others stayed.
- **A border that waits to set isn't saved,** though every gap is filled. Like any unfinished one, it's lost if a phone closes the tab without asking. I didn't try that on a phone.
- **A save that's cut short empties the whole gallery, with no notice.** With its last 30 characters gone, the sound border before the cut was dropped too. The old text is kept under `portfolio.unread`, but the page never offers it back. I had to cut it by hand.
