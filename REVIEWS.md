# Reviews

## 2027-01-08, after trimming

I found no bug in flipping, trimming, peeling or scoring. There's one rare way to lose finished borders, and one small fault in the controls.

### What I tried

All of it was on the built page in headless Chromium, apart from the ticket's cuts. No real phone or other browser was tried.

- About 70 random games on all eight walls, with and without the turtle, with uneven frames, mistimed flips, peels, pauses in midair and waiting borders. A model of my own checked the drawn wall, sheet, paper, guide, wet tiles, counts and report at each move, and then the stars and the gallery.
- The counts, depths and widths in the ticket's cases 1 to 5, on 300 cuts each, through the rules.
- Keys and clicks behind the dialog, a double click or tap on a wall that lies under "Chip them out", Back and Forward in the middle of a game, and two fingers on the buttons.
- Storage that's full, blocked or cut short, two tabs, and a killed browser.

### Bugs

**1. After one failed save and a save in another tab, a tab never saves a border again, even when there's room.**

- Input: Open the page in tab A, with the site's localStorage filled by some other key. Finish Ostia, and dismiss "Your changes couldn't be saved on this device." Remove that other key. Open tab B, finish Athens, which saves, and close B. Back in A, finish Knossos, and then reload.
- Right answer: Knossos and Athens are both in the gallery after the reload. README.md says that the gallery keeps your best border for each wall, and storage had room when Knossos was finished. Without tab B, the same steps save both Ostia and Knossos.
- What it did: A hung Knossos with three stars and showed no new notice, but didn't save it, nor Pompeii after it. A never showed Athens. The only warning was the browser's question on leaving, and nothing in A could save them. After the reload, only Athens was left.

**2. Pause ignores a tap while another finger holds Hurry.**

- Input: On a touch screen of 390 by 664, start Ostia, hold Hurry with one finger, and tap Pause with another.
- Right answer: The game pauses, as README.md says that the button does. The same tap on Peel works.
- What it did: The sheet went on, and still did once Hurry was let go. Pause worked when it was tapped alone. Nothing is lost by it.

### For the owner to decide

README.md names the first three, so they may be deliberate.

- **A swipe that starts on Flip lays tiles.** Swiping up from that button scrolled the page and also stuck 19 tiles, 10 of them wrong. On a phone it's just above the gallery, which you scroll to reach. Undoing that costs a peel and "Sure hand", and with no peels left it's for good.
- **A killed browser loses a border that it has already hung.** I finished four walls and killed Chromium a second or two later. The fourth was gone, and the others stayed.
- **A border that waits to set isn't saved,** though every gap is filled. Like any unfinished one, it's lost if a phone closes the tab without asking. I didn't try that on a phone.
- **A save that's cut short empties the whole gallery, with no notice.** With its last 30 characters gone, the sound border before the cut was dropped too. The old text is kept under `portfolio.unread`, but the page never offers it back. I had to cut it by hand.

## 2027-01-08, a second look

This one looks where the review above didn't, and the code is the same. I found three bugs, and none of them loses a saved border. I didn't try the two above again.

### What I tried

All of it was on the built page in headless Chromium. No real phone, other browser or screen reader was tried.

- Whether a wall's advice is true, by finding every exact fit for the first sheet in the picture: 2,000 cuts of Ostia, 1,000 of Knossos, and 300 to 500 each of Athens, Ravenna and Antioch.
- Opening the page at each of the layout test's 64 sizes, and whole games at a dozen small ones, with a double tap on "On to Knossos" at eight of them.
- Where the focus goes after a pause, a peel, a dialog and a click on a disabled button, and then pressing a key twice.
- A page that's restored by Back or thawed after another has saved, and a worse replay followed by a reload. Each kept the best borders.
- A finger that's down while the browser asks about leaving or the phone is turned, a pen, forced colors, and two minutes of hurrying at Antioch followed by a perfect finish.

### Bugs

**1. Doing just what the first wall says can lay 22 wrong tiles out of 27.**

- Input: Ostia says "flip when the pink outline fits a gap exactly". Choose Ostia until the gap just past the top has the same shape as the next one clockwise. Start, and flip when the outline first fits. In my game that was at joint 3, and the sheet's right joint was 15.
- Right answer: No tile is wrong. That sentence is all that a new player is told. It doesn't mention colors, and the outline has none.
- What it did: "27 tiles stuck, 22 wrong." Only a peel undoes that, and it costs "Sure hand". In 90 of 2,000 cuts the first sheet fitted a wrong gap exactly. In 47 that gap came first, with 20 to 23 wrong colors. I didn't count the later sheets. Knossos says to find the gap that's the sheet's mirror image, and its first sheet had a second, wrong one in 14 of 1,000 cuts.

**2. On a small phone that's held sideways, the page opens with the wall off the screen.**

- Input: Open the page in a window that's already 568 by 320, and tap Start. Resizing a page that's open doesn't show it.
- Right answer: The whole wall shows. README.md says that it fits on a phone and shows at 64 window sizes, and a layout test expects it at this very size.
- What it did: It opened 389 pixels down, showing the buttons and none of the wall, and after Start the sheet slid on unseen. I scrolled up and played by tapping the wall. The page then jumped down again when the border began to wait, just when the player has to look at the wrong tiles, and likewise on Esc. The verdict left 29 of the finished wall's 260 pixels in view. When opened at the 64 sizes, 12 showed a sixth of the wall or less: all those up to 600 wide and up to 400 high. It was fine at 640 by 360.

**3. With forced colors, the current wall's name vanishes from the gallery.**

- Input: Open the page with `forced-colors: active`, as in a high-contrast theme.
- Right answer: "Ostia" can be read, like the other seven names.
- What it did: It's white on white in the light theme, and black on nearly black in the dark one. The heading still names the wall, so nothing is lost.

### For the owner to decide

- **Enter twice on Peel peels and then flips.** The first press moves the focus to Flip. With the presses 150 ms apart, my last peel took off 23 tiles, and the second press laid 19 for good, 12 of them wrong. A double click on Peel and a double Backspace do no harm, and README.md guards Start and Resume against one press too many.
- **At 375 by 553, choosing the next wall puts the buttons below the screen.** Only their top 10 pixels show, though the wall and the buttons showed together when the page opened. README.md promises that only at 320 by 568.
