# Reviews

## 2027-01-09, a second look, at 17556cb

This looked where the review below didn't, in the built page in Chromium. It found two small bugs, and no wrong pick, score or queue. The code hasn't changed since that review, so its two bugs still stand.

### Bugs, worst first

**1. With larger text, "Best possible 143" reads "Best possible 14".**

- **Input:** Set the browser's default font size to 24 px, which Chromium calls "Very large". This isn't the same as zooming. In a fresh browser at 1152 by 720, press "Begin cutting".
- **Right answer:** The gauge says "Fair share 91", "Shrewd 117" and "Best possible 143", as it does at 16 px. Those are the scores that the stars are for, and while cutting the best is shown nowhere else.
- **What it did:** The board's edge cut off the last digit, so the best seemed to be 14, beside a score of 46. At 1024 by 768 the best was out of sight, the three labels were printed over each other, the Cut button was cut off, and the board was only 271 px wide.
- **Where else:** A font of 20 px ("Large") on a screen 360 px wide also gave "14", and the page was wider than the screen. The labels fitted at 16 px at every width tried, and at 24 px in windows of 1280 px or more.

**2. If the picks end while "How to play" is open, nothing has the focus afterward.**

- **Input:** In a fresh browser at 1366 by 768, begin cutting the beluga and cut it as it lies. While Gunnhild picks, press `?`. Wait three seconds, press Escape, and then Enter.
- **Right answer:** "Next whale" has the focus and the narwhal comes ashore, as it does without the `?`. README.md promises that only after "Skip", but looking at the rules shouldn't lose a keyboard player's place.
- **What it did:** Enter did nothing, and Tab started again from the top of the page.

### Gaps for the owner to decide

- **A browser that crashes can lose a finished year, with no notice.** In a fresh browser, play 1000 as it lies, skipping the picks, and it has its line of 207 of 637. Killed 2 or 20 seconds later, the browser reopened at the narwhal, with no past years. Nothing was lost by a kill after 70 seconds, or by quitting at once. `stet doc storage -v` says that a killed browser can undo a minute of saves, but README.md says "A finished year is kept", and its limits don't name this. Should the saves outlast a crash?
- **A plan that's just been begun is given up without a question.** Press "Try this plan", open the saga, and press "Begin that year" before cutting the beluga. The plan is gone, and so is the finished year that it came from, so getting it back means playing seven whales again. Should it ask, as it does once a whale is cut?
- **On a phone, the page jumps when the picks end.** At 390 by 750, cut the beluga and scroll to the foot of the page while Gunnhild picks. It then scrolls 418 px back up to "Next whale". Should it stay where the player is reading?

### What was tried, and held

- The search, built as a native program, for all 4,152 whales and queues with all seven needs. It always answered, and no best is below an even share, so the ledger's fair share and the gauge's never differ. The slowest is the one that the tests name. The bests weren't compared with trying every cut again.
- About 7,000 random steps with a mouse or a finger, in two tabs, which finished 20 years. They included keys, a second finger and a resize in the middle of a drag. There was no panic or stuck drag, the ropes shown were the ones saved, the selected need was the one fixed, and each finished year had a line.
- A drag after a long press, under pinch zoom, with all the text selected, with the right button down too, with "How to play" opened in the middle, and while the scroll bar came and went.
- Leaving the page and coming back, including from the browser's cache after another tab had played on.
- A double tap on "Hear your saga" that lands on "Begin that year", with the processor slowed as far as a twelfth. The place of "Skip" against the verdict's buttons, at 36 widths.
- German, Arabic and Persian locales, Caps Lock, undo on a Russian keyboard, and closing the "Copied." toast over the saga.

## 2027-01-09, at 3980e76

Two bugs were found, both in the built page in Chromium. No wrong pick, score, best or queue was found.

### Bugs, worst first

**1. A double tap on "Next whale" can fix the next whale's need, unseen and for good.**

- **Input:** Use a touch screen of 390 by 750 and a fresh browser. Begin the year 978, accept every suggestion, and cut the first five whales as they lie. At the humpback's verdict, tap "Next whale" twice, 200 ms apart, so that the second tap comes while the search holds the page.
- **Right answer:** The sperm whale's choice is open, and offers larder 82 and lamps 95, as it does after one tap. README.md says that a double click on that button "takes just that one step", and that the player chooses the need.
- **What it did:** The second tap pressed "Begin cutting". The sperm whale's need was fixed as larder, which leaves lamps for the blue whale, and the offers were never there to read. A reload keeps that, so the only way back is to give up the year. It happened five times out of five at full speed.
- **Where else:** The years 1011 and 1012 did the same at full speed. It takes a hold of about half a second or more, with the new button under the finger, so a slow phone will meet it far more often. With the processor slowed to a half, the year 1000 did it at the sperm whale, and at the blue whale the second tap pressed Cut and brought up "Keep only 14?". Slowed to a quarter, it also did it at the right whale. A mouse's double click never did.

**2. After a double click on "Skip", "Next whale" doesn't have the focus, and Enter does nothing.**

- **Input:** In a fresh browser at 1366 by 768, begin cutting the beluga and cut it as it lies. Double-click "Skip", wait a second, and press Enter.
- **Right answer:** The narwhal comes ashore, as it does after a single click and Enter. README.md says that a double click on "Skip" stops at the verdict, and that "Next whale" then has the focus, "so another press of Enter goes on".
- **What it did:** It stopped at the verdict with nothing focused, and Enter left it at the beluga. It's the same at the narwhal, where a double tap on a phone loses the focus too.

### Gaps for the owner to decide

- **A best plan's total can be out of reach, and the page doesn't say so.** It goes by the queues that the year had, and better cuts leave other queues. Play 1000 as it lies, accepting every suggestion, and the saga says "The best plan totals 653". Trying every way to cut all seven whales shows that the plan it offers can keep at most 650. In 1001 it says 679, and the most is 672. Should the saga say that the total is for this year's queues?
- **One damaged line loses all the past years.** With lines for 930 and 931, and one digit of 931's spoiled, the notice appears and 930's line goes too. If the saved year is a finished one, the old list is written over as the page opens, and no copy is left. Should the lines that can be read be kept?

### What was tried, and held

- 24 whole games in 12 years, half of them by "Try this plan", with random needs, drags, keys, undo and reloads. In 840 positions the ledger, picks, rings, slights and next queue matched a model written for this review, and so did the totals, stars and past years.
- 410 offered bests, against trying every way to cut.
- Double clicks and taps on the buttons that take a step, on a laptop and a phone, at full speed and slowed. A held Enter on Cut, "Next whale" and "Begin cutting".
- Odd year numbers, saves that were cut short or altered, bad plans, storage that was really full, a worker that couldn't be loaded, and closing the saga in the middle of its work.
- Two tabs beginning a year at once, and one moving a rope behind the other's question.
- Pictures at 320, 390, 844 and 1366 px, and with dark mode or forced colors.
