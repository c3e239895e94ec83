# Reviews

## 2027-01-09, at 3980e76

Two bugs were found, both in the built page in Chromium. No wrong pick, score, best or queue was found.

### Bugs, worst first

**1. A double tap on "Next whale" can fix the next whale's need, unseen and for good.**

- **Input:** Use a touch screen of 390 by 750 and a fresh browser. Begin the year 978, accept every suggestion, and cut the first five whales as they lie. At the humpback's verdict, tap "Next whale" twice, 200 ms apart, so that the second tap comes while the search holds the page.
- **Right answer:** The sperm whale's choice is open, and offers larder 82 and lamps 95, as it does after one tap. README.md says that a double click on that button "takes just that one step", and that the player chooses the need.
- **What it did:** The second tap pressed "Begin cutting". The sperm whale's need was fixed as larder, which leaves lamps for the blue whale, and the offers were never there to read. A reload keeps that, so the only way back is to give up the year. It happened five times out of five at full speed.
- **Where else:** The years 1011 and 1012 did the same at full speed. It takes a hold of about half a second or more, with the new button under the finger, so a slow phone will meet it far more often. With the processor slowed to a half, the year 1000 did it at the sperm whale, and at the blue whale the second tap pressed Cut and brought up "Keep only 14?". Slowed to a quarter, it also did it at the right whale. A mouse's double click never did.

**2. After a double click on "Skip", "Next whale" doesn't have the focus, and Enter does nothing.**

- **Input:** In a fresh browser at 1366 by 768, begin cutting the beluga and cut it as it lies. Double-click "Skip", wait a second, and press Enter.
- **Right answer:** The narwhal comes ashore, as it does after a single click and Enter. README.md says that a double click on "Skip" stops at the verdict, and that "Next whale" then has the focus, "so another press of Enter goes on".
- **What it did:** It stopped at the verdict with nothing focused, and Enter left it at the beluga. It's the same at the narwhal, where a double tap on a phone loses the focus too.

### Gaps for the owner to decide

- **A best plan's total can be out of reach, and the page doesn't say so.** It goes by the queues that the year had, and better cuts leave other queues. Play 1000 as it lies, accepting every suggestion, and the saga says "The best plan totals 653". Trying every way to cut all seven whales shows that the plan it offers can keep at most 650. In 1001 it says 679, and the most is 672. Should the saga say that the total is for this year's queues?
- **One damaged line loses all the past years.** With lines for 930 and 931, and one digit of 931's spoiled, the notice appears and 930's line goes too. If the saved year is a finished one, the old list is written over as the page opens, and no copy is left. Should the lines that can be read be kept?

### What was tried, and held

- 24 whole games in 12 years, half of them by "Try this plan", with random needs, drags, keys, undo and reloads. In 840 positions the ledger, picks, rings, slights and next queue matched a model written for this review, and so did the totals, stars and past years.
- 410 offered bests, against trying every way to cut.
- Double clicks and taps on the buttons that take a step, on a laptop and a phone, at full speed and slowed. A held Enter on Cut, "Next whale" and "Begin cutting".
- Odd year numbers, saves that were cut short or altered, bad plans, storage that was really full, a worker that couldn't be loaded, and closing the saga in the middle of its work.
- Two tabs beginning a year at once, and one moving a rope behind the other's question.
- Pictures at 320, 390, 844 and 1366 px, and with dark mode or forced colors.
