# The Cutter Chooses Last

This is a puzzle game for one player, in a web page. A whale has washed up between some Norse farms, and you're trusted to divide it, so long as you choose last. Your neighbors each value meat, blubber and bone in their own way. Cut so that the piece they leave is the one you want.

## Running it

The game is written in Stet, whose pages are experimental. It needs Node 22.15 or later to build, and has only been tried in Chromium.

    stet run              # serves the page at http://127.0.0.1:8080
    stet release          # writes it to site/dist
    stet prove            # proves the claims
    stet test --scripts   # runs the tests, which need Chromium

## Playing

Here is the first whale, from a fresh browser to its three stars.

1. Open the page. A beluga is ashore, and the need Lamps is selected, with a best of 143. Press Enter to begin cutting.
2. The rope lies upright, and would leave you 46. Its top stake has the focus, so press the right arrow four times.
3. Press Tab twice to reach the bottom stake, and then the left arrow three times. The rope now leaves you 143, with all the blubber.
4. Click "Cut, and let them choose". Gunnhild takes B, which is worth 99 to her against 95 for A.
5. The verdict is "You keep 143. No knife in Iceland could have done better." The beluga has three stars in the bar along the top.

A game is a year of seven whales, which draw from one neighbor up to four. At each whale you first choose which of your seven needs it will meet, and that sets what the goods are worth to you. Look at the whales still to come, and judge which needs to keep for them.

You can also drag a rope to slide it, or drag one of its ends to slant it. Everyone walks to the portion that they'd take, and the ledger shows why. There's a hint, and afterward you can see the best cuts. The button with the year on it opens the saga, which tells of this year and past ones, and lets you begin another.

## The rules

### Cutting and picking

- There's one cut for each neighbor, from a peg above the whale to a peg below it. Cuts can't cross or touch, so there's exactly one portion each. A unit goes to the side that its center is on.
- The units that are ringed are exactly those in the portion that's left for you. While you look at the best cuts, that's the portion that those would have left.
- Making the cut can't be undone. Pressing the Cut button in the middle of a drag lays the rope where it is.
- Each neighbor in turn takes the remaining portion that's worth most to them, by tastes that never change. A tie goes to the portion nearest the head. The page says so under the ledger, and points out each tie. Skipping the picks changes nothing but the wait.
- Your score is the worth to you of what's left. There are three stars: for a fair share, for the best that any cuts could leave you, and for halfway between.
- A neighbor who gets less than an even share of the whole whale, by their own tastes, is slighted. The slighted move to the front of the queue, in the order that they had, and a newcomer joins at the back.
- The verdict for no star names the slighted. Only if there are none do the neighbors think you a fine cutter.

### Needs, and the whales to come

- Each year from 930 to 1262 deals the same neighbors and needs to whoever plays it.
- You choose a need before you can move a rope, use the hint or cut. "Begin cutting" fixes it for good. Until then the selection belongs to the tab, and isn't saved.
- The needs that are left are offered in the order that the year deals them, each with its best possible, and with the suggested one selected. In a year with no plan, that's the first.
- Cutting a whale meets its need, however little you keep. No need is met twice, so the last whale, the blue, gets the one that's left with no choosing.
- While you choose and while you cut, the page shows the needs that are left, and each whale to come with its goods and its neighbors, but never its best possible. A newcomer's tastes are at the first whale that they come to.
- Only the next whale's neighbors are shown in their order. While you choose, that's the queue as it stands. While you cut, it's what the ropes would give as they lie, and afterward it's what your cuts gave. Later whales list theirs in the order in which they first came.

### The saga and plans

- The saga names each whale's need, and "Copy for a friend" names none.
- A plan is a need for each whale. A finished year's saga can show the best plan, whose best possibles add up to the most for the queues that the year really had. If yours is as good, the saga just says so. Closing the saga stops the work and forgets the plan.
- If the best plan beats yours, the saga warns that other cuts can leave other queues, so you may not reach its total. Only then does it offer "Try this plan", which closes the saga and begins the same year afresh with exactly that plan. "Begin that year" begins a year with no plan.
- A plan is saved with its year, and is never changed or worked out again. It only suggests, so the same needs and cuts give the same scores, bests and stars without it. Each whale comes ashore with its planned need selected and marked, and "Still to come" names the later ones.
- If you use a need that was planned for a later whale, "Still to come" says that it's already used. That whale comes ashore with nothing marked. It suggests the first need that's left and that no later whale has planned, though you may choose any that's left.

### Steps, clicks and the focus

- Five buttons take a step: "Begin cutting", "Skip", "Next whale", "Try this plan" and "Begin that year". If the last asks a question, the question is a step, and so is the year that "Give it up" begins.
- A new step has the focus. That's on the selected need while you choose, on the first rope's top stake while you cut, and on the button that goes on at a verdict.
- A held Enter or a double click, however slow, takes just one step.
- No click or tap does anything until the new step has been on the screen for 0.4 seconds, however slow the device. That includes one that's made while the search holds the page, or that begins in that time and ends later. It isn't acted on afterward, and it leaves the focus alone. Keys, scrolling and dragging a rope work at once.
- If the game moves on behind a dialog, as when the picks end behind "How to play", the new step has the focus once it's closed. But a dialog that was opened by a button in the bar along the top gives the focus back to that button.

### Saving

- The game is saved in your browser. A finished year gets a line among the saga's past years when its seventh whale is cut, or when the page finds it saved without one. A year that's given up gets none.
- A year has one line, which says what its saga said. Finishing it again replaces the line only if more was kept, or as much with more stars. Playing never loses a line or lowers its total, even in a tab that missed another's news.
- If another tab has played on unnoticed, a move here is dropped, and this tab catches up. That includes choosing a need, beginning a year, trying a plan, and agreeing to a question that was asked before the other tab played.
- Older saves are still read, with no plan. In one from before needs could be chosen, the cut whales and the one on the beach keep their needs, and choosing starts at the next.
- A saved year is read only if it fits these rules and its own deal. Otherwise it's set aside, and the page begins the year 1000. The past years are saved apart from it, so either survives the loss of the other.
- A notice says which save couldn't be read. It stays through moves and reloads until it's dismissed, and only comes back for another loss. A tab that had read a save before it was damaged has lost nothing, so it plays on without one.

## Limits

- **A browser that's killed can undo about the last minute of saves,** even a finished year.
- **One damaged line loses the whole list of past years.**
- **A best or a past year that's been edited by hand is believed,** so long as a whale's best isn't below its score. That cheats only the one who edits it.
- **The layout is for a default font of up to 24 px, in a window at least 360 px wide.** Within those, no number, label or button is cut off or overlapped, the page is no wider than the window, and the beach is at least 320 px wide. A table may scroll in its own box.
- **The search for the best cuts holds the page** when a whale comes ashore, and again at a reload. It covers every need that's offered, and isn't run again at "Begin cutting". With four neighbors that's about a third of a second, and about a second at the slowest stranding that any year can reach.
- **The best plan takes a few seconds,** in a worker, so it doesn't hold the page. If the worker's script can't be loaded, the page does the 49 searches itself, and is held for one at a time.

## What's proved

These hold for all cuts and queues, whenever the code returns an answer. The proofs take the whales' maps, the tastes and the shuffle as given. A *move* here is choosing a need, laying the cuts, making them, or going on to the next whale. Beginning a year or trying a plan isn't one, since it replaces the year.

- **The portions add up** to exactly the whale's whole units of each good. Each unit counts in the one portion that its center lies in. No cut runs through a center, and cuts never cross.
- **A cut's end goes to the peg that you move it to,** or stops just short enough to leave a peg for each cut beyond it. It pushes the others no further than it has to. Holding one end moves no cut's other end, and holding the middle keeps the slant.
- **Each neighbor takes the remaining portion that's worth most to them,** and on a tie the one nearest the head. Every tie is found, and nothing else is called one. Exactly one portion is left, and your score is its worth by that whale's need.
- **Nothing can beat the "best possible",** for any whale, need or queue, and there are real cuts that reach it.
- **The stars are for a fair share, for the best, and for halfway between.** A fair share is an even part of the whole whale, rounded up, or the best if that's less.
- **A neighbor is slighted exactly when they get less than an even share, and then picks strictly earlier** at the next whale. The first to pick is never slighted. The slighted keep their order, and so do the rest. Nobody drops out, and those who haven't come yet stay at the back.
- **The whales that are shown ahead are the rest of the year's,** with the goods that they hold. Once the need is chosen, the order and the turns that are promised for the next whale come true, if the cuts are made as they lie.
- **No need is met twice, and a finished year has met all seven.** The choice opens at every whale but the blue. Until it's made, any need that no whale has been given can be chosen, and no cut can be moved or made. After that, no move changes the need or reopens the choice.
- **No move changes the year's number, its plan or an earlier score.** Moving or making the cuts doesn't change the queue either. A whale is divided once, by the cuts as they lay, and those can't be moved afterward.
- **A year's record has each whale in its turn,** with the need that was fixed for it and the queue that the whale before it left. A year has four different neighbors.
- **No order of the needs beats the best plan,** for the queues that the year had. It gives each whale a different need, with that need's true best possible. The plan that's called yours has the needs that you met. Trying a plan begins the same year afresh with it.
- **There's always a need to suggest, and it's the one that the rules above name.** It's never one that's been met, or that's planned for a later whale. If you keep to the plan, the blue whale gets its last need.
- **A plan changes no score.** With any plan or none, the same moves lead to the same queues, needs and scores. The stars are the same too, so long as the page records the same bests, which is only tested.
- **Recording a year never loses a past year's line or lowers its total.** Only a finished year gets a line, with the sums of its scores, bests and stars. That replaces its old line exactly as the rules above say, and changes no other. The years are listed once each, in order.

The compiler also checks that only four functions save anything.

## What's checked as it runs

- A saved year's record is checked against its whales and its deal, each time that it's read.
- The best that's recorded for a whale has to be at least the score, at every cut and when a save is read. The search isn't run again for a saved year, which would hold up the page.
- The best plan has to be worked out from the finished year's own whales and queues, each with all seven needs.
- A plan has to have each of the seven needs, when it's tried and when it's read from a save.

## What's only tested

- **Each year deals what it always has, and each whale holds what its map shows.** Six deals are written out, and a checksum pins all 333.
- **The page gives the rules the right things,** such as the need that's selected, the cuts on the screen, and the search's score as the best to record.
- **The page draws and says the right things.** Page tests read back the offers, the ledger, the rings, the stars, the totals, the bynames, the ties, the slights and the verdicts, against answers worked out by hand. They also read what's suggested or planned, who comes to the whales after the next, and who is called new.
- **The saga shows the best plan, and begins it, as the rules above say.** It saves nothing unless you try the plan. test/refusals.mjs tries the saga with no worker, and with a clipboard that refuses.
- **The right things are saved.** That covers each finished year's line, older saves, the notice, two tabs at once, and dropping a move in a tab that missed another's news.
- **Steps, clicks and the focus follow their rules,** and so do dragging, touch, the keys, undo and skipping. test/presses.mjs doubles a year's presses in real time, with the processor slowed.
- **Larger text fits.** test/large_text.mjs measures each screen of the year 1000, in 19 pairings of font size and window, with the typefaces of the machine that runs it.

How long the searches take was only measured by hand.

## The code

| In site/src | What it has |
|-|-|
| rules/ | The rules and their claims, with no vars or views. Start at year.stet, division.stet and portions.stet. best_cuts.stet is the search, and proofs/best_cuts.stet says why it can't be beaten. proofs/year.stet says why a plan changes no score. offer.stet, outlook.stet and best_plan.stet are for choosing, looking ahead and the best plan |
| game.stet | The page's state, and the moves that change it |
| past.stet, notice.stet | The past years and the notice of a save that couldn't be read, each with its own save and view |
| steps.stet, dialogs.stet | What a button calls to take a step, to open a dialog or to ask a question |
| presses.stet, focus.stet | Which clicks and taps came too early to count, and where the focus goes. The two files above tell them when a step comes |
| saga.stet | The saga's dialog, which draws record.stet, hindsight.stet, another_year.stet and past.stet |
| layout.stet, grip.stet, words.stet | Plain functions for where things are drawn, what a press takes hold of, and what's said |
| art/ | The whales, the people, the goods and the shore, in SVG |
| the rest | The other views |

A file's styles and tests are beside it, under the same name. site/style.css has the shared styles and explains the shared widths, and app.css has every part's rules for a narrow column. The tests share the helpers in playing.tests and rules/samples.tests. The scripts in test/ drive the built page in Chromium, for what a page test can't have.

The page uses Stet's look, icons, dialogs, toasts, tooltips and shortcuts, with extra/data_table for all five tables and extra/undo. The ropes are written by hand, since widgets/range_slider is one level track with two thumbs, and these are slanting lines that push each other along. The needs are the browser's radio buttons, drawn as cards, with each number under its good. The notice is the look's alert and not a toast, since it follows what's saved, and has to go when another tab dismisses it.
