# The Cutter Chooses Last

A whale has washed up between some Norse farms, and you're trusted to divide it, so long as you choose last. Your neighbors each value meat, blubber and bone in their own way. Cut so that the piece they leave is the one you want.

    stet run        # serves the page at http://127.0.0.1:8080
    stet release    # writes it to site/dist

It's written in Stet, whose pages are experimental. It needs Node 22.15 or later to build, and has only been tried in Chromium.

## Playing

When a whale comes ashore, first choose which of your needs it will meet. Each shows the best that it could give you here, and you can see the whales still to come, so judge which needs to keep for them.

Drag a rope to slide it, or drag one of its ends to slant it. With the keyboard, Tab to a rope and use the arrow keys. Everyone walks to the portion that they'd take, and the ledger shows why. The units that are left for you are ringed. When you like them, make the cut. That can't be undone. Then watch the neighbors pick, or skip to the verdict.

A game is a year of seven whales, which draw from one neighbor up to four. Each whale has three stars: for a fair share, for the best that any cuts could leave you, and for halfway between. There's a hint, and afterward you can see the best cuts. A finished year's saga can show the best plan for your needs, and if that beats yours, you can try it. Each year from 930 to 1262 deals the same neighbors and needs to whoever plays it. The game is saved in your browser, and the saga lists the years that you've finished.

## The rules

The brief left these open. The owner has since settled some, and the page settles the rest.

- There's one cut for each neighbor, from a peg above the whale to a peg below it. Cuts can't cross or touch, so there's exactly one portion each. A unit goes to the side that its center is on.
- A tie goes to the portion nearest the head. The page says so under the ledger, and points out each tie.
- "Treated too poorly" means getting less than an even share of the whole whale, by one's own tastes. The slighted move to the front of the queue, in the order that they had. A newcomer joins at the back.
- A neighbor's tastes never change. Yours are those of the need that you choose for the whale, before you can move a rope, use the hint or cut.
- No need is met twice in a year, and a finished year has met all seven. Cutting a whale meets its need, however little you keep. The blue whale gets the one that's left, with no choosing.
- The needs that are left are offered in the order that the year deals them, with the suggested one selected. In a year with no plan, that's the first. The selection belongs to the tab, and isn't saved. "Begin cutting" fixes it, and from then on that whale's need never changes.
- While you choose and while you cut, the page shows the needs that are left, and each whale to come with its goods and its neighbors, but never its best possible. A newcomer's tastes are at the first whale that they come to.
- Only the next whale's neighbors are shown in their order. While you choose, that's the queue as it stands. While you cut, it's what the ropes would give as they lie, and afterward it's what your cuts gave. Later whales list theirs in the order in which they first came.
- The best plan is the order of the seven needs whose best possibles add up to the most, for the queues that the year really had. No order beats it. If yours is as good, the saga just says so. Otherwise it adds that other cuts can leave other queues, so you may not reach that total. Closing the saga stops the work and forgets the plan, unless you try it.
- "Try this plan" is offered only under a best plan that beats yours. It begins the same year afresh with exactly the plan that's shown, and closes the saga. The plan is saved with the year, and is never changed or worked out again. "Begin that year" begins a year with no plan.
- A plan only suggests. Each whale comes ashore with its planned need selected and marked, and "Still to come" names the later ones. The same needs and cuts give the same scores, bests and stars, with a plan or without.
- If you give a whale a need that was planned for a later one, that need still can't be met twice. "Still to come" then says that it's already used. The later whale comes ashore with nothing marked. It has the first need selected that's left, in the dealt order, and that no later whale has planned, though you may choose any that's left. The blue whale gets the one that remains.
- The saga names each whale's need, and "Copy for a friend" names none.
- The verdict for no star names the slighted. Only if there are none do the neighbors think you a fine cutter.
- The units that are ringed are exactly those in the portion that's left for you. While you look at the best cuts, that's the portion that those would have left.
- Skipping the picks changes nothing but the wait. A double click on "Skip", or a held Enter, stops at the verdict. "Next whale" then has the focus, so another press of Enter goes on.
- If the game moves on behind a dialog, as when the picks end behind "How to play", the new step has the focus once it's closed. A dialog that was opened by a button in the bar along the top gives the focus back to that button.
- After "Next whale", and after beginning a year, the selected need has the focus. After "Begin cutting", and at the blue whale, the first rope's top stake has it. A double click or a held Enter on either button, or on "Try this plan", takes just that one step.
- After "Next whale", "Begin cutting", "Skip", "Try this plan" or "Begin that year", a click or tap does nothing until the new step has been on the screen for 0.4 seconds. That includes one that's made while the search holds the page, or that begins in that time and ends later. It isn't acted on afterward, and it leaves the focus alone. Keys, scrolling and dragging a rope work at once, and a slower double click still takes one step. If "Begin that year" asks a question, the question is a step, and so is the year that "Give it up" begins.
- A finished year is kept. It gets a line among the saga's past years when its seventh whale is cut, or when the page finds it saved without one. A year that's given up gets none.
- A year has one line, which says what its saga said. Finishing it again replaces the line only if more was kept, or as much with more stars. Playing never loses a line or lowers its total, even in a tab that missed another's news.
- A year that was saved before needs could be chosen is still read. Its cut whales and the one on the beach keep their needs, and choosing starts at the next. One that was saved before plans could be tried is read with no plan.
- A saved year is read only if it fits these rules and its own deal. Otherwise it's set aside, and the page begins the year 1000 with a notice. The past years are saved apart from it, so either survives the loss of the other, and the notice says which couldn't be read.
- The notice stays, through moves and reloads, until it's dismissed. It only comes back for another loss. A tab that had already read a save before it was damaged has lost nothing, so it plays on without one.
- If another tab has played on unnoticed, a move here is dropped, and this tab catches up. That includes choosing a need, beginning a year, trying a plan, and agreeing to a question that was asked before the other tab played.
- Pressing the Cut button in the middle of a drag lays the rope where it is.

### Limits

- **A best or a past year that's been edited by hand is believed,** so long as a whale's best isn't below its score. That cheats only the one who edits it.
- **No click or tap counts for 0.4 seconds** after the five buttons that are named above, from when the new step is on the screen, however slow the device.
- **The layout is for a default font of up to 24 px, in a window at least 360 px wide.** Within those, no number, label or button is cut off or overlapped, the page is no wider than the window, and the beach is at least 320 px wide. A table may scroll in its own box.
- **The search holds the page** when a whale comes ashore, and again at a reload. It covers every need that's offered, and isn't run again at "Begin cutting". With four neighbors that's about a third of a second, and about a second at the slowest stranding that any year can reach.
- **The best plan takes a few seconds,** in a worker, so it doesn't hold the page. If the worker's script can't be loaded, the page does the 49 searches itself, and is held for one at a time.

### What's proved

These hold for all cuts and queues, whenever the code returns an answer. The proofs cover the rules, and take the whales' maps, the tastes and the shuffle as given. That the page hands the rules the right things, and shows and saves their answers, is only tested.

A *move* here is choosing a need, laying the cuts, making them, or going on to the next whale. Beginning a year or trying a plan isn't one, since it replaces the year.

- **The portions add up.** For each good, they hold exactly as many whole units as the whale does. Each unit counts in the one portion whose cuts its center lies between. No cut runs through a unit's center, and cuts never cross.
- **Each neighbor takes the remaining portion that's worth most to them,** and on a tie the one nearest the head. No portion is taken twice, and nobody would rather have yours or a later picker's. Every tie is found, and nothing else is called one.
- **Exactly one portion is left, and your score is its worth to you,** by the need that was fixed for that whale.
- **Nothing can beat the "best possible".** For every whale, need and queue, the search ends with real cuts, and no other cuts leave you more. That goes for each need that's offered too.
- **No need is met twice in a year, and a finished year has met all seven.** The needs that are left are exactly those that no whale has been given, in the dealt order. While the choice is open, any of them can be chosen, and no cut can be moved or made. It opens at every whale but the blue.
- **Once cutting has begun at a whale, no move changes its need** or reopens its choice.
- **No order of the needs beats the best plan,** for the queues that the year had. It gives each whale a different need, with the true best possible for that need and queue. The plan that's called yours has the needs that you met. Other cuts can leave other queues, so trying the best plan may not reach its total.
- **Trying a plan begins the same year afresh, with that plan's need for each whale, and no move changes the plan.**
- **The need that's suggested is the planned one, unless that's been used,** and then it's the first that's left which no later whale has planned. There always is one. With no plan, it's the first that's left. It's never one that's been met, or that's planned for a later whale. If you keep to the plan, every whale's planned need is suggested, and the blue whale gets the last.
- **A plan changes no score.** With any plan or none, the same moves lead to the same queues, needs and scores. The stars are the same too, so long as the page records the same bests, which is only tested.
- **The whales that are shown ahead are the rest of the year's, with the goods that they hold.** Once the need is chosen, the next one's order is the one that it gets if the cuts are made as they lie.
- **The stars are for a fair share, for the best, and for halfway between.** A fair share is an even part of the whole whale, rounded up, or the best if that's less.
- **A neighbor is slighted exactly when they get less than an even share, and then picks strictly earlier** at the next whale. The first to pick is never slighted. The slighted keep their order, and so do the rest. Nobody drops out of the queue, and those who haven't come yet stay at the back.
- **The turn that's promised for next time is the one that they get,** if the cuts are made as they lie.
- **A cut's end goes to the peg that you move it to,** or stops just short enough to leave a peg for each cut beyond it. It pushes the others no further than it has to. Holding one end moves no cut's other end, and holding the middle keeps the slant.
- **No move changes the year's number or an earlier score.** Moving the cuts or dividing the whale doesn't change the queue either. A whale is divided once, by the cuts as they lay, and those can't be moved afterward.
- **A year's record fits its whales.** It has each in its turn, with the need that was fixed for it and the queue that the whale before it left. A year has four different neighbors, and each need once.
- **Recording a year never loses a past year's line or lowers its total.** Only a year with all seven whales cut gets a line, which has the sums of their scores, their bests and their stars. It replaces that year's line exactly when more was kept, or as much with more stars, and changes no other. The years are listed once each, in order. This doesn't protect a saved list that can't be read, which is lost whole.

The compiler also checks that only four functions save anything. What each one saves is only tested, and so is dropping a move in a tab that missed another's news.

### What's checked as it runs

- **A saved year's record fits its whales and its deal,** each time that it's read.
- **The best that's recorded for a whale is at least the score,** at every cut and when a save is read. The search isn't run again for a saved year, which would hold up the page.
- **The best plan is worked out from the finished year's own whales and queues,** each with all seven needs.
- **A plan has each of the seven needs,** when it's tried and when it's read from a save.

### What's only tested

- **That each year deals what it always has.** Six deals are written out, and a checksum pins all 333.
- **Reading the whales' maps.** What each whale holds is compared with a count of its map.
- **That the page gives the rules the right things,** such as the need that's selected, the cuts on the screen, and the search's score as the best to record.
- **Who is shown as coming to the whales after the next,** and who is called new.
- **That the saga shows the best plan just when it beats yours,** warns then that its total may be out of reach, stops when it's closed, and saves nothing unless you try it.
- **That "Try this plan" is offered just then, and begins the plan that's shown,** that the suggested need is the one selected, and that "Begin that year" leaves the plan behind.
- **All that the page draws and says,** including the offers, what's called planned, the ledger, the stars, the totals, the bynames, the rings, and the wording of ties, slights and verdicts. Page tests read them back against answers worked out by hand.
- **That each finished year is recorded, in the newest list that's saved,** even by a tab that missed the news.
- **That an early click or tap does nothing.** Page tests try each button that takes a step, and test/presses.mjs doubles a year's presses in real time, with the processor slowed.
- **That larger text fits.** test/large_text.mjs measures each screen of the year 1000, in 19 pairings of font size and window, with the typefaces of the machine that runs it.
- **The notice, the focus, double clicks, a held Enter, and that skipping changes nothing but the wait.**
- **Dragging, touch, the keys, undo, saving and two tabs at once,** and that a year which was saved before needs could be chosen, or a plan tried, is still read.

The pauses, and the best plan without a worker, were only tried by hand.

## The code

| In site/src | What it has |
|-|-|
| rules/ | The rules and their claims, with no vars or views. Start at year.stet, division.stet and portions.stet. best_cuts.stet is the search, and proofs/best_cuts.stet says why it can't be beaten. proofs/year.stet says why a plan changes no score. offer.stet, outlook.stet and best_plan.stet are for choosing, looking ahead and the best plan |
| game.stet | The page's state, and the moves that change it |
| past.stet, notice.stet | The saved past years, and the notice of a save that couldn't be read |
| presses.stet, focus.stet | Which clicks and taps came too early to count, and where the focus goes at each step |
| layout.stet, grip.stet, words.stet | Plain functions for where things are drawn, what a press takes hold of, and what's said |
| art/ | The whales, the people, the goods and the shore, in SVG |
| the rest | The views, each with its own styles |

The scripts in test/ drive the built page in Chromium, for what a page test can't have. `stet test --scripts` runs them.

The page uses Stet's look, icons, dialogs, toasts, tooltips and shortcuts, with extra/data_table for all five tables and extra/undo. The ropes are written by hand, since widgets/range_slider is one level track with two thumbs, and these are slanting lines that push each other along. The needs are the browser's radio buttons, drawn as cards, with each number under its good. The notice is the look's alert and not a toast, since it follows what's saved, and has to go when another tab dismisses it.
