# Reviews

## 2027-01-08, of e168933

**No bug was found.**

### What was tried

All of it was on the served page, in Chromium.

- **The rules, including the proved ones,** against an AVL tree and a textbook red-black tree written for this review. There were 1,545 random operations on up to 31 keys, with given trees, reloads, and *Replace by* changed before and during removals. For each of their 1,718 repairs, which covered all 13 cases, the drawing before and after, the case's name, the right answer and the backward replay agreed. So did the replacing key on each card.
- **1,650 random actions,** many in the middle of an animation. After every 25, the trees and the counts of rotations were those that the address gives.
- **The form,** with 800 drafts that were balanced or nearly so, and six kinds of separator. It accepted just the balanced ones. Odd words were refused with a reason, there and in the key field.
- **Practice,** for each case, from four pairs of trees and under either choice. The case always came up, and Undo brought the trees back.
- **Links:** 21 odd or damaged ones, and Back after the field guide and after another page. One of 3,000 operations opens in 0.3 s.
- **Scores** in two tabs, cut short in storage, and with storage full.
- **Doing things twice:** double clicks on a history's replay, Done and Reset, and a held Enter. Also Undo with the history on a later page, dragging through a repair, *Just watch*, and the fullest trees at 320 pixels in the dark theme.

### For the owner to decide

README.md gives the first two as deliberate. They're here because they can cost a learner work.

- **A link with a typo can't be mended in the address bar.** Open `/?tree=avl_50_30_70_20&next=10_-70_`. The notice doesn't say which part is wrong, and the example's address replaces what was typed. Should the typed address stay until the learner does something?
- **A very long session can't be reloaded.** `stet run` serves an address of 3,500 operations (16 KB), and answers one of 4,000 with error 431. The page gives no warning as its address grows, and the trees are kept nowhere else.
- **In a burst of changes, the address can be half a second behind.** That began after about 25 changes at three or more a second, and it always caught up. A reload in that moment loses the last operation. Only a script went fast enough to see it.
- **Nothing checks that the page passes *Replace by* to *Surprise me* and Practice.** It does today. But in a copy where both always got *Next larger*, all 180 tests passed, and no claim covers that code. Is it worth a page test?

## 2027-01-08, a second look, of 55e8d02

**No bug was found.** The code is the same as in the review above, so this one looked elsewhere.

### What was tried

All of it was on the release build, from a plain file server, in Chromium.

- **What the cards say,** against the tree that's drawn, for 1,146 repairs in 1,080 random operations under both choices of *Replace by*. Every wording of a question and an explanation came up. The keys, sides, heights and changes of color that they named were right. So were the inner subtree, the rings, the amber heights, the "−1" tag, the small drawing on the card, and the panel's height and count of rotations.
- **Aiming at a node,** at nine points of each, in trees of 31 keys and a preview of 10 levels, from 320 to 1280 pixels wide. No point belonged to another node.
- **Double clicks and taps where the page moves under the pointer:** Practice, Next repair, Done and *Skip to the end*, 252 times in six sizes of window, with reduced motion. None pressed another control.
- **Two things at once:** typing in the key field and the form, and reading the field guide, while *Just watch* plays. Nothing typed was lost.
- **Leaving and returning:** Back with and without the browser's page cache, scores earned in between, and a frozen tab. With storage blocked, answers are still marked, and the page says that it couldn't save.
- **Limits:** Undo goes back exactly 30 of 32 steps. With 3,000 operations done or waiting, and the processor slowed four times, *Surprise me*, Practice, skipping, Clear and Undo each took under a second.
- **Other ways to use it:** the keyboard's focus after a button goes, forced colors, larger default fonts, a phone held sideways, and the history's sizes of page.

### For the owner to decide

- **A misspelled or repeated part of a link is dropped with no notice.** `/?tree=red-black_20_10_40r_30_50&next=-20&Replace=smaller` replaces 20 by 30, where the teacher meant 10. `&Next=5`, `&amp;next=5` and a second `next` lose their operations. The address is then rewritten without them. Ignoring unknown parts suits links with tracking tags, but should a near miss count as damage?
- **Practice and then a reload loses the learner's trees.** Open `/?tree=avl_20_10`, practice Red sibling, and reload. Undo is off, though the page had said "Undo brings yours back", and the browser has no entry for Back to return to. README.md gives this as deliberate. Should replacing the trees add such an entry?
- **Practice finishes an exercise that's under way, without saying so.** Open `/?done=1_2&next=3_4_5`, and practice Right-Right at the first question. All three operations are done unasked, and the history names their cases. Undo brings the questions back, but neither the page nor README.md says that they were skipped.
- **The release only works at the top of a site.** Served from a folder, as on a course's site, it shows just "This page did not load fully." That's Stet's default (`stet doc PAGES`), and README.md doesn't mention it.
- **Two small things.** Once the history's *Rows per page* is changed, 5 is no longer offered. With the browser's default font doubled, *Replay backward* runs up to 11 pixels past its panel, at 390 and 800 wide.
