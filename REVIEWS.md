# Reviews

## 2027-01-08, of e168933

**No bug was found.**

### What was tried

All of it was on the served page, in Chromium.

- **The rules, including the proved ones,** against an AVL tree and a textbook red-black tree written for this review. There were 1,545 random operations on up to 31 keys, with given trees, reloads, and *Replace by* changed before and during removals. For each of their 1,718 repairs, which covered all 13 cases, the drawing before and after, the case's name, the right answer and the backward replay agreed. So did the replacing key on each card.
- **1,650 random actions,** many in the middle of an animation. After every 25, the trees and the counts of rotations were those that the address gives.
- **The form,** with 800 drafts that were balanced or nearly so, and six kinds of separator. It accepted just the balanced ones. Odd words were refused with a reason, there and in the key field.
- **Practice,** for each case, from four pairs of trees and under either choice. The case always came up, and Undo brought the trees back.
- **Links:** 21 odd or damaged ones, and Back after the field guide and after another page. One of 3,000 operations opens in 0.3 s.
- **Scores** in two tabs, cut short in storage, and with storage full.
- **Doing things twice:** double clicks on a history's replay, Done and Reset, and a held Enter. Also Undo with the history on a later page, dragging through a repair, *Just watch*, and the fullest trees at 320 pixels in the dark theme.

### For the owner to decide

README.md gives the first two as deliberate. They're here because they can cost a learner work.

- **A link with a typo can't be mended in the address bar.** Open `/?tree=avl_50_30_70_20&next=10_-70_`. The notice doesn't say which part is wrong, and the example's address replaces what was typed. Should the typed address stay until the learner does something?
- **A very long session can't be reloaded.** `stet run` serves an address of 3,500 operations (16 KB), and answers one of 4,000 with error 431. The page gives no warning as its address grows, and the trees are kept nowhere else.
- **In a burst of changes, the address can be half a second behind.** That began after about 25 changes at three or more a second, and it always caught up. A reload in that moment loses the last operation. Only a script went fast enough to see it.
- **Nothing checks that the page passes *Replace by* to *Surprise me* and Practice.** It does today. But in a copy where both always got *Next larger*, all 180 tests passed, and no claim covers that code. Is it worth a page test?
