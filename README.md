# Balancing Search Trees

This web page is for students who are learning AVL and red-black trees, and for teachers who set them exercises. It adds and removes the same keys in one tree of each kind, side by side. When a tree needs a repair, the page stops and asks which node will rise. Then it slides the subtrees into place and names the case, and you can replay that backward.

## Try an exercise

The page is written in Stet, and has no server of its own. Stet's pages are experimental, and this one has only been tried in Chromium. To run it, type this in the project's folder:

    stet run --watch

1. Open <http://127.0.0.1:8080/?done=1_2>. Both trees already hold the keys 1 and 2.
2. Type `3` in the key field, and press *Add*. The new key hangs below 2, and the card under each tree asks "Which node will rise?"
3. The AVL tree's card says "1 is out of balance: its right side has height 2, and its left side 0." The answer is 2, so click that node. The card says "Yes, 2 rises", and names the Right-Right case.
4. The red-black tree's card says "3 is red, and so is its parent, 2." Click 2 there as well. This is the Right-Right line case, and your score is now "2 of 2 right · 2 of 13 cases".

Here are the trees, with an `r` after each red key:

    AVL, when asked    Repaired      Red-black, when asked    Repaired

       1                  2             1                        2
        \                / \             \                      / \
         2              1   3             2r                  1r   3r
          \                                \
           3                                3r

Then try *Replay backward*, or *Surprise me* for another question.

## What is proved, and what is only tested

Stet's prover has checked the trees' logic for every input. It's proved that after each operation both trees hold the same keys, in order, and are balanced. It's also proved that no repair changes the order of the keys, that each repair's case fits the tree's shape, and that a prediction is marked right only when it is.

The rest is only tested. That includes reading what you type or link to, what each button does, drawing on the screen, the English names and explanations, and that the repairs are the very ones in the textbook. [Proofs and tests](#proofs-and-tests) has the full lists.

## The rules

### The trees

Textbooks differ, and these are the choices here. A leaf has height 1. The red-black cases are those of *Introduction to Algorithms*. A double rotation is two questions, each named for the shape that it starts from, so Left-Right is followed by Left-Left. If the node that rose first is then out of balance too, the second question says that it gets no repair of its own.

Keys go from 0 to 999, and the trees hold 31 at most, so that they stay readable. Each key has a column of its own, so you can see that a rotation only moves nodes up and down. Red nodes are square as well as red, wherever they're drawn, and all others are round.

### Entering keys

- **Add and Remove** take `42`, `5 3 8` or `1-7`. A comma always separates keys, so `1,000` is 1 and 0. Keys that are entered during a question wait their turn.
- **Keys that don't fit** stay in the field, in the order typed and separated by spaces, even if none fitted. A run such as `40-42` is written out.
- **Clicking a node** of a tree whose card says that it's balanced puts its key in the field, after what you typed. It replaces the last click's key if that's alone there, and you haven't edited the field since.
- ***Surprise me*** picks a key that causes a rotation, when it can, but removes none while there are fewer than 10.

### Answering and practicing

- **Predict** by clicking a node, or its button below the tree. A red-black repair may only change colors, and then the answer is "None". A question waits until you answer it, skip it or turn on *Just watch*, which plays on without asking.
- **Go to its question,** on a finished tree's card, shows the other tree and the question that's waiting there, and moves the focus. If that panel was showing a repair, it goes on to the question. In a window too short for both, the tree comes first.
- **Replay** a repair backward or forward, or drag through it. The history has every earlier one, newest first, with five rows to a page.
- **Practice** any of the 13 cases from the field guide. It first skips any operations that are waiting or have a question open. A note then says how many, and that Undo brings them back. If the case needs other trees, the only note is that Undo brings yours back.
- **Scores** are kept in the browser. Every prediction is scored, even one that's asked again after Undo or a reload, since this is practice. A question that's skipped or watched isn't. A count stops at 4,294,967,295.
- **The pointer is ignored for 300 ms,** so that a double click can't press something unseen, by a card that has moved on, by the panels after *Go to its question*, and by the page after the form's Start or Cancel.

### Replacing a node that has two children

*Replace by*, beside Remove, says which key takes the place of a node with two children, in both trees. *Next larger*, where it starts, is the smallest key on the node's right. *Next smaller* is the largest key on its left. That key's old node goes, the place keeps its color, and the card names the key. The choice makes no difference to any other operation.

You can change it at any time, and no node moves. A removal goes by what's chosen when the search for its key begins, and keeps that even after a reload. So those that are waiting follow the new choice, as does one that Undo puts back in the queue. *Surprise me* and Practice look ahead by the current choice.

### Starting from a tree

*Start from a tree* lets you copy in a tree from your homework. Choose AVL or red-black, and list the keys, each after its parent, separated by spaces or commas. Each hangs where a plain search tree would put it, with no repair. In a red-black tree, a key with `r` or `R` straight after it is red, and the others are black: `20 10 40r 30 50`.

The preview draws what you've typed, balanced or not, up to 10 levels. Clicking a node of a red-black preview flips its color, in the text too. From the keyboard, type or delete the `r`. The form keeps its text and choice until a reload, and Cancel or Escape changes nothing else. A click outside doesn't close it.

**Start is off while there's a problem,** and the form explains the first. An empty field just asks for keys. The earliest mistake in the text comes first, with no preview: a word that isn't a key (there are no runs here), a red key in an AVL tree, a repeated key, or one key too many. A word that makes several of those mistakes is refused for the first in that list. Then comes the first of these:

1. An AVL node is out of balance.
2. The root is red.
3. A red node has a red parent.
4. The paths down a node's two sides have different numbers of black nodes, counting neither the node itself nor empty places.

Where several nodes break that rule, the deepest is named and ringed, and of those the leftmost.

**Start** puts the given tree in its own panel, and moves the focus there. The other panel gets what adding those keys to an empty tree gives, taking the given tree row by row from the top, each row left to right. Nothing is asked or scored, and both counts of rotations are 0. The history begins with a row for the start, which says which tree was given.

### Clear, Undo and reloading

- **Clear and Start** drop the old trees, the history, any open question and the waiting keys. The key field and *Just watch* stay as they were.
- **Undo** takes back the last entry, skip, practice, start or clearing, up to 30 times, but not the scores.
- ***Replace by*** isn't a step for Undo, and Undo, Clear, Start and Practice leave it alone.
- **The address** is the only place where the trees and *Replace by* are kept. It holds any tree that you gave and your operations since, but not your answers. So a reload or a shared link gives the same trees, and asks an unfinished operation again from its start.
- **A reload** ends Undo's steps, so trees that Start, Clear or Practice replaced are then gone.
- **A long address** isn't shortened, so a host may refuse it at about 2,000 operations. Clear or Start begins it afresh.

### Writing a link by hand

    /?tree=red-black_20_10_40r_30_50&next=-10
    /?tree=avl_50_30_70_20&done=40&next=10_-70
    /?done=1_2_3_4_5_6_7&next=-4&replace=smaller

A link has up to four parts, and any can be left out. With none of the first three, it opens the usual example.

- `tree` is `avl` or `red-black`, and then the keys as in the form, with `_` before each.
- `done` is the operations that are already finished. `10` adds 10, `-70` removes 70, and `_` separates them.
- `next` is the operations to be asked, written the same way.
- `replace=smaller` opens with *Next smaller* chosen, and does the link's removals that way. `replace=larger` is the same as leaving it out.

`-70larger` or `-70smaller` is a removal that has already begun that way, whatever `replace` says. It can be in `done`, or first in `next`. The page writes it when you've changed the choice since a node with two children was removed, so that the address still gives the trees on screen.

**A part is ignored** if it has any other name, even a tracking tag or a near miss such as `Next`. So is one of the four that comes again, since the first counts. The link opens without them, and a notice names each. An empty part, as after a last `&`, needs no notice, and nor does anything after `#`.

**A link is damaged** if the form would refuse its tree, if a word can't be read or isn't allowed where it is, if its operations would ever make too many keys, counting the tree's, or if `replace` has any other value. Nothing is taken from a damaged link, so it opens the example with *Next larger* chosen. The notice names the first part that's wrong, in the order above, and the earliest mistake in it. It gives the form's own explanation, or quotes the word, or says that it's empty, or names the key that doesn't fit. It doesn't list ignored parts as well. What you typed stays in the address, to be mended, until the page has something other than the example to put there.

Either notice is above the trees, so a link that ends in `#guide` opens below it, at the field guide.

## Proofs and tests

Read the tables with "Where the proofs stop", below. Paths are in site/src, except for those in test/.

### Proved

| The trees | Where it's claimed |
|-|-|
| After each finished operation, both trees hold the same keys, in ascending order. The operation's key has come or gone, and no other has. | `Pair` and `Pair.apply` in rules/pair.stet |
| Both are balanced by then. The two sides of every AVL node differ in height by at most 1. The red-black tree has a black root, no red under red, and the same number of black nodes on every path. | `Pair`, by the definitions in rules/balance.stet |
| Each operation or repair starts from what the one before it left. The first operation starts from the given or empty trees, and the last repair leaves the finished tree. | `Session` in lesson/session.stet, `Trace` in rules/trace.stet |
| A key first goes in or comes out as in a plain search tree. Until the first repair, nothing is rotated and every remaining node keeps its color. | `Session`, by the definitions in rules/moves.stet |
| A node with two children is replaced as *Replace by* says, by the choice that its removal began with, and the place keeps its color. | `next_takes_the_place` in rules/neighbors.stet, with `Pair.apply`, `Session`, and its `start_next`, `answer` and `skip_to_end` |
| The card's sentence names that key, and says whether it's the next larger or smaller. What it says of color is only tested. | `change` in lesson/wording.stet |
| Working out an operation, moving on after an answer and skipping to the end always finish, without a panic. | `Pair.apply`, `start_next`, `answer` and `skip_to_end` |

| Repairs and questions | Where it's claimed |
|-|-|
| No rotation or other repair changes the left-to-right order of the keys. | `Repair` in rules/trace.stet |
| A repair's case matches the shape of the tree that it starts from, and is a case for that kind of tree. | `Repair`, by `fits` in rules/cases.stet, and `Pair.apply` |
| Apart from colors, a repair is one rotation of the node that's said to rise, or no change at all. So every rotation has a question of its own. | `Repair.riser` in rules/trace.stet |
| An answer moves one tree on by one repair. Operations start in the order that they were entered, and each waits until every repair of the one before has been answered or skipped. | `Session`, and its `answer`, `tree`, `enqueue` and `start_next` |
| A prediction is marked right if it says what happens to the tree, and only then. | `mark` in lesson/round.stet |
| The key that rises is among those offered, and is never the only one. In an AVL repair, some key always rises. | `Lane.candidates` in lesson/round.stet, and `Repair.riser` |
| Scoring a prediction adds one to a case's count of right or wrong answers, unless that's at its ceiling, and changes no other count. It never panics, whatever the scores were. | `Scores.record` in lesson/topics.stet |

| What you enter | Where it's claimed |
|-|-|
| A tree that you list is accepted if it has 1 to 31 different keys, has no red key if it's AVL, and is balanced. No other is. | `judge` in lesson/draft.stet, `flaw_in` in rules/flaws.stet |
| The accepted tree is exactly the one listed, in shape and colors, with each key hung where a plain search tree would put it. The other tree holds the same keys, and is balanced. That it's made row by row is only tested. | `judge`, `Given.of` in rules/given.stet, and `Pair` |
| Starting from a tree gives those two trees, no history and nothing waiting. Later operations never change the record of what was given. | `Session.new`, and `enqueue`, `start_next`, `answer` and `skip_to_end` |
| The page knows which keys the trees will hold once the waiting operations are done. It isn't proved to foresee their shapes, which *Surprise me* and Practice go by. | `Session.final_pair` |
| No key that you add is dropped in silence: it's queued, or it's there already, or it's listed as not fitting. That a key is turned away only when the trees are full is only tested. | `plan_for_keys` in lesson/entry.stet |
| Clicking a node keeps what you typed in the key field. Telling your typing from an earlier click's key is only tested. | `Field.pick` in lesson/entry.stet |
| No part of a link is lost. The first with each of the four names is kept, and any part that says something else is listed as ignored. Splitting the address into parts, following those that are kept and naming the rest in the notice are only tested. | `Link.of` in lesson/link.stet |

| The picture | Where it's claimed |
|-|-|
| A question's picture is of the tree that its repair starts from, and doesn't point out the answer. A repair's picture goes from that tree to the repaired one. | `Shot.of` in drawing/shot.stet |
| At a question, and at both ends of a repair, the picture has just that tree's nodes, each with the right column, level, parent, height and color. At a question, its edges join each node to its parent, and there are no others. | `Picture.between` in drawing/picture.stet, `spots` in drawing/layout.stet |
| All through a repair, played either way, each key stays in its own column. | `Picture.between` |
| A larger key's column is further right, and a deeper level is lower. | `keeps_its_order` in drawing/layout.stet, with `Picture.between` |

### Where the proofs stop

- **At what goes in.** No claim covers reading keys and colors from what you type or from a link. Nor does one cover the handlers in lab.stet, which decide when to answer or skip, which case to score, and what to pass on, such as *Replace by*.
- **At what comes out.** The proved picture is a list of positions and colors. No claim covers drawing it, naming its case in English, putting text on a card or back in the key field, writing the address or saving the scores.
- **At panics,** except where a rule says that there are none. Elsewhere, indexes and sums are checked as the page runs, and a rule holds if its code finishes. Even "without a panic" leaves out running out of memory or stack, and a height that overflows 64 bits.
- **At a few definitions that the claims share with the code,** such as `Tree.child`, `Tree.is_red`, `Cursor.whole` and a draft's `read_label`. A slip in one would change both, so read them as part of the claims.

### Only tested

Any rule above that isn't in those tables is only tested, and so are these:

- That the screen shows the proved picture, under the right English name. views/panel.tests reads each case and its mirror image from where the nodes are drawn, works out the name and the answer for itself, and replays the repair backward.
- That the repairs are the textbook's own, in its order and with its changes of color. The claims would allow any others that fit their shapes and end in balance.
- The levels and colors in the middle of a slide, a repair's edges, the picture of a key going in or out, the rings and highlights, and the explanations.
- That no node, height or "−1" tag is cut off or covered while a tree is at rest. drawing/labels.tests fills and empties the trees in many orders, and views/tree_drawing.tests measures the fullest in Chromium, 1280 and 390 wide.
- That the cards, the form, *Replace by* and a link's notice fit from 320 pixels up, that the form and *Replace by* work by keyboard, and that the page's notes, and the panel that a button leads to, are in view.
- That the address always opens the trees on screen, with no notice, even after Back or Forward. Every tree of up to 8 keys that can be given is written as a link and read back.
- That Add, Remove, *Surprise me* and Replay skip no operation.
- Which problem the form names, and which node it rings. rules/flaws.tests compares them with a slow model's, for every AVL draft of up to 9 keys and every red-black one of up to 7.
- That *Next smaller* is the mirror image of *Next larger*, through every repair, in rules/pair.tests.

A page test can't read the style sheets' colors. So the scripts test/colors_*.py take screenshots, in both themes, of two questions, the fullest trees at 1280 and 390 wide, the field guide and a red-black preview. They check that red nodes are red and square, that black ones are black and round, and that each key, height and "−1" has a contrast of at least 3 to 1 with what's behind it. Nothing checks the other colors, so look at the page after you change one.

## Working on the code

    stet prove          # proves the claims
    stet test           # runs the tests, and with --scripts those in test/ too
    stet release        # writes the site to site/dist

The same release works on a plain file server at the top of a site or in any folder, such as `/course/trees/`, and its address stays in that folder. test/folder.py tests that in Chromium.

| Where | What it has |
|-|-|
| rules/ | The two trees, their repairs, the check of a given tree, and their proofs |
| lesson/ | Questions, the queue, playback, wording, drafts and practice, as plain values. link.stet says what a link opens, and script.stet how it's written |
| drawing/ | Where each thing is drawn at each moment |
| views/ | The markup, with a style sheet beside each view, and the scrolling and pointer guard that views share |
| lab.stet, record.stet, address.stet | The page's state, the saved scores and the address |

The page's tests are filed by subject, in site/src and views/, and each file begins by saying what belongs in it. They share the helpers in reading.tests, and any test can use those in rules/sketch.tests. The scripts in test/ are checks, and test/support/ has the code that they share. Spec functions and slow models may look like copies of the code that they check. Keep them apart from it, or one slip would change both.

Of Stet's parts, it uses the look, icons, data_table, dialog, toasts and undo. It leaves these:

- tree_view draws a folding outline, which can't show left and right children or a rotation.
- zoomable isn't needed, since a tree always fits its frame and the likely answers have full-size buttons.
- toasts aren't used for a note about a mistyped key or link, which should stay while it's being mended.
- menus and combobox aren't needed for *Replace by*, whose two plain options suit the browser's own select.
- panes would let the trees be drawn at different sizes, and they're meant to be compared.
