# Balancing Search Trees

An AVL tree and a red-black tree take the same keys, side by side. Before each repair, the page asks which node will rise. Then it slides the subtrees into place and names the case. Each key has a column of its own, so you can see that a rotation only moves nodes up and down. Red nodes are square as well as red, wherever they're drawn, and all others are round.

It's a web page with no server, written in Stet. Stet's pages are experimental, and this one has only been tried in Chromium.

    stet run --watch    # serves it at http://127.0.0.1:8080
    stet prove          # proves the claims
    stet test           # runs the tests, and with --scripts those in test/ too
    stet release        # writes the site to site/dist

The same release works on a plain file server at the top of a site or in any folder, such as `/course/trees/`, and its address stays in that folder.

## Using it

- **Add or remove keys:** `42`, `5 3 8` or `1-7`. A comma always separates keys, so `1,000` is 1 and 0. Keys go from 0 to 999, and the trees hold 31 at most, so that they stay readable. *Surprise me* picks a key that causes a rotation, when it can, but removes none while there are fewer than 10. Keys that are entered during a question wait their turn.
- **Keys that don't fit** stay in the field, in the order typed and separated by spaces, even if none fitted. A run such as `40-42` is written out.
- **Click a node** of a tree whose card says that it's balanced, to put its key in the field, after what you typed. It replaces the last click's key if that's alone there, and you haven't edited the field since.
- **Predict** by clicking a node, or its button below the tree. A red-black repair may only change colors, and then the answer is "None". *Just watch* plays on without asking.
- **Go to its question,** on a finished tree's card, shows the other tree and the question that's waiting there, and moves the focus. If that panel was showing a repair, it goes on to the question. In a window too short for both, the tree comes first.
- **Replay** a repair backward or forward, or drag through it. The history has every earlier one.
- **Practice** any of the 13 cases from the field guide. It first finishes any operations that are waiting or have a question open, with nothing scored. A note then says how many it skipped, and that Undo brings them back. If the case needs other trees, the only note is that Undo brings yours back.
- **Scores** are kept in the browser. Every prediction is scored, even one that's asked again after Undo or a reload, since this is practice. A count stops at 4,294,967,295.
- **Undo** takes back the last entry, skip, practice, start or clearing, up to 30 times, but not the scores. Its steps end at a reload. Trees are kept only in the address, so those that Start, Clear or Practice replaced are then gone.
- **Share** the address. It holds any tree that you gave, your operations since, and *Replace by*, so a link or a reload gives the same trees, and asks an unfinished operation again from its start. It doesn't hold your answers. It isn't shortened, so a host may refuse it at about 2,000 operations, and Clear or Start begins it afresh. A damaged link opens the example, with a notice that says what's wrong.

Textbooks differ, and these are the choices here. A leaf has height 1. A node with two children is replaced by the next larger key, unless you choose the next smaller, and that key takes its color too. The red-black cases are those of *Introduction to Algorithms*. A double rotation is two questions, each named for the shape that it starts from, so Left-Right is followed by Left-Left. If the node that rose first is then out of balance too, the second question says that it gets no repair of its own.

## Replacing a node that has two children

*Replace by*, beside Remove, says which key takes the place of a node with two children, in both trees. *Next larger*, where it starts, is the smallest key on the node's right. *Next smaller* is the largest key on its left. That key's old node goes, the place keeps its color, and the card names the key. Adding a key, or removing one with fewer than two children, is the same either way.

You can change it at any time, and no node moves. A removal goes by what's chosen when it begins, which is when the search for its key starts. So those that are waiting follow the new choice, and those that have begun keep theirs, even after a reload. One that Undo puts back in the queue is waiting again. *Surprise me* and Practice look ahead by the current choice. It isn't a step for Undo, and Undo, Clear, Start and Practice leave it alone. It's kept only in the address.

## Starting from a tree

*Start from a tree* lets you copy in a tree from your homework. Choose AVL or red-black, and list the keys, each after its parent, separated by spaces or commas. Each hangs where a plain search tree would put it, with no repair. In a red-black tree, a key with `r` or `R` straight after it is red, and the others are black: `20 10 40r 30 50`.

The preview draws what you've typed, balanced or not, up to 10 levels. Clicking a node of a red-black preview flips its color, in the text too. From the keyboard, type or delete the `r`. The form keeps its text and choice until a reload, and Cancel or Escape changes nothing else. A click outside doesn't close it. After Start or Cancel the page ignores the pointer for 300 ms, so that a double click can't press what was under the form.

**Start is off while there's a problem,** and the form explains the first. An empty field just asks for keys. The earliest mistake in the text comes first, with no preview: a word that isn't a key from 0 to 999 (there are no runs here), a red key in an AVL tree, a repeated key, or a 32nd key. A word that makes several of those mistakes is refused for the first in that list. Then comes the first of these:

1. An AVL node is out of balance.
2. The root is red.
3. A red node has a red parent.
4. The paths down a node's two sides have different numbers of black nodes, counting neither the node itself nor empty places.

Where several nodes break that rule, the deepest is named and ringed, and of those the leftmost.

**Start** puts the given tree in its own panel, and moves the focus there. The other panel gets what adding those keys to an empty tree gives, taking the given tree row by row from the top, each row left to right. Nothing is asked or scored, and both counts of rotations are 0. The old history, any open question and the waiting keys go, and one Undo brings them back. As with Clear, the key field and *Just watch* stay as they were. The history begins with a row for the start, which says which tree was given.

## Writing a link by hand

    /?tree=red-black_20_10_40r_30_50&next=-10
    /?tree=avl_50_30_70_20&done=40&next=10_-70
    /?done=1_2_3_4_5_6_7&next=-4&replace=smaller

- `tree` is `avl` or `red-black`, and then the keys as in the form, with `_` before each.
- `done` is the operations that are already finished, and `next` is those to be asked. `10` adds 10, `-70` removes 70, and `_` separates them.
- `replace=smaller` opens with *Next smaller* chosen, and does the link's removals that way. Alone, it opens the usual example. `replace=larger` is the same as leaving it out.
- `-70larger` or `-70smaller` is a removal that has already begun that way, whatever `replace` says. It can be in `done`, or first in `next`. The page writes it when you've changed the choice since a node with two children was removed, so that the address still gives the trees on screen.

Any of the four parts can be left out. A part with any other name is ignored, even a tracking tag or a near miss such as `Next`. So is one of the four that comes again, since the first counts. The link opens without them, and a notice names each. An empty part, as after a last `&`, needs no notice, and nor does anything after `#`.

A link is damaged if the form would refuse its tree, if a word can't be read or isn't allowed where it is, if its operations would ever make more than 31 keys, counting the tree's, or if `replace` has any other value. Nothing is taken from a damaged link, so it opens the example with *Next larger* chosen. The notice names the first part that's wrong, in the order `tree`, `done`, `next`, `replace`, and the earliest mistake in it. It gives the form's own explanation, or quotes the word, or says that it's empty, or names the key that doesn't fit. It doesn't list ignored parts as well. What you typed stays in the address, to be mended, until the page has something other than the example to put there.

Either notice is above the trees, so a link that ends in `#guide` opens below it.

## The rules that it keeps

The files here are in site/src.

### Proved

Read these with "Where the proofs stop", below.

| The trees | Where it's claimed |
|-|-|
| After each finished operation, both trees hold the same keys, in ascending order. The operation's key has come or gone, and no other has. | `Pair` and `Pair.apply` in rules/pair.stet |
| Both are balanced by then. The two sides of every AVL node differ in height by at most 1. The red-black tree has a black root, no red under red, and the same number of black nodes on every path. | `Pair`, by the definitions in rules/balance.stet |
| Each operation starts from the trees that the one before it left, and the first from the given or empty ones. | `Session` in lesson/session.stet |
| A key first goes in or comes out as in a plain search tree. Until the first repair, nothing is rotated and every remaining node keeps its color. | `Session`, by the definitions in rules/moves.stet |
| In both trees, a node with two children is replaced by the next larger or next smaller key, whichever was chosen for that removal. That key takes the node's color. | `next_takes_the_place` in rules/neighbors.stet, with `Pair.apply` and `Session` |
| The card's sentence for such a removal names that key, and says whether it's the next larger or smaller. What it says of color is only tested. | `change` in lesson/wording.stet |
| A removal goes by the choice that it began with. Answering or skipping never changes that. | `start_next`, `answer` and `skip_to_end` in lesson/session.stet |
| Working out an operation, moving on after an answer and skipping to the end always finish, without a panic. | `Pair.apply`, and those three methods |

| Repairs and questions | Where it's claimed |
|-|-|
| No rotation or other repair changes the left-to-right order of the keys. | `Repair` in rules/trace.stet |
| A repair's case matches the shape of the tree that it starts from, and is a case for that kind of tree. | `Repair`, by `fits` in rules/cases.stet, and `Pair.apply` |
| Each repair starts from the tree that the one before it left, and the last leaves the finished tree. | `Trace` in rules/trace.stet |
| Apart from colors, a repair is one rotation of the node that's said to rise, or no change at all. So every rotation has a question of its own. | `Repair.riser` in rules/trace.stet |
| An answer moves one tree on by one repair. Operations start in the order that they were entered, and each waits until every repair of the one before has been answered or skipped. | `Session`, and its `answer`, `tree`, `enqueue` and `start_next` |
| A prediction is marked right if it says what happens to the tree, and only then. | `mark` in lesson/round.stet |
| The key that rises is among those offered, and is never the only one. In an AVL repair, some key always rises. | `Lane.candidates` in lesson/round.stet, and `Repair.riser` |
| Scoring a prediction adds one to a case's count of right or wrong answers, unless that's at its ceiling, and changes no other count. It never panics, whatever the scores were. | `Scores.record` in lesson/topics.stet |

| What you enter | Where it's claimed |
|-|-|
| A tree that you list is accepted if it has 1 to 31 different keys, has no red key if it's AVL, and is balanced. No other is. | `judge` in lesson/draft.stet, `flaw_in` in rules/flaws.stet |
| The accepted tree is exactly the one listed, in shape and colors, with each key hung where a plain search tree would put it. The other tree holds the same keys, and is balanced. That it's made row by row is only tested. | `judge`, `Given.of` in rules/given.stet, and `Pair` |
| Starting from a tree gives those two trees, no history and nothing waiting. Later operations never change the record of what was given. | `Session.new`, and `enqueue`, `start_next`, `answer` and `skip_to_end` |
| The page knows which keys the trees will hold once the waiting operations are done. It isn't proved to foresee their shapes, which *Surprise me* and Practice go by. | `Session.final_pair` |
| No key that you add is dropped in silence: it's queued, or it's there already, or it's listed as not fitting. That a key is turned away only when the trees are full is only tested. | `plan_for_keys` in lesson/entry.stet |
| Clicking a node keeps what you typed in the key field. Telling your typing from an earlier click's key is only tested. | `Field.pick` in lesson/entry.stet |
| No part of a link is lost. The first with each of the four names is kept, and any part that says something else is listed as ignored. Splitting the address into parts, following those that are kept and naming the rest in the notice are only tested. | `Link.of` in lesson/link.stet |

| The picture | Where it's claimed |
|-|-|
| A question's picture is of the tree that its repair starts from, and doesn't point out the answer. A repair's picture goes from that tree to the repaired one. | `Shot.of` in drawing/shot.stet |
| At a question, and at both ends of a repair, the picture has just that tree's nodes, each with the right column, level, parent, height and color. At a question, its edges join each node to its parent, and there are no others. | `Picture.between` in drawing/picture.stet, `spots` in drawing/layout.stet |
| All through a repair, played either way, each key stays in its own column. | `Picture.between` |
| A larger key's column is further right, and a deeper level is lower. | `keeps_its_order` in drawing/layout.stet, with `Picture.between` |

### Where the proofs stop

- **At what goes in.** No claim covers reading keys and colors from what you type or from a link. Nor does one cover the handlers in lab.stet, which decide when to answer or skip, which case to score, and what to pass on, such as *Replace by*.
- **At what comes out.** The proved picture is a list of positions and colors. No claim covers drawing it, naming its case in English, putting text on a card or back in the key field, writing the address or saving the scores.
- **At panics,** except where a rule says that there are none. Elsewhere, indexes and sums are checked as the page runs, and a rule holds if its code finishes. Even "without a panic" leaves out running out of memory or stack, and a height that overflows 64 bits. The page's trees have 31 keys at most.
- **At a few definitions that the claims share with the code,** such as `Tree.child`, `Tree.is_red`, `Cursor.whole` and a draft's `read_label`. A slip in one would change both, so read them as part of the claims.

### Only tested

- That the screen shows the picture, under the right English name. views/panel.tests reads each case and its mirror image from where the nodes are drawn, works out the name and the answer for itself, and replays the repair backward.
- That a question waits until the learner answers, skips or turns on *Just watch*, and that a skipped one isn't marked right or wrong.
- That the repairs are the textbook's own, in its order and with its changes of color. The claims would allow any others that fit their shapes and end in balance.
- The levels and colors in the middle of a slide, a repair's edges, and the picture of a key going in or out.
- That a node at rest is square if it's red, and only then, at both ends of each red-black case.
- That an AVL question explains any amber node below its ring.
- That no node, height or "−1" tag is cut off or covered while a tree is at rest. drawing/labels.tests fills and empties the trees in many orders, from empty and from given trees, and views/tree_drawing.tests measures the fullest in Chromium, 1280 and 390 wide.
- That the address always opens the trees on screen, even after Back or Forward, or a change of *Replace by*. Every tree of up to 8 keys that can be given is written as a link and read back.
- What a link's notice says, that a damaged link stays in the address, and that the page's own addresses bring no notice. links.tests draws links with ignored parts, and with several faults at once.
- That Practice says how many operations it skipped, and that Add, Remove, *Surprise me* and Replay skip none.
- That the built site works at the top of a site and in a folder. test/folder.py serves it from a plain file server, and works it in Chromium.
- Which problem the form names, and which node it rings. rules/flaws.tests compares the rule, the node and its numbers with a slow model's, for every AVL draft of up to 9 keys and every red-black one of up to 7.
- That changing *Replace by* moves no node, that Undo, Clear, Start and Practice leave it alone, and that it works by keyboard and fits from 320 pixels up. rules/pair.tests checks that *Next smaller* is the mirror image of *Next larger*, through every repair.
- The preview and its flips, and that the form works by keyboard and fits from 320 pixels up.
- That every card fits its panel, and a link's notice the window, from 320 pixels up, and that Replay, Practice, the question that a button goes to and the page's notes are in view.
- That *Surprise me* and Practice find a suitable key under either choice, and that the page passes them *Replace by*.
- The explanations, the rings and highlights, the history, scores, practice, Undo, and the reading of typed keys and links, with their limit of 31 keys.

A page test can't read the style sheets' colors. So test/colors.py takes screenshots, in both themes, of two questions, the fullest trees at 1280 and 390 wide, and the field guide. It checks that red nodes are red and square, that black ones are black and round, and that each key, height and "−1" has a contrast of at least 3 to 1 with what's behind it. test/preview_colors.py does the same for a red-black preview. Nothing checks the other colors, so look at the page after you change one.

## The code

| In site/src | What it has |
|-|-|
| rules/ | The two trees, their repairs, the check of a given tree, and their proofs |
| lesson/ | Questions, the queue, playback, wording, drafts, links and practice, as plain values |
| drawing/ | Where each thing is drawn at each moment |
| views/ | The markup, with a style sheet beside each view |
| lab.stet, record.stet, address.stet | The page's state, the saved scores and the address |

Of Stet's parts, it uses the look, icons, data_table, dialog, toasts and undo. It leaves these:

- tree_view draws a folding outline, which can't show left and right children or a rotation.
- zoomable isn't needed, since a tree always fits its frame and the likely answers have full-size buttons.
- toasts aren't used for a note about a mistyped key or link, which should stay while it's being mended.
- menus and combobox aren't needed for *Replace by*, whose two plain options suit the browser's own select.
- panes would let the trees be drawn at different sizes, and they're meant to be compared.
