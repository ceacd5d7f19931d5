# Balancing Search Trees

An AVL tree and a red-black tree take the same keys, side by side. Before each repair, the page asks which node will rise. Then it slides the subtrees into place and names the case. Each key has a column of its own, so you can see that a rotation only moves nodes up and down.

It's a web page with no server, written in Stet. Stet's pages are experimental, and this one has only been tried in Chromium.

    stet run --watch    # serves it at http://127.0.0.1:8080
    stet prove          # proves the claims
    stet test           # runs the tests
    stet release        # writes the site to site/dist

## Using it

- **Add or remove keys:** `42`, `5 3 8` or `1-7`. Keys go from 0 to 999, and the trees hold 31 at most, so that they stay readable. *Surprise me* picks a key that causes a rotation, when it can. Keys that are entered during a question wait their turn.
- **Predict** by clicking a node, or its button below the tree. A red-black repair may only change colors, and then the answer is "None". *Just watch* plays on without asking.
- **Replay** a repair backward or forward, or drag through it. The history has every earlier one.
- **Practice** any of the 13 cases from the field guide. Your scores are kept in the browser.
- **Undo** takes back the last entry, skip, practice or clearing, but not the scores.
- **Share** the address. It holds your operations, so a link or a reload gives the same trees, and asks an unfinished operation again from its start. It doesn't hold your answers.

Textbooks differ, and these are the choices here. A leaf has height 1. A node with two children is replaced by the next larger key. The red-black cases are those of *Introduction to Algorithms*. A double rotation is two questions, each named for the shape that it starts from, so Left-Right is followed by Left-Left.

## The rules that it keeps

These are proved for trees of any size, for every call that returns. The files are in site/src.

| Rule | Where it's claimed |
|-|-|
| After each finished operation, both trees hold the same keys, in ascending order. The operation's key has come or gone, and no other has. | `Pair` and `Pair.apply` in rules/pair.stet |
| By then, the two sides of every AVL node differ in height by at most 1. The red-black tree has a black root, no red under red, and the same number of black nodes on every path. | `Pair`, by the definitions in rules/balance.stet |
| No rotation or other repair changes the left-to-right order of the keys, and the layout gives them columns in that order. | `Repair` in rules/trace.stet, `spots` in drawing/layout.stet |
| The case recorded for a repair matches the shape of the tree that the repair starts from. | `Repair`, by `fits` in rules/cases.stet |
| The node that a case says will rise ends up above its old parent. If it says that none will, only colors change. | `riser_rises` in rules/cases.stet |
| Each repair starts from the tree that the one before it left, and the last leaves the finished tree. | `Trace` in rules/trace.stet |
| No operation starts until every repair of the one before has been answered or skipped. | `Session` in lesson/session.stet |

The rest is only tested:

- That the screen shows those trees and cases: the positions, edges, heights, colors and animation, each case's English name and explanation, and replay. Page tests work the trees out from where their nodes are drawn.
- The marking of answers, scores, practice, Undo, and the reading of typed keys and links.
- That every operation comes to an end without a panic. One test runs 1,500 of them, and meets every case.

## The code

| In site/src | What it has |
|-|-|
| rules/ | The two trees, their repairs and their proofs |
| lesson/ | Questions, the queue, playback, wording and practice, as plain values |
| drawing/ | Where each thing is drawn at each moment |
| views/ | The markup, with a style sheet beside each view |
| lab.stet, record.stet, address.stet | The page's state, the saved scores and the address |

Of Stet's parts, it uses the look, icons, data_table, dialog and undo. It leaves these:

- tree_view draws a folding outline, which can't show left and right children or a rotation.
- zoomable isn't needed, since a tree always fits its frame and the likely answers have full-size buttons.
- toasts go away by themselves, and a note about a mistyped key should stay beside its field.
- panes would let the trees be drawn at different sizes, and they're meant to be compared.
