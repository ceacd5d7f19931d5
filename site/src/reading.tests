// Helpers that open the page, work it, and read it back.
import test_tabs { BoundingBox, BrowserTab, css, open_tab, role, wait }
import url
import ./rules/sketch { sketch }
import ./rules/tree { Color, Tree }

const example_done = "/?done=45_55_50_60_40_25_65_30_10_35_15"

// The address of the usual example, as it opens and once its question is over.
pub const example_address = "{example_done}&next=20"
pub const finished_example_address = "{example_done}_20&next="

// A wait has to run every frame, so a tab gets only 4 a second, the fewest at which the animations
// keep their speed. A test that watches something move asks for this rate.
pub const smooth = 60

// Opens the page, and doesn't wait for a link's next operation to begin.
pub fn load(address: Str, browser: Str = "tab", frame_rate: Int = 4) -> BrowserTab {
  tab = open_tab(address, browser: browser)
  tab.set_frame_rate(frame_rate)
  tab
}

// Opens the page, and waits for it to come to rest.
pub fn open_at(address: Str, browser: Str = "tab") -> BrowserTab {
  tab = load(address, browser: browser)
  settle()
  tab
}

// Opens the page with these keys already in the trees.
pub fn open_with(keys: Str, frame_rate: Int = 4) -> BrowserTab {
  tab = load("/?done=", frame_rate: frame_rate)
  enter(tab, "Add", keys)
  tab.click("Skip to the end")
  tab
}

data Drawn { key: Int, x: F64, y: F64, color: Color }

pub fn node(tree: Str, key: Int) -> Text { css("#{tree} .node[data-key=\"{key}\"]") }

pub fn position(tab: BrowserTab, tree: Str, key: Int) -> (F64, F64) {
  transform = tab.attribute(node(tree, key), "transform") else panic("a node has a place")
  numbers = transform.replace("translate(", "").replace(")", "").split(' ').list()
  (numbers[0].to_float() else panic("x"), numbers[1].to_float() else panic("y"))
}

// Works the tree out from where its nodes are drawn.
pub fn drawn_tree(tab: BrowserTab, tree: Str) -> Tree {
  nodes = tab.texts(css("#{tree} .node .key")).map(text => {
    key = text.to_int() else panic("a key is a number")
    (x, y) = position(tab, tree, key)
    is_red = tab.count(css("#{tree} .node[data-key=\"{key}\"] .red[opacity=\"1\"]")) == 1
    Drawn { key, x, y, color: if is_red { :red } else { :black } }
  })

  assembled(nodes)
}

fn assembled(nodes: [Drawn]) -> Tree {
  top = nodes.min_by(drawn => drawn.y) else return :empty
  (left, right) = (nodes.filter(it => it.x < top.x), nodes.filter(it => it.x > top.x))
  :node(assembled(left), top.key, top.color, assembled(right))
}

// The tree that's drawn, as in "((. 10 20*) 30 .)". Use this to check the drawing, since it says
// which side each child is on.
pub fn shape(tab: BrowserTab, tree: Str) -> Text { sketch(drawn_tree(tab, tree)) }

pub fn both_shapes(tab: BrowserTab) -> (Text, Text) { (shape(tab, "avl"), shape(tab, "red_black")) }

// The same tree row by row, as in "30 10 20r". Use this to compare it with a tree that's written
// for the form or a link. It can't tell if an only child is drawn on the wrong side.
pub fn rows(tab: BrowserTab, tree: Str) -> Text {
  var words = List<Text>(), queue: List<Tree> = [drawn_tree(tab, tree)]
  while not queue.is_empty() {
    :node(left, key, color, right) = queue.remove(0) else continue
    words.push(if color == :red { "{key}r" } else { "{key}" })
    queue.extend([left, right])
  }

  words.join(" ")
}

pub fn trees(tab: BrowserTab) -> (Text, Text) { (rows(tab, "avl"), rows(tab, "red_black")) }

pub fn enter(tab: BrowserTab, button: Str, keys: Str) {
  tab.type("Keys", keys)
  tab.click(button)
}

pub const draft_field = "Keys, each after its parent"

// Opens the form for a given tree, and fills it in.
pub fn type_draft(tab: BrowserTab, kind: Str, keys: Str) {
  tab.click(role(:button, "Start from a tree"))
  tab.click(kind)
  tab.type(draft_field, keys)
}

pub fn start_from(tab: BrowserTab, kind: Str, keys: Str) {
  type_draft(tab, kind, keys)
  tab.click(role(:button, "Start"))
  wait(1s)
}

pub fn replace_by(tab: BrowserTab, choice: Str) { tab.type("Replace by", choice) }

// Waits for longer than any animation takes.
pub fn settle() { wait(4s) }

pub fn choose(tab: BrowserTab, tree: Str, button: Str) {
  tab.click(css("#{tree} button", text: button))
  settle()
}

pub fn card(tab: BrowserTab, tree: Str) -> List<Text> {
  tab.texts(css("#{tree} h3, #{tree} .trouble, #{tree} .verdict"))
}

// What the page says of a link, or of the keys that were entered.
pub fn notice(tab: BrowserTab) -> Text { tab.texts(css(".notice")).join("") }

// Watches the rest of this tree's repairs, and says what each was.
pub fn watch_repairs(tab: BrowserTab, tree: Str) -> List<Text> {
  var seen = List<Text>()
  while card(tab, tree)[0] == "Which node will rise?" {
    choose(tab, tree, "Just show me")
    seen.push(card(tab, tree).join(". "))
    if tab.is_visible("Next repair") { choose(tab, tree, "Next repair") }
  }

  seen
}

// The operations that the address has in "done" or in "next".
pub fn in_address(tab: BrowserTab, part: Str) -> List<Text> {
  operations = url.find_param(tab.address().cut('?').1 else "", part) else panic("it's written")
  operations.replace("_", " ").words().list().map(word => Text(word))
}

pub fn window(width: Int, height: Int) -> BoundingBox {
  BoundingBox { x: 0.0, y: 0.0, width: F64(width), height: F64(height) }
}

pub fn is_inside(box: BoundingBox, outer: BoundingBox) -> Bool {
  outer.x <= box.x <= outer.x + outer.width - box.width
    and outer.y <= box.y <= outer.y + outer.height - box.height
}
