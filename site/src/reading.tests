// Helpers that work the page, and read it back.
import test_tabs { BoundingBox, BrowserTab, css, open_tab, role, wait }
import ./rules/sketch { sketch }
import ./rules/tree { Color, Tree }

data Drawn { key: Int, x: F64, y: F64, color: Color }

pub fn node(tree: Str, key: Int) -> Text { css("#{tree} .node[data-key=\"{key}\"]") }

pub fn position(tab: BrowserTab, tree: Str, key: Int) -> (F64, F64) {
  transform = tab.attribute(node(tree, key), "transform") else panic("a node has a place")
  numbers = transform.replace("translate(", "").replace(")", "").split(' ').list()
  (numbers[0].to_float() else panic("x"), numbers[1].to_float() else panic("y"))
}

pub fn shape(tab: BrowserTab, tree: Str) -> Text { sketch(drawn_tree(tab, tree)) }

// Works the tree out from where its nodes are drawn.
pub fn drawn_tree(tab: BrowserTab, tree: Str) -> Tree {
  nodes = tab.texts(css("#{tree} .node .key")).map(text => {
    key = text.to_int() else panic("a key is a number")
    (x, y) = position(tab, tree, key)
    is_red = tab.count(css("#{tree} .node[data-key=\"{key}\"] .red[opacity=\"1\"]")) == 1
    Drawn { key, x, y, color: if is_red { :red } else { :black } }
  })

  assembled(nodes)
}

fn assembled(nodes: [Drawn]) -> Tree {
  top = nodes.min_by(drawn => drawn.y) else return :empty
  (left, right) = (nodes.filter(it => it.x < top.x), nodes.filter(it => it.x > top.x))
  :node(assembled(left), top.key, top.color, assembled(right))
}

// The tree that's drawn, written row by row as in the form.
pub fn rows(tab: BrowserTab, tree: Str) -> Text {
  var words = List<Text>(), queue: List<Tree> = [drawn_tree(tab, tree)]
  while not queue.is_empty() {
    :node(left, key, color, right) = queue.remove(0) else continue
    words.push(if color == :red { "{key}r" } else { "{key}" })
    queue.extend([left, right])
  }

  words.join(" ")
}

pub fn trees(tab: BrowserTab) -> (Text, Text) { (rows(tab, "avl"), rows(tab, "red_black")) }

pub fn open_at(address: Str, browser: Str = "tab") -> BrowserTab {
  tab = open_tab(address, browser: browser)
  tab.set_frame_rate(4)
  settle()
  tab
}

pub fn enter(tab: BrowserTab, button: Str, keys: Str) {
  tab.type("Keys", keys)
  tab.click(button)
}

// Opens the page with these keys already in the trees.
pub fn open_with(keys: Str) -> BrowserTab {
  tab = open_tab("/?done=")
  tab.set_frame_rate(10)
  enter(tab, "Add", keys)
  tab.click("Skip to the end")
  tab
}

pub const draft_field = "Keys, each after its parent"

// Opens the form for a given tree, and fills it in.
pub fn type_draft(tab: BrowserTab, kind: Str, keys: Str) {
  tab.click(role(:button, "Start from a tree"))
  tab.click(kind)
  tab.type(draft_field, keys)
}

pub fn start_from(tab: BrowserTab, kind: Str, keys: Str) {
  type_draft(tab, kind, keys)
  tab.click(role(:button, "Start"))
  wait(1s)
}

pub fn replace_by(tab: BrowserTab, choice: Str) { tab.type("Replace by", choice) }

// Waits for longer than any animation takes.
pub fn settle() { wait(4s) }

pub fn choose(tab: BrowserTab, tree: Str, button: Str) {
  tab.click(css("#{tree} button", text: button))
  settle()
}

pub fn card(tab: BrowserTab, tree: Str) -> List<Text> {
  tab.texts(css("#{tree} h3, #{tree} .trouble, #{tree} .verdict"))
}

pub fn is_inside(box: BoundingBox, outer: BoundingBox) -> Bool {
  outer.x <= box.x <= outer.x + outer.width - box.width
    and outer.y <= box.y <= outer.y + outer.height - box.height
}
