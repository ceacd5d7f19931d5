// A session's operations as text, such as "20_10_-20", where a minus sign removes its key.
import ../rules/given { Given }
import ../rules/pair { Operation, Species }
import ../rules/tree { Neighbor }
import ./draft { Draft }
import ./entry { most_keys, read_key }
import ./round { Round }
import ./session { Session }

// `tree` is any tree that they start from, such as "red-black_20_10r". `replace` names the
// neighbor that's chosen.
pub data Script { tree: Text? = none, done: Text, next: Text = "", replace: Text = "larger" }

// A link has a part for each of those, under the same name.
pub type Part = tree | done | next | replace

// An operation that still has a question is listed in `next`, to be asked again.
pub fn Script.of(session: Session, chosen: Neighbor) -> Script {
  begun = session.rounds.map(round => spell_round(round, chosen))
  finished = begun.size - if session.is_asking() { 1 } else { 0 }
  Script {
    tree: session.given.map(given => spell_tree(given)),
    done: begun[..finished].join("_"),
    next: (begun[finished..] + session.queue.map(it => spell(it))).join("_"),
    replace: chosen.name,
  }
}

table spell_species(species: Species) -> Str {
  :avl       => "avl"
  :red_black => "red-black"
}

fn spell_tree(given: Given) -> Text {
  "{spell_species(given.species)}_{Draft.of(given).text.replace(" ", "_")}"
}

// The keys are judged just as the form's are.
fn parse_tree(text: Str) -> Given? {
  (name, some(keys)) = text.cut('_') else return none
  species = try Species.all.first_where(it => spell_species(it) == name)
  :accepted(given) = Draft { species, text: keys.replace("_", " ") }.verdict() else return none
  given
}

// The session before any of the operations.
fn Script.start(self) -> Session? {
  tree = @tree else return Session()
  Session(given: try parse_tree(tree))
}

fn spell(operation: Operation) -> Text {
  if operation.verb == :add { "{operation.key}" } else { "-{operation.key}" }
}

fn spell_round(round: Round, chosen: Neighbor) -> Text {
  is_exception = round.neighbor != chosen and round.uses_neighbor()
  spell(round.operation) + if is_exception { round.neighbor.name } else { "" }
}

// A removal that has begun can name its own neighbor, as "-20larger" does.
data Word { operation: Operation, neighbor: Neighbor? = none }

fn parse(text: Str) -> List<Word>? {
  var words = List<Word>()
  if text.is_empty() { return words }
  for word in text.split('_') {
    words.push(match word.strip_prefix("-") {
      some(rest) => try parse_removal(rest)
      none => Word { operation: Operation { verb: :add, key: try read_key(word) } }
    })
  }

  words
}

fn parse_removal(text: Str) -> Word? {
  neighbor = Neighbor.all.first_where(it => text.ends_with(it.name))
  digits = if neighbor is some(named) { try text.strip_suffix(named.name) } else { text }
  Word { operation: Operation { verb: :remove, key: try read_key(digits) }, neighbor }
}

pub fn Script.neighbor(self) -> Neighbor? { Neighbor.from_name(@replace) }

// A script may come from a link that was written by hand, so it's held to the page's limits.
pub fn Script.is_valid(self) -> Bool {
  (some(start), some(done), some(next)) = (@start(), parse(@done), parse(@next)) else return false
  if @neighbor() is none { return false }

  // Only the first of those that are left can have begun.
  if next.find_last_where(word => word.neighbor is not none) is some(at) and at > 0 { return false }

  var held = Set.of(start.tree(:avl).keys())
  for word in done + next {
    operation = word.operation
    if operation.verb == :add { held.add(operation.key) } else { held.swap_remove(operation.key) }
    if held.size > most_keys { return false }
  }

  true
}

// A session that has finished the operations in `done`, and has those in `next` waiting. If the
// first of those names its own neighbor, it's under way instead.
pub fn Script.session(self) -> Session? {
  if not @is_valid() { return none }

  (chosen, next) = (try @neighbor(), try parse(@next))
  var restored = try @start()
  for word in try parse(@done) {
    restored.enqueue([word.operation])
    restored.skip_to_end(word.neighbor else chosen)
  }

  restored.enqueue(next.map(word => word.operation))
  if next.first()?.neighbor is some(own) { _ = restored.start_next(own) }
  restored
}
