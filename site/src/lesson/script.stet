// A session's operations as text, such as "20_10_-20", where a minus sign removes its key.
import ../rules/given { Given }
import ../rules/pair { Operation, Species }
import ./draft { Draft }
import ./entry { most_keys, read_key }
import ./session { Session }

// `tree` is any tree that they start from, such as "red-black_20_10r".
pub data Script { tree: Text? = none, done: Text, next: Text = "" }

// An operation that still has a question counts as not begun.
pub fn Script.of(session: Session) -> Script {
  begun = session.rounds.map(round => round.operation)
  finished = begun.size - if session.is_asking() { 1 } else { 0 }
  Script {
    tree: session.given.map(given => spell_tree(given)),
    done: spell(begun[..finished]),
    next: spell(begun[finished..] + session.queue),
  }
}

table spell_species(species: Species) -> Str {
  :avl       => "avl"
  :red_black => "red-black"
}

fn spell_tree(given: Given) -> Text {
  "{spell_species(given.species)}_{Draft.of(given).text.replace(" ", "_")}"
}

// The keys are judged just as the form's are.
fn parse_tree(text: Str) -> Given? {
  (name, some(keys)) = text.cut('_') else return none
  species = try Species.all.first_where(it => spell_species(it) == name)
  :accepted(given) = Draft { species, text: keys.replace("_", " ") }.verdict() else return none
  given
}

// The session before any of the operations.
fn Script.start(self) -> Session? {
  tree = @tree else return Session()
  Session(given: try parse_tree(tree))
}

fn spell(operations: [Operation]) -> Text {
  operations.map(it => if it.verb == :add { "{it.key}" } else { "-{it.key}" }).join("_")
}

fn parse(text: Str) -> List<Operation>? {
  var operations = List<Operation>()
  if text.is_empty() { return operations }
  for word in text.split('_') {
    operations.push(match word.strip_prefix("-") {
      some(digits) => Operation { verb: :remove, key: try read_key(digits) }
      none => Operation { verb: :add, key: try read_key(word) }
    })
  }

  operations
}

// A script may come from a link that was written by hand, so it's held to the page's limits.
pub fn Script.is_valid(self) -> Bool {
  (some(start), some(done), some(next)) = (@start(), parse(@done), parse(@next)) else return false
  var held = Set.of(start.tree(:avl).keys())
  for operation in done + next {
    if operation.verb == :add { held.add(operation.key) } else { held.swap_remove(operation.key) }
    if held.size > most_keys { return false }
  }

  true
}

// A session that has finished the operations in `done`, and has those in `next` waiting.
pub fn Script.session(self) -> Session? {
  if not @is_valid() { return none }

  var restored = try @start()
  restored.enqueue(try parse(@done))
  restored.skip_to_end(:larger)
  restored.enqueue(try parse(@next))
  restored
}
