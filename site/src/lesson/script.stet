// A session's operations as text, such as "20_10_-20", where a minus sign removes its key.
import ../rules/given { Given }
import ../rules/pair { Operation, Species }
import ../rules/tree { Neighbor }
import ./draft { Draft }
import ./entry { largest_key, most_keys, read_key }
import ./round { Round }
import ./session { Session }

// `tree` is any tree that they start from, such as "red-black_20_10r". `replace` names the
// neighbor that's chosen.
pub data Script { tree: Text? = none, done: Text, next: Text = "", replace: Text = "larger" }

// A link has a part for each of those, under the same name.
pub type Part = tree | done | next | replace

// What keeps a script from being followed. `why` is for the person who wrote it.
pub data Damage { part: Part, why: Text }

// An operation that still has a question is listed in `next`, to be asked again.
pub fn Script.of(session: Session, chosen: Neighbor) -> Script {
  begun = session.rounds.map(round => spell_round(round, chosen))
  finished = begun.size - if session.is_asking() { 1 } else { 0 }
  Script {
    tree: session.given.map(given => spell_tree(given)),
    done: begun[..finished].join("_"),
    next: (begun[finished..] + session.queue.map(it => spell(it))).join("_"),
    replace: chosen.name,
  }
}

table spell_species(species: Species) -> Str {
  :avl       => "avl"
  :red_black => "red-black"
}

fn spell_tree(given: Given) -> Text {
  "{spell_species(given.species)}_{Draft.of(given).text.replace(" ", "_")}"
}

// The keys are judged just as the form's are.
fn parse_tree(text: Str) -> Given {
  (name, keys) = text.cut('_')
  species = Species.all.first_where(it => spell_species(it) == name) else {
    problem = match (name, keys) {
      ("", none) => "It's empty."
      ("", _) => "Its first word is empty."
      else => "“{name}” isn't a kind of tree."
    }

    fail Damage { part: :tree, why: "{problem} Begin with avl or red-black." }
  }

  verdict = Draft { species, text: (keys else "").replace("_", " ") }.verdict()
  :accepted(given) = verdict else fail Damage { part: :tree, why: verdict.explanation() }
  given
}

fn spell(operation: Operation) -> Text {
  if operation.verb == :add { "{operation.key}" } else { "-{operation.key}" }
}

fn spell_round(round: Round, chosen: Neighbor) -> Text {
  is_exception = round.neighbor != chosen and round.uses_neighbor()
  spell(round.operation) + if is_exception { round.neighbor.name } else { "" }
}

// A removal that has begun can name its own neighbor, as "-20larger" does.
data Word { operation: Operation, neighbor: Neighbor? = none }

// `held` is the keys that the trees have, and follows the operations.
fn parse(part: Part, text: Str, edit held: Set<Int>) -> List<Word> {
  var words = List<Word>()
  if text.is_empty() { return words }
  for written in text.split('_') {
    if written.is_empty() { fail Damage { part, why: "It has an empty operation." } }
    word = parse_word(written) else {
      advice = "Use a key from 0 to {largest_key}, with a minus sign to remove it."
      fail Damage { part, why: "“{written}” isn't an operation. {advice}" }
    }

    // Only the first of those that are left can have begun.
    if part == :next and not words.is_empty() and word.neighbor is not none {
      advice = "Only the first operation can end in larger or smaller."
      fail Damage { part, why: "“{written}” isn't allowed there. {advice}" }
    }

    Operation { verb, key } = word.operation
    if verb == :add { held.add(key) } else { held.swap_remove(key) }
    if held.size > most_keys {
      fail Damage { part, why: "There's no room for {key}, since the limit is {most_keys} keys." }
    }

    words.push(word)
  }

  words
}

fn parse_word(text: Str) -> Word? {
  if text.strip_prefix("-") is some(rest) { return parse_removal(rest) }
  Word { operation: Operation { verb: :add, key: try read_key(text) } }
}

fn parse_removal(text: Str) -> Word? {
  neighbor = Neighbor.all.first_where(it => text.ends_with(it.name))
  digits = if neighbor is some(named) { try text.strip_suffix(named.name) } else { text }
  Word { operation: Operation { verb: :remove, key: try read_key(digits) }, neighbor }
}

pub fn Script.neighbor(self) -> Neighbor? { Neighbor.from_name(@replace) }

data Reading { start: Session, done: List<Word>, next: List<Word>, chosen: Neighbor }

// A script may come from a link that was written by hand, so it's held to the page's limits. This
// fails with the first Damage, taking the parts in their order.
fn Script.read(self) -> Reading {
  start = if @tree is some(tree) { Session(given: parse_tree(tree)) } else { Session() }
  var held = Set.of(start.tree(:avl).keys())
  done = parse(:done, @done, edit held)
  next = parse(:next, @next, edit held)
  chosen = @neighbor() else {
    problem = if @replace.is_empty() { "It's empty." } else { "“{@replace}” isn't a choice." }
    fail Damage { part: :replace, why: "{problem} Use larger or smaller." }
  }

  Reading { start, done, next, chosen }
}

pub fn Script.damage(self) -> Damage? {
  _ = @read() catch damage { return damage }
  none
}

pub fn Script.is_valid(self) -> Bool { @damage() is none }

// A session that has finished the operations in `done`, and has those in `next` waiting. If the
// first of those names its own neighbor, it's under way instead.
pub fn Script.session(self) -> Session? {
  Reading { start, done, next, chosen } = @read() catch _ { return none }
  var restored = start
  for word in done {
    restored.enqueue([word.operation])
    restored.skip_to_end(word.neighbor else chosen)
  }

  restored.enqueue(next.map(word => word.operation))
  if next.first()?.neighbor is some(own) { _ = restored.start_next(own) }
  restored
}
