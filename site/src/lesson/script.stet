// The operations that make a session, and how they're written in a link, as in "20_10_-20".
import url { Param }
import ../rules/given { Given }
import ../rules/pair { Operation, Species }
import ../rules/tree { Neighbor }
import ./draft { Draft }
import ./entry { largest_key, most_keys, read_key }
import ./round { Round }
import ./session { Session }

// `given` is any tree that the operations start from, and `neighbor` is the one that's chosen.
pub data Script { given: Given?, done: List<Step>, next: List<Step>, neighbor: Neighbor }

// A removal that has begun can have a neighbor of its own, as "-20larger" does.
pub data Step { operation: Operation, neighbor: Neighbor? = none }

// An operation that still has a question is listed in `next`, to be asked again.
pub fn Script.of(session: Session, chosen: Neighbor) -> Script {
  begun = session.rounds.map(round => Step.of(round, chosen))
  finished = begun.size - if session.is_asking() { 1 } else { 0 }
  Script {
    given: session.given,
    done: begun[..finished],
    next: begun[finished..] + session.queue.map(operation => Step { operation }),
    neighbor: chosen,
  }
}

fn Step.of(round: Round, chosen: Neighbor) -> Step {
  is_exception = round.neighbor != chosen and round.uses_neighbor()
  Step { operation: round.operation, neighbor: if is_exception { round.neighbor } else { none } }
}

// A session that has finished the operations in `done`, and has those in `next` waiting. If the
// first of those has its own neighbor, it's under way instead.
pub fn Script.session(self) -> Session {
  var restored = Session(given: @given)
  for step in @done {
    restored.enqueue([step.operation])
    restored.skip_to_end(step.neighbor else @neighbor)
  }

  restored.enqueue(@next.map(step => step.operation))
  if @next.first()?.neighbor is some(own) { _ = restored.start_next(own) }
  restored
}

// The names of a link's parts.
pub type Part = tree | done | next | replace

// Writes the script as a link's query, such as "tree=avl_2_1&done=3&next=-2&replace=smaller".
pub fn Script.query(self) -> Text {
  url.build_query(Part.all.filter_map(part => Param { name: part.name, value: try @spell(part) }))
}

// This is none if the part is left out.
fn Script.spell(self, part: Part) -> Text? {
  match part {
    :tree => @given.map(given => spell_tree(given))
    :done => spell_steps(@done)
    :next => spell_steps(@next)
    :replace => if @neighbor == :larger { none } else { Text(@neighbor.name) }
  }
}

table spell_species(species: Species) -> Str {
  :avl       => "avl"
  :red_black => "red-black"
}

fn spell_tree(given: Given) -> Text {
  "{spell_species(given.species)}_{Draft.of(given).text.replace(" ", "_")}"
}

fn spell_steps(steps: [Step]) -> Text { steps.map(step => spell_step(step)).join("_") }

fn spell_step(step: Step) -> Text {
  Operation { verb, key } = step.operation
  if verb == :add { "{key}" } else { "-{key}{step.neighbor?.name else ""}" }
}

// What keeps a script from being read. `why` is for the person who wrote it.
pub data Damage { part: Part, why: Text }

// The parts may have been written by hand, so they're held to the page's limits. This fails with
// the first Damage, taking them in their order.
pub fn Script.read(
  tree: Text? = none,
  done: Str = "",
  next: Str = "",
  replace: Text? = none,
) -> Script {
  given = tree.map(text => read_tree(text))
  var held = Set.of(given.map(it => it.pair.keys()) else [])
  Script {
    given,
    done: read_steps(:done, done, edit held),
    next: read_steps(:next, next, edit held),
    neighbor: replace.map(text => read_neighbor(text)) else :larger,
  }
}

// For a script in the page's own source, where damage would be a bug.
pub fn Script.built_in(done: Str, next: Str = "") -> Script {
  Script.read(done: done, next: next) catch _ { panic("a built-in script can be read") }
}

// The keys are judged just as the form's are.
fn read_tree(text: Str) -> Given {
  (name, keys) = text.cut('_')
  species = Species.all.first_where(it => spell_species(it) == name) else {
    problem = match (name, keys) {
      ("", none) => "It's empty."
      ("", _) => "Its first word is empty."
      else => "“{name}” isn't a kind of tree."
    }

    fail Damage { part: :tree, why: "{problem} Begin with avl or red-black." }
  }

  verdict = Draft { species, text: (keys else "").replace("_", " ") }.verdict()
  :accepted(given) = verdict else fail Damage { part: :tree, why: verdict.explanation() }
  given
}

// `held` is the keys that the trees have, and follows the operations.
fn read_steps(part: Part, text: Str, edit held: Set<Int>) -> List<Step> {
  var steps = List<Step>()
  if text.is_empty() { return steps }
  for word in text.split('_') {
    if word.is_empty() { fail Damage { part, why: "It has an empty operation." } }
    step = read_step(word) else {
      advice = "Use a key from 0 to {largest_key}, with a minus sign to remove it."
      fail Damage { part, why: "“{word}” isn't an operation. {advice}" }
    }

    // Only the first of those that are left can have begun.
    if part == :next and not steps.is_empty() and step.neighbor is not none {
      advice = "Only the first operation can end in larger or smaller."
      fail Damage { part, why: "“{word}” isn't allowed there. {advice}" }
    }

    Operation { verb, key } = step.operation
    if verb == :add { held.add(key) } else { held.swap_remove(key) }
    if held.size > most_keys {
      fail Damage { part, why: "There's no room for {key}, since the limit is {most_keys} keys." }
    }

    steps.push(step)
  }

  steps
}

fn read_step(word: Str) -> Step? {
  if word.strip_prefix("-") is some(rest) { return read_removal(rest) }
  Step { operation: Operation { verb: :add, key: try read_key(word) } }
}

fn read_removal(text: Str) -> Step? {
  neighbor = Neighbor.all.first_where(it => text.ends_with(it.name))
  digits = if neighbor is some(named) { try text.strip_suffix(named.name) } else { text }
  Step { operation: Operation { verb: :remove, key: try read_key(digits) }, neighbor }
}

fn read_neighbor(text: Str) -> Neighbor {
  Neighbor.from_name(text) else {
    problem = if text.is_empty() { "It's empty." } else { "“{text}” isn't a choice." }
    fail Damage { part: :replace, why: "{problem} Use larger or smaller." }
  }
}
