// Turns what the learner typed into operations.
import unicode
import ../rules/pair { Operation, Verb }

// These limits keep the drawings readable. The trees themselves have none.
pub const largest_key = 999
pub const most_keys = 31

pub type Key = Int where 0 <= it <= largest_key

// What's in the key field. Once the learner has edited it, none of it counts as a click's.
pub data Field { text: Text = "", is_from_click: Bool = false }

// Takes the key of a node that was clicked.
pub fn Field.pick(edit self, key: Int) {
  // What was typed is still there, and is safe from the next click too.
  claim if not old @is_from_click and not (old @text).trim_end().is_empty() {
    @text.starts_with((old @text).trim_end()) and @text.ends_with(" {key}") and not @is_from_click
  }

  typed = @text.trim_end()
  self = if @is_from_click or typed.is_empty() {
    Field { text: "{key}", is_from_click: true }
  } else {
    Field { text: "{typed} {key}" }
  }
}

// `crowded_out` is the keys that there's no room for, in the order typed. `notice` says why
// anything was left out, and is empty if nothing was.
pub data Plan { operations: List<Operation> = [], crowded_out: List<Int> = [], notice: Text = "" }

// Reads keys such as "5, 3 8" or "1-7". `held` is the keys that the trees will have by then, which
// aren't those on screen if others are waiting.
pub fn plan(verb: Verb, typed: Str, held: [Int], are_others_waiting: Bool = false) -> Plan {
  var keys = Set<Int>()
  for word in words_in(typed) {
    run = read_run(word) else return Plan { notice: not_a_key(word) }

    for key in run { keys.add(key) }
  }

  if keys.size == 0 { return Plan { notice: "Type a key first, such as 42." } }
  plan_for_keys(verb, keys, held, are_others_waiting)
}

pub fn words_in(typed: Str) -> List<Text> {
  unicode.words(typed.replace(",", " ")).map(word => Text(word))
}

fn read_run(word: Str) -> List<Int>? {
  (start, end) = word.cut('-')
  first = try read_key(start)
  last = try read_key(end else start)
  step = if first <= last { 1 } else { -1 }
  List.filled_by((last - first).abs() + 1, i => first + i * step)
}

pub fn read_key(word: Str) -> Int? { Int(try Key.of(try word.parse_digits(10))) }

pub fn not_a_key(word: Str) -> Text {
  "“{word}” isn't a key. Use whole numbers from 0 to {largest_key}."
}

fn plan_for_keys(verb: Verb, keys: Set<Int>, held: [Int], are_others_waiting: Bool) -> Plan {
  // No key that's to be added goes missing.
  claim if verb == :add {
    every key in keys {
      held.has(key) or result.operations.has(Operation { verb, key }) or result.crowded_out.has(key)
    }
  }

  var operations = List<Operation>(), needless = List<Int>(), crowded_out = List<Int>()
  for key in keys {
    if held.has(key) == (verb == :add) {
      needless.push(key)
    } else if verb == :add and held.size + operations.size >= most_keys {
      crowded_out.push(key)
    } else {
      operations.push(Operation { verb, key })
    }
  }

  var notices = List<Text>()
  if not needless.is_empty() {
    proviso = if are_others_waiting { "Counting the keys that are waiting, " } else { "" }
    state = if verb == :add { "already" } else { "not" }
    notices.push("{proviso}{subject(needless)} {state} in the trees.")
  }

  if not crowded_out.is_empty() {
    notices.push("{subject(crowded_out)} left out, since there's only room for {most_keys} keys.")
  }

  Plan { operations, crowded_out, notice: notices.join(" ") }
}

fn subject(keys: [Int]) -> Text {
  match keys {
    [only] => "{only} is"
    [first, second] => "{first} and {second} are"
    else => "{keys.size} of those keys are"
  }
}
