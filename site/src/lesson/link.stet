// What a link opens, and what the page says of any part that it can't follow.
import url { Param }
import ./script { Part, Script }

// Its next key makes both trees rotate, each in a different place.
const example = Script.built_in("45_55_50_60_40_25_65_30_10_35_15", next: "20")

pub type Link { followed: Map<Part, Text>, ignored: List<Param> }

pub fn Link.of(parts: [Param]) -> Link {
  // The first part with each of the four names counts.
  claim every known: Part {
    result.followed.get(known) == parts.first_where(part => part.name == known.name)?.value
  }

  // No part is lost: each is either followed or listed as ignored.
  claim every part in parts {
    result.ignored.has(part) or any known: Part {
      known.name == part.name and result.followed.get(known) == part.value
    }
  }

  claim result.followed.size + result.ignored.size == parts.size

  var followed = Map<Part, Text>(), ignored = List<Param>()
  for part in parts {
    if Part.from_name(part.name) is some(known) and not followed.has(known) {
      followed[known] = part.value
    } else {
      ignored.push(part)
    }
  }

  Link { followed, ignored }
}

// `notice` is empty if the whole link is followed.
pub data Destination { script: Script, notice: Text, is_damaged: Bool }

pub fn Link.destination(self) -> Destination {
  (tree, done, next) = (@followed.get(:tree), @followed.get(:done), @followed.get(:next))
  written = Script.read(
    tree: tree,
    done: done else "",
    next: next else "",
    replace: @followed.get(:replace),
  ) catch damage {
    notice = "That link couldn't be read, so here is the usual example. "
      + "The problem is in “{damage.part.name}”. {damage.why}"
    return Destination { script: example, notice, is_damaged: true }
  }

  has_no_exercise = tree is none and done is none and next is none
  script = if has_no_exercise { Script { ..example, neighbor: written.neighbor } } else { written }
  Destination { script, notice: @name_the_ignored(), is_damaged: false }
}

// A damaged link stays in the address for as long as it opens what's shown. This is asked at every
// change, so the comparison comes first, to spare a long link from being read again.
pub fn Link.stays_for_mending(self, shown_query: Str) -> Bool {
  shown_query == example.query() and @destination().is_damaged
}

fn Link.name_the_ignored(self) -> Text {
  var names = List<Text>(), repeated = Set<Part>()
  for part in @ignored {
    if Part.from_name(part.name) is some(known) {
      names.push("{if repeated.has(known) { "another" } else { "a second" }} “{part.name}”")
      repeated.add(known)
    } else {
      names.push(if part.name.is_empty() { "“={part.value}”" } else { "“{part.name}”" })
    }
  }

  match names {
    [] => ""
    [only] => "Part of that link was ignored: {only}."
    else => "Parts of that link were ignored: {names.join(", ")}."
  }
}
