// What a link asks for, and what the page can't follow of it.
import url { Param }
import ./script { Part, Script }

// The page opens on a key that makes both trees rotate, each in a different place.
pub const opening = Script { done: "45_55_50_60_40_25_65_30_10_35_15", next: "20" }

pub type Link { followed: Map<Part, Text>, ignored: List<Param> }

pub fn Link.of(parts: [Param]) -> Link {
  // The first part with each of the four names counts.
  claim every known: Part {
    result.followed.get(known) == parts.first_where(part => part.name == known.name)?.value
  }

  // No part is lost: each is either followed or listed as ignored.
  claim every part in parts {
    result.ignored.has(part) or any known: Part {
      known.name == part.name and result.followed.get(known) == part.value
    }
  }

  claim result.followed.size + result.ignored.size == parts.size

  var followed = Map<Part, Text>(), ignored = List<Param>()
  for part in parts {
    if Part.from_name(part.name) is some(known) and not followed.has(known) {
      followed[known] = part.value
    } else {
      ignored.push(part)
    }
  }

  Link { followed, ignored }
}

pub fn Link.script(self) -> Script {
  (tree, done, next) = (@followed.get(:tree), @followed.get(:done), @followed.get(:next))
  chosen = @followed.get(:replace) else opening.replace
  if tree is none and done is none and next is none { return Script { ..opening, replace: chosen } }
  Script { tree, done: done else "", next: next else "", replace: chosen }
}

// This is empty if the whole link is followed.
pub fn Link.notice(self) -> Text {
  if @script().damage() is some(damage) {
    return "That link couldn't be read, so here is the usual example. "
      + "The problem is in “{damage.part.name}”. {damage.why}"
  }

  var names = List<Text>(), repeated = Set<Part>()
  for part in @ignored {
    if Part.from_name(part.name) is some(known) {
      names.push("{if repeated.has(known) { "another" } else { "a second" }} “{part.name}”")
      repeated.add(known)
    } else {
      names.push(if part.name.is_empty() { "“={part.value}”" } else { "“{part.name}”" })
    }
  }

  match names {
    [] => ""
    [only] => "Part of that link was ignored: {only}."
    else => "Parts of that link were ignored: {names.join(", ")}."
  }
}
