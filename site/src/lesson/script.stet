// Writes operations as text, such as "20_10_-20", where a minus sign removes its key.
import ../rules/pair { Operation }
import ./entry { read_key }
import ./session { Session }

pub fn parse(script: Str) -> List<Operation>? {
  var operations = List<Operation>()
  if script.is_empty() { return operations }
  for word in script.split('_') {
    operations.push(match word.strip_prefix("-") {
      some(digits) => Operation { verb: :remove, key: try read_key(digits) }
      none => Operation { verb: :add, key: try read_key(word) }
    })
  }

  operations
}

// A session that has finished the operations in `done`, and has those in `next` waiting.
pub fn restore(done: Str, next: Str = "") -> Session? {
  var session = Session()
  session.enqueue(try parse(done))
  session.skip_to_end()
  session.enqueue(try parse(next))
  session
}
