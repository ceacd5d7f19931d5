// The page's state.
import ./lesson/entry
import ./rules/pair { Pair, Verb }

pub var pair = Pair()
pub var notice = ""

// Returns whether any of the keys were taken.
pub fn enter(verb: Verb, typed: Str) -> Bool {
  plan = entry.plan(verb, typed, @pair.keys())
  @notice = plan.notice
  for operation in plan.operations { _ = @pair.apply(operation) }
  not plan.operations.is_empty()
}
