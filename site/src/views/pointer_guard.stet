// When a click changes what's under the pointer, that region ignores the pointer for a moment, or
// the second half of a double click would press something unseen. A region's element has the class
// `guarded` for as long as `is_up` says.
import ../rules/pair { Species }

pub type Region = card(Species) | panels | page

pub action raise(region: Region) {
  restart if running for region

  await sleep(300ms)
}

pub fn is_up(region: Region) -> Bool { raise.running_for(region) }
