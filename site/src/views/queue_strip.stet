// The latest operation, and those that are waiting their turn.
import icons { Icon }
import ../lab
import ../lesson/wording { operation_name }

const most_listed = 3

pub view QueueStrip() {
  queue = lab.session.queue

  <div class="strip">
    if lab.session.rounds.last() is some(round) {
      <span class="muted">
        if lab.session.is_done() { "Last:" } else { "Now:" }
      </span>
      <strong class="now">{operation_name(round.operation)}</strong>
    }
    if not queue.is_empty() {
      listed = queue[..min(queue.size, most_listed)].map(it => operation_name(it).lower_ascii())
      rest = if queue.size > most_listed { ", and {queue.size - most_listed} more" } else { "" }
      <span class="waiting muted">"then {listed.join(", ")}{rest}"</span>
    }
    if not lab.session.is_done() {
      <button class="ghost small" on.click={lab.skip_to_end()}>
        <Icon name={icons.skip_forward}/>"Skip to the end"
      </button>
    }
  </div>
}
