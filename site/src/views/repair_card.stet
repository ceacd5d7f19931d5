// Names and explains the repair that's on screen.
import icons { Icon }
import ../lab
import ../lesson/round { mark }
import ../lesson/session { RepairId }
import ../lesson/wording
import ../rules/pair { Species }

pub view RepairCard(species: Species, id: RepairId) {
  lane = lab.session.lane(species, id.round)
  (repair, answer) = (lane.trace.repairs[id.index], lane.answers[id.index])

  <div class="headline">
    <h3>"{wording.case_name(repair.case)} case"</h3>
    <p class="verdict {mark(answer, repair).name}">{wording.verdict(answer, repair)}</p>
  </div>
  <p class="explanation">{wording.explanation(lane, id.index)}</p>
  <div class="controls">
    <OnwardButton species={species}/>
  </div>
}

view OnwardButton(species: Species) {
  live starts_next = not lab.session.is_asking() and not lab.session.queue.is_empty()

  <button
    class="onward primary"
    on.click={if @starts_next { lab.start_next() } else { lab.resume(species) }}
  >
    if lab.session.question(species) is not none {
      "Next repair"
    } else if @starts_next {
      "Next key"
    } else {
      "Done"
    }
    <Icon name={icons.arrow_right}/>
  </button>
}
