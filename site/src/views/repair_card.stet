// Names and explains the repair that's on screen, and plays it in either direction.
import icons { Icon }
import ../drawing/marks { Marks }
import ../lab
import ../lesson/round { mark }
import ../lesson/session { RepairId }
import ../lesson/wording
import ../rules/pair { Species }
import ../rules/trace { Repair }
import ./glyph { Glyph }

pub view RepairCard(species: Species, id: RepairId) {
  round = lab.session.rounds[id.round]
  lane = round.lanes.get(species)
  (repair, answer) = (lane.trace.repairs[id.index], lane.answers[id.index])
  is_latest = id.round == lab.session.rounds.size - 1 and id.index == lane.answers.size - 1

  <div class="headline">
    <h3>"{wording.case_name(repair.case)} case"</h3>
    if not is_latest {
      <p class="flashback">"Looking back at “{wording.operation_name(round.operation)}”"</p>
    }
    <p class="verdict {mark(answer, repair).name}">{wording.verdict(answer, repair)}</p>
  </div>
  <div class="story">
    <p class="explanation">{wording.explanation(lane, id.index)}<Handover repair={repair}/></p>
    <Glyph repair={repair}/>
  </div>
  <div class="controls">
    <Transport species={species}/>
    if is_latest {
      <OnwardButton species={species}/>
    } else {
      <button class="primary" on.click={lab.resume(species)}>"Back to now"</button>
    }
  </div>
}

view Handover(repair: Repair) {
  bundle = Marks.for_repair(repair).bundles.first_where(it => it.changes_parent) else return

  " The inner subtree, "
  <span class="handed-over">
    if bundle.keys is [only] {
      "{only}"
    } else {
      "{bundle.keys[0]} to {bundle.keys[bundle.keys.size - 1]}"
    }
  </span>
  ", changes parent."
}

view Transport(species: Species) {
  live percent = (lab.playheads.get(species).progress * 100.0).round().to_int_clamped(0, 100)

  <div class="transport" aria-live="off">
    <button on.click={lab.play(species, :backward)}>
      <Icon name={icons.rewind}/>"Replay backward"
    </button>
    <input
      type="range"
      aria-label="How far through the repair"
      min="0"
      max="100"
      value={@percent}
      on.input={lab.scrub(species, F64(value) / 100.0)}
    />
    <button on.click={lab.play(species, :forward)}><Icon name={icons.play}/>"Forward"</button>
  </div>
}

view OnwardButton(species: Species) {
  live starts_next = not lab.session.is_asking() and not lab.session.queue.is_empty()

  <button
    class="primary"
    on.click={if @starts_next { lab.start_next() } else { lab.resume(species) }}
  >
    if lab.session.question(species) is not none {
      "Next repair"
    } else if @starts_next {
      "Next key"
    } else {
      "Done"
    }
    <Icon name={icons.arrow_right}/>
  </button>
}
