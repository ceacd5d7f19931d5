// The words under a tree: its question, the repair that's on screen, or that all is well.
import icons { Icon }
import ../lab
import ../lesson/playhead { Scene }
import ../lesson/round { Lane }
import ../lesson/wording
import ../rules/pair { Species }
import ./pointer_guard
import ./repair_card { RepairCard }
import ./scrolling { show_panel }

pub view Card(species: Species, scene: Scene) {
  // Each scene brings new controls.
  task guard_controls {
    restart on scene

    pointer_guard.raise(:card(species))
  }

  // The card takes the focus when the button that had it goes.
  <div
    id="card-{species.name}"
    class="caption"
    class.guarded={pointer_guard.is_up(:card(species))}
    tabindex="-1"
    aria-live="polite"
    class.asking={scene == :pause and lab.session.question(species) is not none}
  >
    if scene is :repair(id) {
      <RepairCard species={species} id={id}/>
    } else if lab.session.rounds.last() is some(round) {
      lane = round.lanes.get(species)
      change = wording.change(round.operation, round.neighbor, lane.start)
      if scene.is_search_or_change() {
        <h3>"Searching for {round.operation.key}…"</h3>
        <p>{change}</p>
      } else if lane.is_finished() {
        <Finished species={species} lane={lane} change={change}/>
      } else {
        <Question species={species} lane={lane} change={change}/>
      }
    } else if lab.session.given is some(given) {
      <Origin is_given={species == given.species}/>
    } else {
      <h3>"No keys yet"</h3>
      <p>"Type a few above. Adding 1-7 is a good way to start."</p>
    }
  </div>
}

view Origin(is_given: Bool) {
  <h3 class="balanced">
    <Icon name={icons.check}/>
    if is_given { "Balanced, as it was given" } else { "Balanced, with the same keys" }
  </h3>
  <p>
    if is_given {
      "This is the given tree. Add or remove a key to go on from here."
    } else {
      "This tree was made by adding the given tree's keys to an empty one, row by row from the top, "
      "each row from left to right."
    }
  </p>
}

view Question(species: Species, lane: Lane, change: Str) {
  <div class="headline">
    <h3>"Which node will rise?"</h3>
    <button class="link" on.click={lab.answer(species, :watch)}>"Just show me"</button>
  </div>
  <div>
    if lane.answers.is_empty() { <p>{change}</p> }
    <p class="trouble">{wording.trouble(lane, lane.answers.size)}</p>
  </div>
  <p class="muted">"Click a node in the tree, or choose here."</p>
  <div class="controls" role="group" aria-label="Your prediction">
    for key in lane.candidates() {
      <button class="choice" on.click={lab.answer(species, :rises(key))}>"{key}"</button>
    }
    if species == :red_black {
      <button class="choice" on.click={lab.answer(species, :nothing_rises)}>
        "None, only colors change"
      </button>
    }
  </div>
}

view Finished(species: Species, lane: Lane, change: Str) {
  repairs = lane.trace.repairs.size

  <h3 class="balanced">
    <Icon name={icons.check}/>
    if repairs == 0 {
      "Balanced, with no repair"
    } else {
      "Balanced after {repairs.with_noun("repair", "repairs")}"
    }
  </h3>
  <p>{change}</p>
  if lab.session.is_asking() {
    <p class="muted">"The other tree is waiting for your prediction."</p>
    <div>
      <button on.click={go_to_question(if species == :avl { :red_black } else { :avl })}>
        "Go to its question"
      </button>
    </div>
  }
}

fn go_to_question(species: Species) {
  // The panel may still be showing a repair, which hides its question.
  if lab.playheads.get(species).scene is :repair(_) { lab.resume(species) }
  show_panel(species, :question)
  pointer_guard.raise(:panels)
}
