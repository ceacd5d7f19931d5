// The page's state: the session, and what each panel is playing from it.
import extra/undo
import widgets/toasts
import ./address
import ./lesson/entry { Field }
import ./lesson/playhead { Heading, Playhead }
import ./lesson/practice
import ./lesson/round { Answer, mark }
import ./lesson/script { Script }
import ./lesson/session { RepairId, Session }
import ./lesson/topics { Topic, topic_of }
import ./record
import ./rules/given { Given }
import ./rules/pair { Both, Operation, Species, Verb }
import ./rules/tree { Neighbor }

const both_paused = Both { avl: Playhead {}, red_black: Playhead {} }

// What the address opened, when the page was loaded.
var opened = address.current_link.destination()

pub var session = @opened.script.session()

// This is outside the session, so that Undo, Clear, Start and Practice leave it alone.
pub var neighbor = @opened.script.neighbor
pub var playheads = if @session.is_asking() { searches(@session) } else { both_paused }
pub var field = Field {}
pub var notice = @opened.notice
pub var is_autoplaying = false
var undo_steps = undo.History<Session>.new(max_steps: 30)

pub live can_undo = @undo_steps.can_undo()
live query = Script.of(@session, @neighbor).query()
live is_moving = Species.all.any(species => @playheads.get(species).heading != :still)

live is_in_search_or_change =
  Species.all.any(species => @playheads.get(species).scene.is_search_or_change())

live is_paused = Species.all.all(species => @playheads.get(species).scene == :pause)

pub fn set_typed(text: Str) { @field = Field { text } }

pub fn submit(verb: Verb) {
  held = @session.final_pair(@neighbor).keys()
  plan = entry.plan(verb, @field.text, held, are_others_waiting: not @session.queue.is_empty())
  @notice = plan.notice
  if plan.operations.is_empty() and plan.crowded_out.is_empty() { return }

  set_typed(plan.crowded_out.map(key => "{key}").join(" "))
  if not plan.operations.is_empty() { request(plan.operations) }
}

pub fn surprise() {
  choices = practice.surprises(@session.final_pair(@neighbor), @neighbor)
  @notice = ""
  request([choices[Random.below(choices.size)]])
}

// Starts an operation that leads to this case, on the learner's own trees if there is one.
pub fn start_practice(topic: Topic) {
  skipped = @session.unfinished()

  // The skip and the exercise are one step for Undo.
  @undo_steps.record(@session)
  finish_unasked()
  @is_autoplaying = false
  choices = practice.exercises(@session.final_pair(@neighbor), @neighbor, topic)
  if choices.is_empty() {
    if not @session.is_blank() {
      toasts.show("That case needed other trees. Undo brings yours back.")
    }

    @session = topic.script().session()
  } else {
    if skipped == 1 {
      toasts.show("1 operation was skipped. Undo brings it back.")
    } else if skipped > 1 {
      toasts.show("{skipped} operations were skipped. Undo brings them back.")
    }

    @session.enqueue([choices[Random.below(choices.size)]])
  }

  start_next()
}

fn request(operations: [Operation]) {
  @undo_steps.record(@session)
  @session.enqueue(operations)
  if not @is_in_search_or_change { start_next() }
}

pub fn start_next() {
  if @session.start_next(@neighbor) { @playheads = searches(@session) }
}

// Plays the latest round from its start.
fn searches(begun: Session) -> Both<Playhead> {
  round = begun.rounds[begun.rounds.size - 1]
  var both = both_paused
  for species in Species.all {
    stops = round.lanes.get(species).start.search_path(round.operation.key).size
    both.get(species) = Playhead.playing(:search(stops))
  }

  both
}

pub fn answer(species: Species, given: Answer) {
  id = @session.answer(species, given) else return
  repair = @session.lane(species, id.round).trace.repairs[id.index]
  record.add(topic_of(repair.case), mark(given, repair))
  @playheads.get(species) = Playhead.playing(:repair(id))
}

// A click on a node answers its tree's question, or else puts its key in the field.
pub fn pick(species: Species, key: Int) {
  if @playheads.get(species).scene != :pause { return }
  if @session.question(species) is none { @field.pick(key) } else { answer(species, :rises(key)) }
}

pub fn set_neighbor(chosen: Neighbor) { @neighbor = chosen }

pub fn set_autoplaying(is_on: Bool) { @is_autoplaying = is_on }

// Taking the controls stops autoplay, which would otherwise snatch the repair away.
pub fn play(species: Species, heading: Heading) {
  @is_autoplaying = false
  @playheads.get(species).play(heading)
}

pub fn scrub(species: Species, progress: F64) {
  @is_autoplaying = false
  @playheads.get(species).hold_at(progress)
}

pub fn replay(species: Species, id: RepairId) {
  @playheads.get(species) = Playhead { scene: :repair(id) }
  play(species, :backward)
}

// Leaves a repair, for the tree as it stands.
pub fn resume(species: Species) { @playheads.get(species) = Playhead {} }

pub fn skip_to_end() {
  @undo_steps.record(@session)
  finish_unasked()
}

fn finish_unasked() {
  @session.skip_to_end(@neighbor)
  show_afresh()
}

// With no tree given, both are empty.
pub fn start_over(given: Given? = none) {
  @undo_steps.record(@session)
  @session = Session(given: given)
  show_afresh()
}

pub fn take_back() {
  @undo_steps.undo(edit @session)
  show_afresh()
}

// The session has jumped, so whatever was playing or being said no longer applies.
fn show_afresh() {
  @playheads = both_paused
  @notice = ""
}

// Back and Forward can bring an older address, without loading the page again.
task keep_address {
  restart on @query, address.current_link

  address.show(@query)
}

task animate {
  run while @is_moving

  var last_frame = await Window.next_frame()
  loop {
    now = await Window.next_frame()

    // A hidden tab gets no frames, so the gap is limited. With reduced motion, a frame ends a
    // scene.
    is_reduced = Window.matches_media("(prefers-reduced-motion: reduce)")
    seconds = if is_reduced { 60.0 } else { min(now - last_frame, 250.0) / 1000.0 }
    last_frame = now
    for species in Species.all { @playheads.get(species).advance(seconds) }
  }
}

// When there's nothing to answer or to read, the next key follows by itself.
task move_on {
  run while @is_paused and not @session.is_asking() and not @session.queue.is_empty()
  restart on @session.rounds.size

  await sleep(300ms)
  start_next()
}

task autoplay {
  run while @is_autoplaying and not @is_moving and not @session.is_done()

  await sleep(900ms)
  if not @session.is_asking() { return start_next() }
  for species in Species.all { answer(species, :watch) }
}
