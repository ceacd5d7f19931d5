// The page's state: the session, and what each panel is playing from it.
import ./lesson/entry
import ./lesson/playhead { Heading, Playhead }
import ./lesson/round { Answer }
import ./lesson/session { RepairId, Session }
import ./rules/pair { Both, Species, Verb }

pub var session = Session()
pub var playheads = for_both(Playhead {})
pub var typed = ""
pub var notice = ""

live is_moving = Species.all.any(species => @playheads.get(species).heading != :still)
live is_opening = Species.all.any(species => @playheads.get(species).scene.is_opening())
live is_paused = Species.all.all(species => @playheads.get(species).scene == :pause)

fn for_both(playhead: Playhead) -> Both<Playhead> { Both { avl: playhead, red_black: playhead } }

pub fn set_typed(text: Str) { @typed = text }

pub fn submit(verb: Verb) {
  plan = entry.plan(verb, @typed, @session.final_keys())
  @notice = plan.notice
  if plan.operations.is_empty() { return }

  @typed = ""
  @session.enqueue(plan.operations)
  if not @is_opening { start_next() }
}

pub fn start_next() {
  if not @session.start_next() { return }

  round = @session.rounds[@session.rounds.size - 1]
  for species in Species.all {
    stops = round.lanes.get(species).start.search_path(round.operation.key).size
    @playheads.get(species) = Playhead.playing(:search(stops))
  }
}

pub fn answer(species: Species, given: Answer) {
  id = @session.answer(species, given) else return
  @playheads.get(species) = Playhead.playing(:repair(id))
}

// A click on a node answers its tree's question, or else puts its key in the field.
pub fn pick(species: Species, key: Int) {
  if @playheads.get(species).scene != :pause { return }
  if @session.question(species) is none { @typed = "{key}" } else { answer(species, :rises(key)) }
}

pub fn play(species: Species, heading: Heading) { @playheads.get(species).play(heading) }

pub fn scrub(species: Species, progress: F64) { @playheads.get(species).hold_at(progress) }

pub fn replay(species: Species, id: RepairId) {
  @playheads.get(species) = Playhead { scene: :repair(id) }
  play(species, :backward)
}

// Leaves a repair, for the tree as it stands.
pub fn resume(species: Species) { @playheads.get(species) = Playhead {} }

pub fn skip_to_end() {
  @session.skip_to_end()
  @playheads = for_both(Playhead {})
}

task animate {
  run while @is_moving

  var last_frame = await Window.next_frame()
  loop {
    now = await Window.next_frame()

    // A hidden tab gets no frames, so the gap is limited. With reduced motion, a frame ends a
    // scene.
    is_reduced = Window.matches_media("(prefers-reduced-motion: reduce)")
    seconds = if is_reduced { 60.0 } else { min(now - last_frame, 250.0) / 1000.0 }
    last_frame = now
    for species in Species.all { @playheads.get(species).advance(seconds) }
  }
}

// When there's nothing to answer or to read, the next key follows by itself.
task move_on {
  run while @is_paused and not @session.is_asking() and not @session.queue.is_empty()
  restart on @session.rounds.size

  await sleep(300ms)
  start_next()
}
