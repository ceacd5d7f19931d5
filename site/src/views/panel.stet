// One tree, with its heading and its card.
import ../drawing/layout { Frame, mix, narrow_width, wide_width }
import ../drawing/picture { Picture }
import ../drawing/shot { Shot }
import ../lab
import ../rules/pair { Species }
import ./card { Card }
import ./legend { Legend }
import ./pointer_guard
import ./tree_drawing { TreeDrawing }

pub table title(species: Species) -> Str {
  :avl       => "AVL tree"
  :red_black => "Red-black tree"
}

table rule(species: Species) -> Str {
  :avl       => "A node's two sides differ in height by at most 1."
  :red_black => "Black root, no red under red, equal blacks on every path."
}

pub var drawing_width = wide_width

task follow_window {
  loop {
    @drawing_width = if Window.size().0 < 520 { narrow_width } else { wide_width }
    await Window.wait_for(["resize"])
  }
}

// For buttons that are far below the panel. In a short window, the tree matters more than its card.
pub fn go_to_panel(species: Species) {
  Window.focus("card-{species.name}")
  Window.scroll_to(species.name)
}

// Scrolls no further than it has to, so that the key field stays in view if there's room for it.
pub fn reveal_panel(species: Species) {
  Window.focus("card-{species.name}")
  Window.scroll_into_view(species.name)
  for part in ["card", "tree"] { Window.scroll_into_view("{part}-{species.name}") }
}

pub fn go_to_question(species: Species) {
  // The panel may still be showing a repair, which hides its question.
  if lab.playheads.get(species).scene is :repair(_) { lab.resume(species) }

  // If the whole panel won't fit, its heading is the first thing to go, and its tree the last.
  go_to_panel(species)
  for part in ["card", "tree"] { Window.scroll_into_view("{part}-{species.name}") }
  pointer_guard.raise(:panels)
}

pub view Panel(species: Species) {
  live playhead = lab.playheads.get(species)
  live scene = @playhead.scene
  live shot = Shot.of(lab.session, species, @scene)
  live progress = @playhead.eased()
  live levels = mix(F64(@shot.levels_before), F64(@shot.levels), @progress)
  live frame = Frame.for_panel(@drawing_width, @levels)
  live picture = Picture.between(@shot.before, @shot.after, @progress, @frame)
  live height = @picture.nodes.map(node => node.spot.height).max() else 0
  live rotations = lab.session.rotations_shown(species)
  live is_asking = @scene == :pause and lab.session.question(species) is not none

  <section
    class="panel"
    class.guarded={pointer_guard.is_up(:panels)}
    id={species.name}
    aria-label={title(species)}
  >
    <header>
      <h2>{title(species)}</h2>
      <p class="figures">
        "height {@height} · {@rotations.with_noun("rotation", "rotations")} so far"
      </p>
      <div class="subtitle">
        <p class="rule">{rule(species)}</p>
        if species == :red_black { <Legend/> }
      </div>
    </header>
    <TreeDrawing
      id="tree-{species.name}"
      species={species}
      picture={@picture}
      frame={@frame}
      marks={@shot.marks}
      progress={@progress}
      invites_clicks={@is_asking}
      on.pick={lab.pick(species, value)}
    />
    <Card species={species} scene={@scene}/>
  </section>
}
