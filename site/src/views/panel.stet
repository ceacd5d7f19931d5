// One tree, with its heading and its card.
import ../drawing/layout { Frame, mix }
import ../drawing/picture { Picture }
import ../drawing/shot { Shot }
import ../lab
import ../lesson/wording { tree_name }
import ../rules/pair { Species }
import ./card { Card }
import ./legend { Legend }
import ./pointer_guard
import ./tree_drawing { TreeDrawing }
import ./viewport

table rule(species: Species) -> Str {
  :avl       => "A node's two sides differ in height by at most 1."
  :red_black => "Black root, no red under red, equal blacks on every path."
}

pub view Panel(species: Species) {
  live playhead = lab.playheads.get(species)
  live scene = @playhead.scene
  live shot = Shot.of(lab.session, species, @scene)
  live progress = @playhead.eased()
  live levels = mix(F64(@shot.levels_before), F64(@shot.levels), @progress)
  live frame = Frame.for_panel(viewport.drawing_width, @levels)
  live picture = Picture.between(@shot.before, @shot.after, @progress, @frame)
  live height = @picture.nodes.map(node => node.spot.height).max() else 0
  live rotations = lab.session.rotations_shown(species)
  live is_asking = @scene == :pause and lab.session.question(species) is not none

  <section
    class="panel"
    class.guarded={pointer_guard.is_up(:panels)}
    id={species.name}
    aria-label={tree_name(species)}
  >
    <header>
      <h2>{tree_name(species)}</h2>
      <p class="figures">
        "height {@height} · {@rotations.with_noun("rotation", "rotations")} so far"
      </p>
      <div class="subtitle">
        <p class="rule">{rule(species)}</p>
        if species == :red_black { <Legend/> }
      </div>
    </header>
    <TreeDrawing
      id="tree-{species.name}"
      species={species}
      picture={@picture}
      frame={@frame}
      marks={@shot.marks}
      progress={@progress}
      invites_clicks={@is_asking}
      on.pick={lab.pick(species, value)}
    />
    <Card species={species} scene={@scene}/>
  </section>
}
