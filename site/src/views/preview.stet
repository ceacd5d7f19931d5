// Draws the tree that's being typed, with a ring round its flaw.
import ../drawing/layout { Frame }
import ../drawing/marks { Marks }
import ../drawing/picture { Picture }
import ../drawing/shot { fewest_levels }
import ../lesson/draft { Verdict }
import ../rules/pair { Species }
import ./legend { Legend }
import ./tree_drawing { TreeDrawing }
import ./viewport

const most_levels = 10

pub view Preview(species: Species, verdict: Verdict, on.flip: Int) {
  <div id="preview" class="preview" role="group" aria-label="Preview">
    match verdict.tree() {
      none => <p class="muted">"The preview appears here."</p>
      some(tree) if tree.height() > most_levels => <p class="muted">
        "A tree of over {most_levels} levels is too tall to draw."
      </p>
      some(tree) => {
        frame = Frame.for_panel(viewport.drawing_width, F64(max(tree.height(), fewest_levels)))
        <TreeDrawing
          id="tree-preview"
          species={species}
          picture={Picture.between(tree, tree, 0.0, frame)}
          frame={frame}
          marks={Marks { ringed: if verdict is :flawed(_, flaw) { flaw.key() } else { none } }}
          progress={0.0}
          invites_clicks={species == :red_black}
          on.pick={if species == :red_black { on.flip(value) }}
        />
      }
    }
  </div>
  if species == :red_black {
    <div class="key-to-colors">
      <small class="muted">"Click a node to flip its color."</small><Legend/>
    </div>
  }
}
