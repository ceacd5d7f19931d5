// One tree, with its heading.
import ../drawing/layout { Frame }
import ../drawing/picture { Picture }
import ../lab
import ../rules/pair { Species }
import ./tree_drawing { TreeDrawing }

pub table title(species: Species) -> Str {
  :avl       => "AVL tree"
  :red_black => "Red-black tree"
}

table rule(species: Species) -> Str {
  :avl       => "A node's two sides differ in height by at most 1."
  :red_black => "Black root, no red under red, equal blacks on every path."
}

pub view Panel(species: Species) {
  live tree = lab.pair.trees.get(species)
  live frame = Frame { width: 600.0, top: 36.0, bottom: 262.0, levels: F64(max(@tree.height(), 4)) }

  <section class="panel" id={species.name} aria-label={title(species)}>
    <header>
      <h2>{title(species)}</h2>
      <p class="figures">"height {@tree.height()}"</p>
      <p class="rule">{rule(species)}</p>
    </header>
    <TreeDrawing
      species={species}
      picture={Picture.between(@tree, @tree, 0.0, @frame)}
      frame={@frame}
    />
  </section>
}
