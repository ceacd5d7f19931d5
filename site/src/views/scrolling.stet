// Brings a panel into view, and gives its card the focus.
import ../rules/pair { Species }

// `goes_to_top` puts the panel at the top of the window. Without it the window moves no further
// than it has to, so that the key field stays in view if there's room. With `needs_card`, a panel
// that won't fit loses its heading first, and its tree last. Without it, the card is what's cut
// off.
pub table Purpose    | goes_to_top: Bool | needs_card: Bool {
  replay_or_practice | true              | false
  question           | true              | true
  start              | false             | true
}

pub fn show_panel(species: Species, purpose: Purpose) {
  (panel, card, tree) = (species.name, "card-{species.name}", "tree-{species.name}")
  Window.focus(card)
  if purpose.goes_to_top { Window.scroll_to(panel) } else { Window.scroll_into_view(panel) }
  if purpose.needs_card {
    Window.scroll_into_view(card)
    Window.scroll_into_view(tree)
  }
}
