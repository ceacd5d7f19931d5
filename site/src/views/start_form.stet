// The form for copying in a tree to start from.
import widgets/dialog
import ../lab
import ../lesson/draft { Draft }
import ../rules/pair { Species }
import ./pointer_guard
import ./preview { Preview }
import ./scrolling { show_panel }

var is_open = false
var entered = Draft {}

pub fn open() { @is_open = true }

fn close() {
  @is_open = false
  pointer_guard.raise(:page)
}

pub view StartForm() {
  // A plain Dialog closes at a click outside, such as the second of a double click on its button.
  if @is_open {
    <dialog.AlertDialog
      role="dialog"
      class="start-form"
      aria-labelledby="start-title"
      on.close={@is_open = false}
    >
      <Form/>
    </dialog.AlertDialog>
  }
}

table choice(species: Species) -> Str {
  :avl       => "AVL"
  :red_black => "Red-black"
}

table example(species: Species) -> Str {
  :avl       => "For example, 20 10 40 30 50."
  :red_black => "For example, 20 10 40r 30 50, where the r makes 40 red."
}

view Form() {
  live verdict = @entered.verdict()

  fn start() {
    :accepted(given) = @verdict else return
    lab.start_over(given: given)
    close()
    show_panel(@entered.species, :start)
  }

  <form on.submit={start()}>
    <header>
      <h2 id="start-title">"Start from a tree"</h2>
      <div class="kinds" role="radiogroup" aria-label="Kind of tree">
        for species in Species.all {
          <label>
            <input
              type="radio"
              name="kind"
              checked={@entered.species == species}
              on.change={@entered.species = species}
            />
            {choice(species)}
          </label>
        }
      </div>
    </header>
    <label>
      "Keys, each after its parent"
      <input
        autofocus
        autocomplete="off"
        autocapitalize="off"
        spellcheck="false"
        aria-describedby="start-example start-verdict"
        value={edit @entered.text}
      />
    </label>
    <small id="start-example" class="muted">{example(@entered.species)}</small>
    <p
      id="start-verdict"
      role="status"
      class.refused={@verdict is not :accepted(_) | :unreadable(:no_keys)}
    >
      {@verdict.explanation()}
    </p>
    <Preview species={@entered.species} verdict={@verdict} on.flip={@entered.flip(value)}/>
    <footer>
      <button type="button" on.click={close()}>"Cancel"</button>
      <button class="primary" disabled={@verdict is not :accepted(_)}>"Start"</button>
    </footer>
  </form>
}
