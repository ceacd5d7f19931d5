// The field and the buttons that add and remove keys.
import icons { Icon }
import ../lab
import ../rules/tree { Neighbor }
import ./start_form

pub view KeyForm() {
  <form class="key-form" on.submit={lab.submit(:add)}>
    <input
      aria-label="Keys"
      placeholder="Keys: 42, or 5 3 8, or 1-7"
      autocomplete="off"
      value={lab.field.text}
      on.input={lab.set_typed(value)}
    />
    <button class="primary"><Icon name={icons.plus}/>"Add"</button>
    <button type="button" on.click={lab.submit(:remove)}><Icon name={icons.minus}/>"Remove"</button>
    <label>
      "Replace by"
      <select value={lab.neighbor} on.change={lab.set_neighbor(value)}>
        for neighbor in Neighbor.all {
          <option value={neighbor.name}>"Next {neighbor.name}"</option>
        }
      </select>
    </label>
    <button type="button" on.click={lab.surprise()}><Icon name={icons.dices}/>"Surprise me"</button>
    <button type="button" on.click={start_form.open()}>
      <Icon name={icons.network}/>"Start from a tree"
    </button>
    <p class="notice" role="alert">{lab.notice}</p>
  </form>
}
