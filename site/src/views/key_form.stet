// The field and the buttons that add and remove keys.
import icons { Icon }
import ../lab
import ../rules/pair { Verb }

pub view KeyForm() {
  var typed = ""

  fn send(verb: Verb) {
    if lab.enter(verb, @typed) { @typed = "" }
  }

  <form class="key-form" on.submit={send(:add)}>
    <input
      aria-label="Keys"
      placeholder="Keys: 42, or 5 3 8, or 1-7"
      autocomplete="off"
      value={edit @typed}
    />
    <button class="primary"><Icon name={icons.plus}/>"Add"</button>
    <button type="button" on.click={send(:remove)}><Icon name={icons.minus}/>"Remove"</button>
    <p class="notice" role="alert">{lab.notice}</p>
  </form>
}
