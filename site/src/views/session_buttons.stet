// The buttons that act on the whole session.
import icons { Icon }
import ../lab

pub view SessionButtons() {
  <div class="session-buttons">
    <label>
      <input
        type="checkbox"
        role="switch"
        checked={lab.is_autoplaying}
        on.change={lab.set_autoplaying(checked)}
      />
      "Just watch"
    </label>
    <button class="ghost" disabled={not lab.can_undo} on.click={lab.take_back()}>
      <Icon name={icons.undo_2}/>"Undo"
    </button>
    <button class="ghost" disabled={lab.session.is_blank()} on.click={lab.start_over()}>
      <Icon name={icons.eraser}/>"Clear"
    </button>
  </div>
}
