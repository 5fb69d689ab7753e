import browser
import icons { Icon }
import widgets/menus
import widgets/toasts
import ../state/script
import ./undoing { UndoButtons, guard_title }

pub view Toolbar() {
  <header class="toolbar">
    // The key gives each script a new field, so the browser's Undo has nothing from another's
    // title.
    <input
      id="title"
      aria-label="Title"
      placeholder="Untitled"
      key={script.current.id}
      value={script.current.title}
      on.beforeinput={guard_title(event)}
      on.input={script.rename(value)}
      on.keydown.enter.prevent={Window.focus("patter")}
    />
    <UndoButtons/>
    <menus.Menu class="ghost icon" aria-label="More">
      view label() { <Icon name={icons.ellipsis}/> }
      <menus.MenuItem on.click={Window.print()}><Icon name={icons.printer}/>"Print"</menus.MenuItem>
      <menus.MenuItem on.click={download()}><Icon name={icons.download}/>"Download"</menus.MenuItem>
      <menus.MenuItem on.click={delete()}><Icon name={icons.trash_2}/>"Delete"</menus.MenuItem>
    </menus.Menu>
  </header>
}

pub view ScriptPicker() {
  <menus.Menu class="signboard">
    view label() { <Icon name={icons.folder_open}/>"Scripts" }
    for saved in script.all {
      <menus.RadioItem checked={saved.id == script.current.id} on.click={script.open(saved.id)}>
        {saved.name()}
      </menus.RadioItem>
    }
  </menus.Menu>
  <button class="signboard" on.click={create()}><Icon name={icons.plus}/>"New"</button>
}

fn create() {
  script.create()
  Window.focus("patter")
}

fn download() {
  Files.download(File([script.patter], "{script.current.name()}.txt"))
}

action delete() {
  overlap if running

  deleted = copy script.current
  script.delete()
  if await toasts.show_with_button("Deleted “{deleted.name()}”", "Undo") { script.restore(deleted) }
}
