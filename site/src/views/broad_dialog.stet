import icons { Icon }
import widgets/dialog

pub view BroadDialog(title: Str, subtitle: Str, on.close, children: view()) {
  <dialog.Dialog class="broad" aria-label={title} on.close={on.close()}>
    <header>
      <hgroup>
        <h2>{title}</h2>
        <p>{subtitle}</p>
      </hgroup>
      <button class="ghost icon" aria-label="Close" on.click={on.close()}>
        <Icon name={icons.x}/>
      </button>
    </header>
    children()
  </dialog.Dialog>
}
