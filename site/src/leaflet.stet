// A wide dialog with a title, for the contents and the help.
import icons { Icon }
import widgets/dialog

pub view Leaflet(title: Str, children: view(), on.close) {
  <dialog.Dialog class="leaflet" aria-label={title} on.close={on.close()}>
    <header>
      <h2>{title}</h2>
      <button class="ghost icon" aria-label="Close" on.click={on.close()}>
        <Icon name={icons.x}/>
      </button>
    </header>
    children()
  </dialog.Dialog>
}
