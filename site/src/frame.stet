// What goes round every screen. Each screen draws its own, since only a page's outermost element
// hears the keys wherever the focus is.
import icons { Icon }
import widgets/toasts
import ./contents { Contents }
import ./help { Help }
import ./place { Place }

var shows_contents = false
var shows_help = false

pub fn open_contents() { @shows_contents = true }

pub view Frame(place: Place?, children: view(), ...div) {
  prefix = if place is some(known) { "{known.title()} · " } else { "" }

  <div class="page" ...>
    <title>"{prefix}Prove It Impossible"</title>
    <Masthead/>
    children()
    if @shows_contents {
      <Contents current={place} on.close={@shows_contents = false}/>
    }
    if @shows_help { <Help on.close={@shows_help = false}/> }
    <toasts.ToastList/>
  </div>
}

view Masthead() {
  <header class="masthead">
    <h1>"Prove It " <em>"Impossible"</em></h1>
    <button class="ghost" aria-label="How to play" on.click={@shows_help = true}>
      <Icon name={icons.circle_help}/><span class="wide-only">"How to play"</span>
    </button>
    <button class="ghost" aria-label="Contents" on.click={open_contents()}>
      <Icon name={icons.book_open}/><span class="wide-only">"Contents"</span>
    </button>
  </header>
}
