// The frame of every dialog on the page.
import widgets/dialog { Dialog }
import ../session
import ../usher

// A dialog keeps its presses from the rest of the page, so this passes them on to the usher, which
// lets no button be clicked unless it has heard the press.
pub view BookletDialog(heading: Str, children: view(), ...Dialog) {
  <Dialog on.pointerdown={usher.hear(event)} on.close={session.set_booklet(none)} ...>
    <div class="stack">
      // If the focus began on a button, a short window would scroll down to it.
      <h2 tabindex="-1" autofocus>{heading}</h2>
      children()
    </div>
  </Dialog>
}
