// The button that copies the open wall's link, and what came of pressing it.
import browser
import ../linking
import ../play

type Copying = untried | copied | refused

pub view CopyLink() {
  var copying = Copying.untried
  live link = linking.address_for(play.level)

  action copy_link() {
    skip if running

    // The words go and come again, so that a screen reader says them at each press.
    @copying = :untried
    @copying = if await Clipboard.write(@link) { :copied } else { :refused }
  }

  <div class="row">
    <button on.click={copy_link()}>"Copy link to this wall"</button>
    <p id="copy-status" role="status">
      if @copying == :copied { "Link copied" }
      if @copying == :refused { "Copy this link:" }
    </p>
    if @copying == :refused {
      <textarea
        id="wall-link"
        aria-labelledby="copy-status"
        readonly
        autofocus
        rows="1"
        value={@link}
        on.focus={select_link()}
      ></textarea>
    }
  </div>
}

fn select_link() {
  if document.get_element_by_id("wall-link")?.as<HTMLTextAreaElement>() is some(field) {
    field.select()
  }
}
