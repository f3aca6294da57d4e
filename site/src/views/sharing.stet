// The link to a puzzle that its maker has won.
import icons { Icon }

pub view Sharing(link: Str, takes_focus: Bool = false) {
  var was_copied: Bool? = none

  action copy_link() {
    restart if running

    @was_copied = await Clipboard.write(link)
  }

  <div class="sharing">
    <input readonly aria-label="Link to your puzzle" value={link}/>
    <button
      id="copy-link"
      class.primary={takes_focus}
      autofocus={takes_focus}
      on.click={copy_link()}
    >
      <Icon name={if @was_copied == true { icons.check } else { icons.link }}/>"Copy link"
    </button>
    <p role="status" class.sr-only={@was_copied != false}>
      match @was_copied {
        some(true) => "Copied."
        some(false) => "This browser wouldn’t copy it. Select the link, and copy it yourself."
        none => ""
      }
    </p>
  </div>
}
