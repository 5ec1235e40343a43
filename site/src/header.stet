// The title, and the controls that are about the whole picture.
import icons { Icon }
import widgets/menus
import ./commands
import ./scenes_menu { ScenesMenu }
import ./sharing
import ./speaker

pub view Header() {
  <header class="masthead">
    <h1>"Living Lines of Light"</h1>
    <ScenesMenu/>
    <button
      class="ghost"
      aria-label="Sound"
      aria-pressed={speaker.is_on}
      on.click={speaker.toggle()}
    >
      <Icon name={if speaker.is_on { icons.volume_2 } else { icons.volume_x }}/>
      <span class="word">"Sound"</span>
    </button>
    <menus.Menu class="ghost" aria-label="Share">
      view label() {
        <Icon name={icons.share_2}/><span class="word">"Share"</span>
      }
      <menus.MenuItem on.click={sharing.copy_link()}>"Copy a link"</menus.MenuItem>
      <menus.MenuItem on.click={sharing.download_picture()}>"Save a picture"</menus.MenuItem>
    </menus.Menu>
    <button class="ghost" aria-label="How it works" on.click={commands.show_help(true)}>
      <Icon name={icons.info}/><span class="word">"How it works"</span>
    </button>
  </header>
}
