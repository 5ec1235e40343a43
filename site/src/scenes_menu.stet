// The menu of scenes and earlier drawings.
import icons { Icon }
import widgets/dialog
import widgets/menus
import ./earlier
import ./scenes { Scene }
import ./studio
import ./thumbnail { Thumbnail }

pub view ScenesMenu() {
  <menus.Menu class="ghost" aria-label="Scenes">
    view label() {
      <Icon name={icons.sparkles}/><span class="word">"Scenes"</span>
    }
    for scene in Scene.all {
      <menus.MenuItem on.click={studio.open_scene(scene)}>{scene.label}</menus.MenuItem>
    }
    if not earlier.drawings.entries.is_empty() { <EarlierItems/> }
  </menus.Menu>
}

view EarlierItems() {
  <hr/>
  for i, entry in earlier.drawings.entries key i {
    <menus.MenuItem on.click={studio.open_earlier(entry)}>
      <Thumbnail drawing={entry.drawing}/>
      "Earlier drawing {i + 1}"
    </menus.MenuItem>
  }
  <hr/>
  <menus.MenuItem on.click={ask_to_forget()}>"Forget earlier drawings"</menus.MenuItem>
}

action ask_to_forget() {
  skip if running

  is_sure = await dialog.confirm(
    "Forget your earlier drawings?",
    detail: "The list will be emptied for good. The drawing in the tank stays.",
    accept: "Forget",
    is_destructive: true,
  )
  if is_sure { earlier.forget() }
}
