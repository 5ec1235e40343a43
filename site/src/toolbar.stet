// The controls under the tank.
import icons { Icon }
import widgets/menus
import ./brush { Brush }
import ./playback { Playback }
import ./species { Species }
import ./studio
import ./symmetry { Symmetry }
import ./tools
import ./versions

pub view Toolbar() {
  <footer class="toolbar">
    <div class="tools brushes" role="group" aria-label="Brush">
      for brush in Brush.all {
        <button
          class="ghost"
          aria-label={brush.label}
          aria-pressed={brush == tools.brush}
          data-tip={purpose_of(brush)}
          on.click={tools.choose_brush(brush)}
        >
          if brush == :eraser {
            <Icon name={icons.eraser}/>
          } else if brush == :beacon {
            <Icon name={icons.diamond}/>
          } else {
            <span class="nib nib-{brush.name}"></span>
          }
          <span class="word">{brush.label}</span>
        </button>
      }
      <SymmetryMenu/>
    </div>
    <div class="tools" role="group" aria-label="Species">
      for species in Species.all {
        <button
          class="plain swatch"
          style.color={species.swatch}
          aria-label={species.label}
          aria-pressed={species == tools.species}
          data-tip={species.label}
          on.click={tools.choose_species(species)}
        ></button>
      }
    </div>
    <Playback/>
    <div class="tools" role="group" aria-label="Changes">
      <button
        class="ghost icon"
        aria-label="Undo"
        data-tip="Undo"
        disabled={not versions.can_undo}
        on.click={studio.undo_change()}
      >
        <Icon name={icons.undo_2}/>
      </button>
      <button
        class="ghost icon"
        aria-label="Redo"
        data-tip="Redo"
        disabled={not versions.can_redo}
        on.click={studio.redo_change()}
      >
        <Icon name={icons.redo_2}/>
      </button>
      <button class="ghost" aria-label="Clear" data-tip="Empty the tank" on.click={studio.clear()}>
        <Icon name={icons.trash_2}/><span class="word">"Clear"</span>
      </button>
    </div>
  </footer>
}

view SymmetryMenu() {
  <menus.Menu
    class="ghost icon"
    class.on={tools.symmetry != :single}
    aria-label="Symmetry"
    data-tip="Symmetry"
  >
    view label() { <Icon name={icons.snowflake}/> }
    for symmetry in Symmetry.all {
      <menus.RadioItem
        checked={symmetry == tools.symmetry}
        on.click={tools.choose_symmetry(symmetry)}
      >
        {symmetry.label}
      </menus.RadioItem>
    }
  </menus.Menu>
}

table purpose_of(brush: Brush) -> Str {
  :thread => "A single chain of microbes"
  :ribbon => "A thicker, brighter line"
  :patch  => "Broad enough to grow a spiral"
  :eraser => "Cut a gap that light can't cross"
  :beacon => "Make a microbe tap itself, on a beat"
}
