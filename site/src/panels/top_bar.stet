import icons { Icon }
import widgets/tooltips
import ../play
import ../sound
import ./sheets

pub view TopBar() {
  <header>
    <hgroup>
      <h1>"Four Buckets of Paint"</h1>
      <p id="wall-name">{play.level.title()}</p>
    </hgroup>
    <div class="tools">
      <Tool label="Choose a wall" icon={icons.layout_grid} on.press={sheets.open(:gallery)}/>
      <Tool label="Start over" icon={icons.rotate_ccw} on.press={play.start(play.level)}/>
      <Tool
        label={if sound.is_muted { "Turn sound on" } else { "Turn sound off" }}
        icon={if sound.is_muted { icons.volume_x } else { icons.volume_2 }}
        on.press={sound.toggle()}
      />
      <Tool label="How to play" icon={icons.circle_help} on.press={sheets.open(:help)}/>
    </div>
    <tooltips.Tooltips/>
  </header>
}

view Tool(label: Str, icon: icons.Drawing, on.press) {
  <button class="icon panel" aria-label={label} data-tip={label} on.click={on.press()}>
    <Icon name={icon}/>
  </button>
}
