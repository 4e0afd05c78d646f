// The title, the reading and the toolbar, along the top of the window.
import icons { Icon }
import widgets/toasts
import widgets/tooltips
import ./chimes
import ./controls { Help, Reading }
import ./holding
import ./moves
import ./river

pub view Header() {
  <header>
    <div><h1>"The Log Jam Harp"</h1><Reading/></div>
    <Toolbar/>
  </header>
}

view Toolbar() {
  var shows_help = false

  <div class="tools">
    if chimes.is_awake {
      <Tool label={if chimes.is_muted { "Unmute" } else { "Mute" }} on.click={chimes.toggle_mute()}>
        <Icon name={if chimes.is_muted { icons.volume_x } else { icons.volume_2 }}/>
      </Tool>
    }
    <Tool label="Rebuild this jam" disabled={river.is_whole} on.click={rebuild()}>
      <Icon name={icons.rotate_ccw}/>
    </Tool>
    <Tool label="New jam" on.click={moves.find_another()}><Icon name={icons.shuffle}/></Tool>
    <Tool label="Copy a link" on.click={controls.copy_link()}><Icon name={icons.link}/></Tool>
    <Tool
      label="How to play"
      on.click={
        holding.let_go_of_all()
        @shows_help = true
      }
    >
      <Icon name={icons.info}/>
    </Tool>
    if @shows_help { <Help on.close={@shows_help = false}/> }
    <tooltips.Tooltips/>
    <toasts.ToastList/>
  </div>
}

view Tool(label: Str, children: view(), ...button) {
  <button class="ghost icon" aria-label={label} data-tip={label} ...>children()</button>
}

// The button is about to be disabled, and would swallow keys if it kept the focus.
fn rebuild() {
  moves.rebuild()
  Window.focus("river")
}
