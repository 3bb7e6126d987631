// The page: a roost against the sky, with its controls beside it.
import icons { Icon }
import widgets/toasts
import ./board { Board }
import ./dusk
import ./help { Help }
import ./keys
import ./panel { Panel }
import ./picker { Picker }
import ./session
import ./sky { Sky }

view Page() {
  var is_picking = false
  var is_reading_help = false

  <title>"{session.id.title()} · Room to Spread Their Wings"</title>
  <div class="page" on.keydown={keys.press(event)}>
    <Sky nightfall={F64(dusk.wave) / F64(session.wave_count)} bat_count={dusk.flown_count}/>
    <header>
      <h1>"Room to Spread Their Wings"</h1>
      <button class="ghost" aria-label="Roosts" on.click={@is_picking = true}>
        <Icon name={icons.hexagon}/><span>"Roosts"</span>
      </button>
      <button class="ghost" aria-label="How to play" on.click={@is_reading_help = true}>
        <Icon name={icons.book_open}/><span class="wide-only">"How to play"</span>
      </button>
    </header>
    <main>
      <div class="stage" class.lesson={session.id is :lesson(_)}>
        <Board key={session.id.slug()}/>
      </div>
      <Panel/>
    </main>
    if @is_picking { <Picker on.close={@is_picking = false}/> }
    if @is_reading_help { <Help on.close={@is_reading_help = false}/> }
    <toasts.ToastList/>
  </div>
}
