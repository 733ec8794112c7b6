// The small buttons at the end of the masthead.
import icons { Icon }
import ../link
import ../sound
import ./help { Help }

pub view Tools() {
  var is_helping = false

  <div class="tools">
    <button
      class="icon ghost"
      aria-label="Mute"
      data-tip="Mute"
      aria-pressed={sound.is_muted}
      on.click={sound.mute_or_unmute()}
    >
      if sound.is_muted { <Icon name={icons.volume_x}/> } else { <Icon name={icons.volume_2}/> }
    </button>
    <button
      class="icon ghost"
      aria-label="Copy a link"
      data-tip="Copy a link"
      on.click={link.share()}
    >
      <Icon name={icons.link}/>
    </button>
    <button
      class="icon ghost"
      aria-label="How it walks"
      data-tip="How it walks"
      on.click={@is_helping = true}
    >
      <Icon name={icons.circle_question_mark}/>
    </button>
    if @is_helping { <Help on.close={@is_helping = false}/> }
  </div>
}
