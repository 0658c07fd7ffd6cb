import icons { Icon }
import ../rules/wording { clock }
import ../state/axis
import ../state/playback

pub view Transport() {
  <div class="transport row">
    <button class="primary play" on.click={playback.toggle()}>
      if playback.is_playing {
        <Icon name={icons.pause}/>"Pause"
      } else {
        <Icon name={icons.play}/>"Play"
      }
    </button>
    <button class="ghost icon" aria-label="Back to the start" on.click={playback.seek(0)}>
      <Icon name={icons.skip_back}/>
    </button>
    <span class="now" role="timer">{clock(playback.now)}</span>
    <select aria-label="Speed" value={playback.speed} on.change={playback.set_speed(value)}>
      for speed in playback.speeds { <option value="{speed}">"{speed}×"</option> }
    </select>
    <ul class="legend row end" aria-label="Legend">
      <li class="key-crack">"First crack"</li>
      <li class="key-stall">"Stall"</li>
      <li class="key-drum">"Drum"</li>
      <li class="key-rise">"Rate of rise"</li>
    </ul>
  </div>
}

// The slider's thumb is the top of the playhead.
pub view Ruler() {
  <div class="track ruler">
    for second in axis.ticks {
      <span style.left="{axis.across(second)}%">{clock(second)}</span>
    }
    <input
      type="range"
      aria-label="Playhead"
      aria-valuetext={clock(playback.now)}
      min="0"
      max={axis.span}
      value={playback.now}
      on.input={playback.seek(value)}
    />
  </div>
}

pub view Playhead() {
  <div class="playhead" style.left="{axis.across(playback.now)}%"></div>
}
