// The controls that play the forecast, and choose which tested track is shown.
import icons { Icon }
import ./playback
import ./rules/clock { forecast_minutes, minute_text, step_minutes }
import ./rules/course { Shift }
import ./timeline { Timeline }

pub view Transport() {
  <div class="transport">
    <button class="primary" on.click={playback.toggle()}>
      <Icon name={if playback.is_playing { icons.pause } else { icons.play }}/>
      if playback.is_playing { "Pause" } else { "Play" }
    </button>
    <p class="clock">{minute_text(playback.minute - playback.minute % step_minutes)}</p>
    <span class="muted wide-only">"Tested track"</span>
    <div class="segmented" role="group" aria-label="Track to show">
      for shift in Shift.all {
        <button
          class="small"
          aria-pressed={shift == playback.shift}
          on.click={playback.show_track(shift)}
        >
          {shift.label}
        </button>
      }
    </div>
  </div>
  <Timeline/>
  <input
    type="range"
    class="scrubber"
    aria-label="Time"
    aria-valuetext={minute_text(playback.minute)}
    min="0"
    max={forecast_minutes}
    step={step_minutes}
    value={Int(playback.minute)}
    on.input={playback.go_to(value)}
  />
}
