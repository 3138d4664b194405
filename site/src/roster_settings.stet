// Where the reader enters his own roster.
import ./editor
import ./notice
import ./roster { original }
import ./samples { sample }
import ./settings { Setting }
import ./shown
import ./words

pub view RosterSettings() {
  <div id="settings" role="group" aria-labelledby="settings-title">
    <header>
      <h3 id="settings-title">"Your roster"</h3>
      <button
        class="ghost small"
        disabled={shown.plan.is_same_as(sample)}
        on.click={editor.reset_to_sample(original)}
      >
        "Original roster"
      </button>
    </header>
    <div class="fields shifts">
      for setting in [Setting.days, :nights, :day_start] {
        <SettingField setting={setting} note="shifts-note"/>
      }
      <p id="shifts-note" class="note">
        "A new number of shifts, or a new start, replaces your plan with that roster’s sample."
      </p>
    </div>
    <div class="fields travel">
      for setting in [Setting.bus_length, :drive_length] {
        <SettingField setting={setting} note="travel-note"/>
      }
      <p id="travel-note" class="note" class.replaced={notice.minutes_lost > 0}>
        "These keep your changes, where there’s room."
      </p>
      <p id="sleep-lost" class="note" role="status">
        if notice.minutes_lost > 0 {
          // The key has the same loss spoken again when it happens twice running.
          <b key={notice.serial_number}>
            "{words.duration(notice.minutes_lost)} of sleep was lost."
          </b>
        }
      </p>
    </div>
  </div>
}

view SettingField(setting: Setting, note: HtmlName) {
  <label>
    {setting.label}
    <select
      aria-describedby={note}
      value={setting.value_in(shown.roster)}
      on.change={editor.change_setting(setting, value)}
    >
      for choice in setting.choices() {
        <option value={choice}>{setting.text_for(choice)}</option>
      }
    </select>
  </label>
}
