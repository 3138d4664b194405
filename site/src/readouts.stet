// The figures under the timeline. They never pass or fail a plan.
import ./outlook { Drive, Reading }
import ./shown
import ./words

pub view Readouts() {
  <dl>
    <Readout
      id="swing-low"
      title="Lowest waking hour of the {words.period(shown.roster)}"
      now={shown.lowest}
      before={shown.sample_lowest}
    />
    <Readout
      id="first-night-low"
      title="The first night’s dip"
      now={shown.outlook.lowest_from(shown.roster.first_night())}
      before={shown.sample_outlook.lowest_from(shown.roster.first_night())}
    />
    <DriveReadout drive={shown.outlook.drive_home()}/>
  </dl>
}

view Readout(title: Str, now: Reading, before: Reading, ...div) {
  <div ...>
    <dt>{title}</dt>
    <dd class="when">{words.day_and_times(shown.roster, now.span)}</dd>
    <dd>
      "Curve at "
      <b>"{words.points(now.level)}"</b>
      ", {words.against_sample(now.level, before.level)}"
    </dd>
    <TimeAwake minutes={now.body.minutes_awake}/>
  </div>
}

// The shortest nap resets the hours awake, so the sleep is given too.
view DriveReadout(drive: Drive) {
  <div id="drive-home">
    <dt>"The drive home"</dt>
    <dd class="when">{words.day_and_times(shown.roster, drive.span)}</dd>
    <TimeAwake minutes={drive.minutes_awake}/>
    <dd>"Slept " <b>{words.duration(drive.sleep_in_24_hours)}</b> " in the last 24\u{a0}hours"</dd>
    <dd>"Slept " <b>{words.duration(drive.sleep_in_48_hours)}</b> " in the last 48\u{a0}hours"</dd>
  </div>
}

view TimeAwake(minutes: Int) {
  <dd>"Awake " <b>{words.duration(minutes)}</b> " by the end"</dd>
}
