// The figures under the timeline. They never pass or fail a plan.
import ./outlook { Drive, Reading }
import ./shown
import ./words

pub view Readouts() {
  <dl>
    <Readout
      id="swing-low"
      title="Lowest waking hour of the {words.period(shown.roster)}"
      own={shown.lowest}
      sample={shown.sample_lowest}
    />
    <Readout
      id="first-night-low"
      title="The first night’s dip"
      own={shown.outlook.lowest_from(shown.roster.first_night())}
      sample={shown.sample_outlook.lowest_from(shown.roster.first_night())}
    />
    <DriveReadout drive={shown.outlook.drive_home()}/>
  </dl>
}

view Readout(title: Str, own: Reading, sample: Reading, ...div) {
  <div ...>
    <dt>{title}</dt>
    <dd class="when">{words.day_and_times(shown.roster, own.span)}</dd>
    <dd>
      "Curve at "
      <b>"{words.points(own.level)}"</b>
      ", {words.against_sample(own.level, sample.level)}"
    </dd>
    <TimeAwake minutes={own.body.minutes_awake}/>
  </div>
}

// The shortest nap resets the hours awake, so the sleep is given too.
view DriveReadout(drive: Drive) {
  <div id="drive-home">
    <dt>"The drive home"</dt>
    <dd class="when">{words.day_and_times(shown.roster, drive.span)}</dd>
    <TimeAwake minutes={drive.minutes_awake}/>
    <dd>"Slept " <b>{words.duration(drive.sleep_in_24_hours)}</b> " in the last 24\u{a0}hours"</dd>
    <dd>"Slept " <b>{words.duration(drive.sleep_in_48_hours)}</b> " in the last 48\u{a0}hours"</dd>
  </div>
}

view TimeAwake(minutes: Int) {
  <dd>"Awake " <b>{words.duration(minutes)}</b> " by the end"</dd>
}
