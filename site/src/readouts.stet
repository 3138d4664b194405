// The figures under the timeline. They compare a plan with the sample, and never pass or fail it.
import ./editor
import ./outlook { Reading }
import ./roster { first_night }
import ./words

pub view Readouts() {
  <dl>
    <Readout
      id="week-low"
      title="Lowest waking hour of the week"
      now={editor.lowest}
      before={editor.usual_lowest}
    />
    <Readout
      id="first-night-low"
      title="The first night’s dip"
      now={editor.current.lowest_from(first_night)}
      before={editor.usual.lowest_from(first_night)}
    />
    <Readout
      id="drive-home"
      title="The drive home"
      now={editor.current.drive_home()}
      before={editor.usual.drive_home()}
    />
  </dl>
}

view Readout(title: Str, now: Reading, before: Reading, ...div) {
  <div ...>
    <dt>{title}</dt>
    <dd class="when">{words.day_and_times(now.span)}</dd>
    <dd>
      "Curve at "
      <b>"{words.points(now.level)}"</b>
      ", {words.against_sample(now.level, before.level)}"
    </dd>
    <dd>"Awake " <b>{words.duration(now.body.minutes_awake)}</b> " by the end"</dd>
  </div>
}
