import ./shown
import ./words

pub view ClosingSection() {
  <section id="limits" class="prose">
    <h2>"What two curves can’t tell you"</h2>
    <p>"This is a sketch of an idea, and in several ways it’s kinder than a real swing."</p>
    <ul>
      <li>
        <strong>"Drawn sleep is perfect sleep."</strong>
        " Here you drop off at once, at any hour. In a donga at noon, real sleep is often short and broken."
      </li>
      <li>
        <strong>"Waking takes time."</strong>
        " The curve leaves out the grogginess after a nap, and the debt that piles up over weeks."
      </li>
      <li>
        <strong>"Real clocks follow light."</strong>
        " This one just follows sleep. Sunrise on the bus can hold a real one back, and some barely shift at all."
      </li>
      <li>
        <strong>"It isn’t you."</strong>
        " It knows nothing of heat, workload, caffeine, alcohol, medicines, age or sleep disorders."
      </li>
    </ul>
    <aside>
      "Nothing on this page can tell you whether to work or drive. If you feel drowsy, believe that "
      "over any curve: stop, tell someone, and follow your site’s fatigue procedure."
    </aside>
    <Method/>
  </section>
}

view Method() {
  <details>
    <summary>"How the curves are worked out"</summary>
    <p>
      "The idea is Alexander Borbély’s two-process model of sleep. "
      "The {words.period(shown.roster)} is followed a minute at a time, and each minute is "
      "exactly one of sleep, work, travel or free time. Travel counts as awake, so there’s no "
      "dozing on the plane."
    </p>
    <p>
      "Pressure rises toward 100 with a time constant of 18.2\u{a0}hours, and falls toward 0 "
      "with one of 4.2\u{a0}hours. The rhythm is a smooth daily wave whose low starts at 04:00. "
      "Sleeping late pulls it later and sleeping early pulls it earlier, by at most eight minutes "
      "for each hour asleep."
    </p>
    <p>
      "The combined curve is ¾ × (100 − pressure) + ¼ × rhythm. Those weights and the clock’s pace "
      "were chosen for this illustration, and weren’t measured on anyone. The lowest waking hour is "
      "the unbroken 60\u{a0}minutes awake over which that curve has its lowest average."
    </p>
  </details>
}
