import ./closing_section { ClosingSection }
import ./guess_section { GuessSection }
import ./hero { Hero }
import ./nights_section { NightsSection }
import ./planner_section { PlannerSection }
import ./pressure_section { PressureSection }
import ./rhythm_section { RhythmSection }
import ./roster_keys

view Page() {
  <div on.keydown={if guess_section.is_revealed { roster_keys.press(event) }}>
    <Hero/>
    <main class="essay">
      <Opening/>
      <PressureSection/>
      <RhythmSection/>
      <GuessSection/>
      // The roster would give the answer away, so it waits for the guess.
      if guess_section.is_revealed {
        <PlannerSection/>
        <NightsSection/>
      } else {
        <p class="prose muted">
          "Combine the curves, and the whole roster opens here for you to rearrange."
        </p>
      }
      <ClosingSection/>
    </main>
  </div>
}

view Opening() {
  <div class="prose">
    <p>
      "Say you drive a haul truck, two hours’ flight north of Perth. On Monday and Tuesday you work "
      "days, six to six. Then comes the changeover: 24\u{a0}hours off, and back in the cab on "
      "Wednesday evening for the first of three nights."
    </p>
    <p>
      "A whole day off sounds generous. Yet fly-in crews often find that first night the hardest "
      "part of the swing. Two curves go a long way toward explaining why."
    </p>
  </div>
}
