// Bars of signal for each skill, and the way to practice one on purpose.
import ../rules/coverage { Coverage, max_bars, max_bars_by_hops }
import ../rules/skills { Skill }

pub view CoveragePanel(earned: Coverage, practicing: Skill?, on.choose: Skill) {
  <aside class="panel" aria-labelledby="coverage-title">
    <header>
      <h2 class="eyebrow" id="coverage-title">"Your coverage"</h2>
      <b class="percent">"{100 * earned.total() / (max_bars * Skill.all.size)}%"</b>
    </header>
    for skill in Skill.all {
      bars = earned.bars(skill)
      <button
        class="ghost"
        class.practicing={skill == practicing}
        aria-label="Practice {skill.title}, {bars} of {max_bars} bars"
        on.click={on.choose(skill)}
      >
        {skill.title}
        <span class="bars">
          for bar in 1..=max_bars {
            <span class.lit={bar <= bars} style.height="{20 * bar}%"></span>
          }
        </span>
      </button>
    }
    <small class="muted">
      "Pick one to practice it. Hops can earn {max_bars_by_hops} bars, and the rest are for doing it in your head."
    </small>
  </aside>
}
