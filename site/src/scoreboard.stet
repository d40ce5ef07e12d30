// The game's figures, which hang in the sky.
import ./report { Report }

pub view Scoreboard(report: Report) {
  <dl class="figures">
    <Figure label="In the cup" amount="{report.tea.in_cup} ml"/>
    <Figure label="Drunk" amount="{report.tea.drunk} ml"/>
    <Figure label="Spilt" amount="{report.tea.spilt} ml"/>
    <Figure label="Held level" amount="{report.seconds_level} s"/>
  </dl>
}

view Figure(label: Str, amount: Str) {
  <div><dt>{label}</dt><dd>{amount}</dd></div>
}
