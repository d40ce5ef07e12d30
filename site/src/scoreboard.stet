// The game's figures and the report card, which hang in the sky.
import icons { Icon }
import ./afternoon { Card }
import ./report { Report }

var card: Card? = none
var is_closed = false

// Takes the afternoon's card on each frame, and puts it up when it first appears.
pub fn follow(latest: Card?) {
  if latest == @card { return }
  (@card, @is_closed) = (latest, false)
}

pub view Scoreboard(report: Report) {
  <dl class="figures">
    <Figure label="In the cup" amount="{report.tea.in_cup} ml"/>
    <Figure label="Drunk" amount="{report.tea.drunk} ml"/>
    <Figure label="Spilt" amount="{report.tea.spilt} ml"/>
    <Figure label="Held level" amount="{report.seconds_level} s"/>
  </dl>

  // A screen reader only announces what comes into a region that was already there. The region
  // also keeps the focus when the card is closed.
  <div class="card-place" role="status" tabindex="-1">
    if @card is some(card) and not @is_closed {
      <ReportCard card={card} on.close={@is_closed = true}/>
    }
  </div>
}

view Figure(label: Str, amount: Str) {
  <div><dt>{label}</dt><dd>{amount}</dd></div>
}

view ReportCard(card: Card, on.close) {
  <section class="report-card">
    <h2>"Report card"</h2>
    <p class="stars" role="img" aria-label={card.stars().with_noun("star", "stars")}>
      for star in 1..=3 {
        <span class.earned={star <= card.stars()}><Icon name={icons.star}/></span>
      }
    </p>
    <dl>
      <Figure label="Tea drunk" amount="{card.drunk} ml"/>
      <Figure label="Held level" amount="{card.seconds} s"/>
      <Figure label="Score" amount="{card.score()}"/>
    </dl>
    <p class="verdict">{praise(card.stars())}</p>
    <button class="plain" aria-label="Close the report card" on.click={on.close()}>
      <Icon name={icons.x}/>
    </button>
  </section>
}

table praise(stars: Int) -> Str {
  1    => "Could be steadier. Two stars from 270."
  2    => "Good work! Three stars from 360."
  else => "Top of the class!"
}
