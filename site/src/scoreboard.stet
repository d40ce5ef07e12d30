// The game's figures and the report card, which hang in the sky.
import icons { Icon }
import storage
import ./afternoon { Card }
import ./bests { Bests }
import ./report { Report }

var card: Card? = none
var is_closed = false
var is_new_best = false

// The page remembers the bests too, in case they can't be saved, or what was saved is spoilt.
live saved = storage.slot("bests", Bests(), shows_notice: false, on.outside_change: remember())
var remembered = @saved.value
live best_scores = @remembered.merged(@saved.value)

fn remember() { @remembered = @best_scores }

// Takes the afternoon's card on each frame, and puts it up when it first appears.
pub fn follow(latest: Card?) {
  if latest == @card { return }
  (@card, @is_closed) = (latest, false)
  if latest is some(finished) { record(finished) }
}

// Another tab may have saved a better score, so this adds to what's there.
fn record(finished: Card) {
  @saved.read_again()
  var scores = @best_scores
  @is_new_best = scores.record(finished)
  @remembered = scores
  @saved.change(it => it = it.merged(scores))
}

pub view Scoreboard(report: Report) {
  <div class="scores">
    <dl class="figures">
      <Figure label="In the cup" amount="{report.tea.in_cup} ml"/>
      <Figure label="Drunk" amount="{report.tea.drunk} ml"/>
      <Figure label="Spilt" amount="{report.tea.spilt} ml"/>
      <Figure label="Held level" amount="{report.seconds_level} s"/>
    </dl>
    <dl class="bests">
      <Figure label="Calm best" amount={best_text(@best_scores.calm)}/>
      <Figure label="Wriggly best" amount={best_text(@best_scores.wriggly)}/>
    </dl>
    if @saved.has_failed { <p>"This browser won't save them."</p> }
  </div>

  // A screen reader only announces what comes into a region that was already there. The region
  // also keeps the focus when the card is closed.
  <div class="card-place" role="status" tabindex="-1">
    if @card is some(card) and not @is_closed {
      <ReportCard card={card} is_new_best={@is_new_best} on.close={@is_closed = true}/>
    }
  </div>
}

fn best_text(best: Size?) -> Text { "{best else return "none"}" }

view Figure(label: Str, amount: Str) {
  <div><dt>{label}</dt><dd>{amount}</dd></div>
}

view ReportCard(card: Card, is_new_best: Bool, on.close) {
  <section class="report-card">
    <h2>"Report card"</h2>
    <p class="stars" role="img" aria-label={card.stars().with_noun("star", "stars")}>
      for star in 1..=3 {
        <span class.earned={star <= card.stars()}><Icon name={icons.star}/></span>
      }
    </p>
    <dl>
      <Figure label="Tea drunk" amount="{card.drunk} ml"/>
      <Figure label="Held level" amount="{card.seconds} s"/>
      <Figure label="Score" amount="{card.score()}"/>
    </dl>
    <p class="verdict">
      if is_new_best {
        <strong>
          if card.is_wriggly { "A new wriggly best!" } else { "A new calm best!" }
        </strong>
        " "
      }
      {praise(card.stars())}
    </p>
    <button class="plain" aria-label="Close the report card" on.click={on.close()}>
      <Icon name={icons.x}/>
    </button>
  </section>
}

table praise(stars: Int) -> Str {
  1    => "Next star at 270."
  2    => "Next star at 360."
  else => "Top of the class!"
}
