// The controls and figures below the picture.
import ./cast { character }
import ./layout { first_perch, first_pivot, last_perch, last_pivot }
import ./report { ChildReport, Report, Tally }
import ./world { Command }

pub view Tray(report: Report, on.command: Command) {
  <footer class="tray">
    <div class="toddlers" role="group" aria-label="Toddlers">
      for toddler in report.children {
        <TickleButton toddler={toddler} on.tickle={on.command(:tickle(toddler.child))}/>
      }
    </div>
    <div class="controls">
      <Slider
        label="Slide the teacher"
        low={first_perch}
        high={last_perch}
        setting={report.perch}
        on.slide={on.command(:slide_teacher(value))}
      />
      <Slider
        label="Shift the pivot"
        low={first_pivot}
        high={last_pivot}
        setting={report.wishes.pivot}
        on.slide={on.command(:shift_pivot(value))}
      />
      <Slider
        label="Dampen the sand"
        low={0}
        high={100}
        setting={report.wishes.dampness}
        on.slide={on.command(:dampen(value))}
      />
      <Switch
        label="Teacher sits still"
        is_on={report.wishes.sits_still}
        on.flip={on.command(:sit_still(value))}
      />
      <Switch
        label="Wriggly toddlers"
        is_on={report.wishes.is_wriggly}
        on.flip={on.command(:wriggle(value))}
      />
      <div class="buttons">
        // Holding Enter down would otherwise click it again and again.
        <button
          class="small"
          on.click={on.command(:dig(:tallest))}
          on.keydown={if event.key == "Enter" and event.repeat { event.prevent_default() }}
        >
          "Dig"
        </button>
        <button class="small" on.click={on.command(:empty_bucket)}>"Tip the bucket"</button>
        <button class="small" on.click={on.command(:start_again)}>"Start again"</button>
      </div>
      <Sum tally={report.tally}/>
    </div>
  </footer>
}

view TickleButton(toddler: ChildReport, on.tickle) {
  who = character(toddler.child)

  <button class="plain toddler" aria-label="Tickle {who.called}" on.click={on.tickle()}>
    <span
      class="fill"
      style.width="{toddler.percent_full}%"
      style.background-color="rgb({who.sand >> 16} {(who.sand >> 8) & 255} {who.sand & 255})"
    ></span>
    <b>{who.called}</b>
    <span class="weight">"{toddler.kilograms} kg"</span>
  </button>
}

view Slider(label: Str, low: Int, high: Int, setting: Int, on.slide: Int) {
  <label class="slider">
    {label}
    <input type="range" min={low} max={high} value={setting} on.input={on.slide(value)}/>
  </label>
}

view Switch(label: Str, is_on: Bool, on.flip: Bool) {
  <label>
    <input type="checkbox" role="switch" checked={is_on} on.change={on.flip(checked)}/>
    {label}
  </label>
}

view Sum(tally: Tally) {
  <p class="tally">
    <span><b>{tally.pocketed.with_commas()}</b>" in toddlers"</span>
    <span>"+ "<b>{tally.loose.with_commas()}</b>" on the move"</span>
    <span>"+ "<b>{tally.in_bucket.with_commas()}</b>" in the bucket"</span>
    <span>"+ "<b>{tally.in_dunes.with_commas()}</b>" in the dunes"</span>
    <span>"= "<b>{tally.total().with_commas()}</b>" grains"</span>
  </p>
}
