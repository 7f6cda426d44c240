// What's written over the scene: the street's name, advice, help, and the news that it's clear.
import icons { Icon }
import widgets/dialog
import widgets/shortcuts
import ./advice { advice, clock, forecast_text, summary }
import ./controls
import ./game { Report }
import ./goal { Outcome, clear_percent }
import ./sewer/layout { manhole_width }
import ./sewer/street { Street }
import ./sewer/winch { most_cells, winding_seconds }

pub view Notices(report: Report) {
  var is_helping = false

  fn show_help(is_open: Bool) {
    @is_helping = is_open
    controls.send(if is_open { :pause } else { :resume })
  }

  <div class="overhead">
    <header class="street-sign">
      <select aria-label="Street" value={report.street} on.change={controls.send(:begin(value))}>
        for street in Street.all { <option value={street.name}>{street.title}</option> }
      </select>
      <span class="clock">{clock(report.day)}</span>
      <button
        class="icon ghost"
        aria-label="Start again"
        data-tip="Start again"
        on.click={controls.send(:begin(report.street))}
      >
        <Icon name={icons.rotate_ccw}/>
      </button>
      <button
        class="icon ghost"
        aria-label="How to play"
        data-tip="How to play"
        on.click={show_help(true)}
      >
        <Icon name={icons.info}/>
      </button>
    </header>
    // While the pick works, the forecast changes too often to be read aloud.
    <div class="plan" aria-live={if report.is_planning { "polite" } else { "off" }}>
      if report.is_planning { <p class="waiting">"Planning. The sewer is waiting."</p> }
      if report.outlook is some(outlook) { <p class="forecast">{forecast_text(outlook)}</p> }
    </div>
  </div>
  <div class="underfoot">
    if advice(report) is some(news) {
      <p class="advice" class.urgent={news.is_urgent} role="status">{news.text}</p>
    }
    if report.outcome is some(outcome) { <Cleared street={report.street} outcome={outcome}/> }
  </div>
  if @is_helping { <Help on.close={show_help(false)}/> }
}

// The sewer goes on running behind this, for anyone who'd like to stay and watch.
view Cleared(street: Street, outcome: Outcome) {
  <section class="cleared" role="status">
    <div>
      <h2>"{street.title} is clear!"</h2>
      <p>{summary(outcome)}</p>
    </div>
    <button class="primary" on.click={controls.send(:begin(street.next()))}>
      "On to {street.next().title}"
    </button>
  </section>
}

view Help(on.close) {
  <dialog.Dialog aria-label="How to play" on.close={on.close()}>
    <div class="stack help">
      // With the focus here, and not on the button at its foot, a short window shows its top.
      <h1 tabindex="-1" autofocus>"Clearing the Fatberg"</h1>
      <p>
        "Warm grease from the shops cools onto snagged rags, and the water backs up toward the street. "
        "Get the fatberg down to {clear_percent}% of its size."
      </p>
      <ul>
        <li>
          <b>"The pick"</b>
          " follows the line that you drag. A chunk comes free when its last link to the wall is cut, and floating it out is far quicker than chipping it all."
        </li>
        <li>
          <b>"Undo"</b>
          " rubs out your last stroke. Choosing a tool, even the one in hand, rubs out the chalk."
        </li>
        <li><b>"Plan"</b>" stops the game while you chalk. Press it again to start work."</li>
        <li>
          <b>"The forecast"</b>
          " puts a dashed edge round each chunk that your chalk would free. A tick means that it can get away, a bar that stuck fat would block it, and a cross that it's too big. While you plan, an outline shows where it would jam."
          " It ignores the water and the other chunks, so chunks that are freed together may crowd the bend and set."
        </li>
        <li>
          <b>"A loose chunk"</b>
          " keeps its chalk. It's violet with bars if it's blocked, and red with crosses if it's too big. Clear its way or cut it up, or it will set again."
        </li>
        <li>
          <b>"The jet"</b>
          " makes short work of soft yellow fat, and shoves chunks along. It can't cut rag, and what it washes off may settle again."
        </li>
        <li>
          <b>"The gate"</b>
          " saves up water for a flush, which lifts stranded chunks and scours soft fat."
        </li>
        <li>
          <b>"The winch"</b>
          " lifts the loose chunk with the most fat into the skip, and then takes {winding_seconds} seconds to wind back. It only takes one of up to {most_cells} cells, with room to get to the manhole and up it. The shaft is {manhole_width} cells wide."
        </li>
      </ul>
      <p>"Scroll or pinch to zoom. Drag with two fingers, or the right button, to look around."</p>
      <p>
        "With a keyboard, Tab to the sewer. The arrows move the tool, holding Space uses it, and + and − zoom."
      </p>
      <shortcuts.Sheet commands={controls.commands}/>
      <button class="primary" on.click={on.close()}>"Back to work"</button>
    </div>
  </dialog.Dialog>
}
