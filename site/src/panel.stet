// The tools and the gauges along the bottom of the window.
import icons { Icon }
import ./controls
import ./game { Report, Tool }
import ./goal { clear_percent }
import ./rules/muck { Tally }
import ./sewer/winch { winding_seconds }

// A button that can't be used is only `aria-disabled`, so that it doesn't lose the keyboard's
// focus.
pub view Panel(report: Report) {
  <footer class="panel">
    <div class="tools">
      <div class="segmented" role="group" aria-label="Tool">
        for tool in Tool.all {
          <button
            aria-pressed={report.tool == tool}
            aria-disabled={report.is_planning and tool != :pick}
            data-tip={tool.hint}
            data-tip-keys="{Int(tool) + 1}"
            on.click={controls.send(:choose(tool))}
          >
            <Icon name={if tool == :pick { icons.pickaxe } else { icons.shower_head }}/>
            {tool.label}
          </button>
        }
      </div>
      <GateButton report={report}/>
      <WinchButton report={report}/>
      <button
        aria-pressed={report.has_crew}
        aria-disabled={report.is_planning}
        data-tip="Have the crew take over, and watch how it's done."
        data-tip-keys="C"
        on.click={controls.send(:call_crew)}
      >
        <Icon name={icons.hard_hat}/>
        "Crew"
      </button>
      <button
        aria-pressed={report.is_planning}
        data-tip="Stop the game while you chalk. Press it again to start work."
        data-tip-keys="P"
        on.click={controls.send(:plan)}
      >
        <Icon name={if report.is_planning { icons.play } else { icons.pause }}/>
        "Plan"
      </button>
      <button
        aria-disabled={not report.can_undo}
        data-tip="Rub out what's left of your last stroke of chalk."
        data-tip-keys="Z"
        on.click={controls.send(:undo)}
      >
        <Icon name={icons.undo_2}/>
        "Undo"
      </button>
    </div>
    <Gauges report={report}/>
    <Ledger tally={report.tally}/>
  </footer>
}

// The button fills up as the cistern does.
view GateButton(report: Report) {
  saved = if report.is_gate_shut { (report.flush_saved * 100).to_int_clamped(0, 100) } else { 0 }

  <button
    class="gate"
    aria-disabled={report.is_planning}
    style.background-size="{saved}% 100%"
    data-tip="Shut the gate to save up water, and open it to flush chunks along."
    data-tip-keys="G"
    on.click={controls.send(:swing_gate)}
  >
    <Icon name={icons.waves}/>
    if report.is_gate_shut { "Flush!" } else { "Shut the gate" }
  </button>
}

// While the winch winds back, the button fills up and counts down the seconds.
view WinchButton(report: Report) {
  is_winding = report.winch_seconds > 0
  wound = if is_winding {
    (100 - report.winch_seconds * 100 / winding_seconds).to_int_clamped()
  } else {
    0
  }

  <button
    class="winch"
    aria-disabled={is_winding or report.is_planning}
    style.background-size="{wound}% 100%"
    data-tip="Lift a loose chunk up the manhole. The winch then takes {winding_seconds} seconds to wind back."
    data-tip-keys="W"
    on.click={controls.send(:winch)}
  >
    <span class="dial" aria-hidden="true">
      if is_winding {
        "{report.winch_seconds.ceil().to_int_clamped()}"
      } else {
        <Icon name={icons.arrow_up_from_line}/>
      }
    </span>
    "Winch"
  </button>
}

view Gauges(report: Report) {
  <dl class="gauges">
    <div>
      <dt>"Fatberg left"</dt>
      <dd class="fat-left">"{report.fat_left}%" <small>" goal {clear_percent}%"</small></dd>
    </div>
    <div>
      <dt>"Water"</dt>
      <dd class="headroom" class.warning={report.headroom < 1.2} class.danger={report.is_flooding}>
        if report.is_flooding { "In the street!" } else { "{report.headroom.to_fixed(1)} m down" }
      </dd>
    </div>
  </dl>
}

// Where every unit of fat is.
view Ledger(tally: Tally) {
  <div class="ledger">
    <div class="shares" aria-hidden="true">
      <span class="floating" style.flex-grow={tally.floating}></span>
      <span class="stuck" style.flex-grow={tally.stuck}></span>
      <span class="hauled" style.flex-grow={tally.hauled}></span>
      <span class="gone" style.flex-grow={tally.past_outlet}></span>
    </div>
    <dl aria-label="Units of fat">
      <div class="floating"><dt>"Floating"</dt><dd>{tally.floating.with_commas()}</dd></div>
      <div class="stuck"><dt>"Stuck"</dt><dd>{tally.stuck.with_commas()}</dd></div>
      <div class="hauled"><dt>"Hauled out"</dt><dd>{tally.hauled.with_commas()}</dd></div>
      <div class="gone"><dt>"Past the outlet"</dt><dd>{tally.past_outlet.with_commas()}</dd></div>
    </dl>
  </div>
}
