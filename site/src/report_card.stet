// The report on the last tide, and its pins on the shore.
import browser
import shading { vec2 }
import ./draw/framing
import ./draw/pins { Pin }
import ./life/tide_report
import ./play

fn count_in_words(crab_count: Int) -> Text {
  if crab_count == 0 { return "No crab was driven out" }
  "{crab_count.with_noun("crab", "crabs")} driven out"
}

// The browser isn't allowed to scroll it for a finger, since that would lock the others out.
fn follow_finger(event: PointerEvent) {
  if event.touch { document.query_selector(".report")?.scroll_by(0, -event.dy) }
}

pub view Card() {
  report = play.visit.report else return

  <details class="report" aria-label="Report" open on.pointermove={follow_finger(event)}>
    <summary>{count_in_words(report.crab_count)}</summary>
    <ol>
      for index, line in report.lines key index { <li>{line.words()}</li> }
    </ol>
    <p class="tries">{play.visit.list_of_tries()}</p>
  </details>
}

pub view Pins() {
  report = play.visit.report else return

  <div class="pins">
    for index, pin in pins.stand(report.pins, play.visit.seashore.coast) key index {
      <Marker pin={pin} letter={tide_report.letter(index)}/>
    }
  </div>
}

view Marker(pin: Pin, letter: Str) {
  head = framing.to_window(play.camera, pin.head)
  foot = framing.to_window(play.camera, vec2(pin.head.x, pin.floor))

  <p
    class="pin"
    role="img"
    aria-label="Pin {letter}"
    style.left="{F64(head.x) * 100.0}%"
    style.top="{F64(head.y) * 100.0}%"
    style.height="{F64(foot.y - head.y) * 100.0}%"
  >
    <b>{letter}</b>
  </p>
}
