// Each kind of crab's name, and the card that it opens, which gives that kind's limits.
import widgets/floating
import widgets/tooltips { HoverCard }
import ./life/crab { Species }

// A finger can't point without pressing, so a tap on a name holds its card open.
var tapped: Species? = none

task close_tapped_card {
  run while @tapped is some(species)

  await Window.wait_for_press_outside("#name-{species.name}")
  @tapped = none
}

pub view Name(species: Species) {
  <HoverCard popup_label={species.title} delay={100ms}>
    view label() {
      <button
        id="name-{species.name}"
        class="plain"
        on.click={
          if event.touch {
            @tapped = if @tapped == species { none } else { species }
          }
        }
        on.pointerenter={if not event.touch { @tapped = none }}
      >
        <i class="crab crab-{species.name}"></i>{species.title}
      </button>
    }
    <Needs species={species}/>
  </HoverCard>
  if @tapped == species {
    <floating.Panel id="tapped-card" anchor={:element("#name-{species.name}")}>
      <div role="dialog" aria-label={species.title}><Needs species={species}/></div>
    </floating.Panel>
  }
}

view Needs(species: Species) {
  <p>
    "It needs {species.least_salt} to {species.most_salt}‰ salt, at most {species.most_degrees}°C, "
    "and at least {species.least_oxygen}% oxygen."
  </p>
}
