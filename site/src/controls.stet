// The tools, the dyes, and the buttons for time and weather.
import icons { Icon }
import widgets/shortcuts { Command }
import ./draw/tint { Lens }
import ./life/hand { Tool }
import ./play
import ./questions

table tool_label(tool: Tool) -> Str {
  :chisel   => "Chip"
  :mortar   => "Fill"
  :boulders => "Rocks"
  :weed     => "Weed"
  :bucket   => "Crabs"
}

table tool_hint(tool: Tool) -> Str {
  :chisel   => "Press into the rock to chip a hollow. Deep pools stay cool."
  :mortar   => "Hold over a hollow to fill it in, or to wall a pool in two."
  :boulders => "Drag a boulder over a pool to shade it."
  :weed     => "Press to plant weed or pull it up. It makes oxygen by day, and uses it at night."
  :bucket   => "Press to let a crab out of the bucket, or on a crab to scoop it up."
}

table tool_icon(tool: Tool) -> icons.Drawing {
  :chisel   => icons.pickaxe
  :mortar   => icons.shovel
  :boulders => icons.hand
  :weed     => icons.sprout
  :bucket   => icons.paint_bucket
}

fn tool_key(tool: Tool) -> Text { "{Int(tool) + 1}" }

pub const commands: List<Command<Tool>> =
  Tool.all.map(tool => Command { id: tool, label: tool_label(tool), keys: tool_key(tool) })

pub view Tools() {
  live in_bucket = hand.crabs_in_bucket(play.visit.seashore)

  <section class="tools" aria-label="Tools">
    <p class="hint"><span>{tool_hint(play.tool)}</span></p>
    <div class="tray">
      for tool in Tool.all {
        <button
          aria-label={tool_label(tool)}
          aria-pressed={play.tool == tool}
          data-tip={tool_label(tool)}
          data-tip-keys={tool_key(tool)}
          on.click={play.choose_tool(tool)}
        >
          <Icon name={tool_icon(tool)}/>
          {tool_label(tool)}
          if tool == :bucket { <span class="count">"{@in_bucket}"</span> }
        </button>
      }
    </div>
  </section>
}

pub view Dyes() {
  <section class="dyes" aria-label="What the tint shows">
    if play.lens == :refuges {
      <p class="legend">
        <span class="livable">"Refuge"</span>
        <span class="hot">"Hot"</span>
        <span class="briny">"Briny"</span>
        <span class="fresh">"Fresh"</span>
        <span class="stale">"Stale"</span>
      </p>
    } else {
      <p class="legend">
        {play.lens.low}<i class="ramp ramp-{play.lens.name}"></i>{play.lens.high}
      </p>
    }
    <div class="tray">
      for lens in Lens.all {
        <button aria-pressed={play.lens == lens} on.click={play.choose_lens(lens)}>
          {lens.title}
        </button>
      }
    </div>
  </section>
}

pub view Time() {
  <section class="time tray" aria-label="Time and weather">
    <IconButton
      label="Call a shower"
      icon={icons.cloud_rain}
      disabled={not play.visit.can_call_shower()}
      on.click={play.call_shower()}
    />
    <IconButton
      label="Pause"
      icon={icons.pause}
      aria-pressed={play.pace == :paused}
      on.click={play.toggle_pace(:paused)}
    />
    <IconButton
      label="Hurry"
      icon={icons.fast_forward}
      aria-pressed={play.pace == :hurried}
      on.click={play.toggle_pace(:hurried)}
    />
    <IconButton
      label="Start over"
      icon={icons.rotate_ccw}
      on.click={questions.ask_to_start_over()}
    />
  </section>
}

// The turn of the tide. The button that comes and goes is last, so that no other slides under a
// double click.
pub view Turn() {
  <section class="turn" aria-label="The tide">
    <div class="tray">
      <button
        disabled={not play.visit.can_try_again() and not play.visit.can_undo_changes()}
        on.click={
          if play.visit.is_rewound {
            questions.ask_to_undo_changes()
          } else {
            questions.ask_to_try_again()
          }
        }
      >
        if play.visit.is_rewound { "Undo my changes" } else { "Try that tide again" }
      </button>
      <label>
        <input
          type="checkbox"
          role="switch"
          checked={play.keeps_going}
          on.change={play.keep_going(checked)}
        />
        "Keep going"
      </label>
    </div>
    if play.visit.is_waiting {
      <div class="tray">
        <button class="go" on.click={play.let_tide_go()}>"Let the tide go"</button>
        <p class="forecast">{play.visit.seashore.sky.forecast()}</p>
      </div>
    }
  </section>
}

view IconButton(label: Str, icon: icons.Drawing, ...button) {
  <button aria-label={label} data-tip={label} ...><Icon name={icon}/></button>
}

// A narrow window shows only part of the slab.
pub view Pan() {
  if play.is_cropped {
    <input
      class="pan"
      type="range"
      aria-label="Look along the shore"
      min="0"
      max="100"
      value={play.pan_percent}
      on.input={play.pan_to(value)}
    />
  }
}
