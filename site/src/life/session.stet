// A visit to the shore: the world, its waits at high water, and the tries at each tide.
import shading { Vec2 }
import ./hand { Grip, Tool }
import ./tide_report { TideReport }
import ./world { World }

const listed_tries = 5

pub data Try { crab_count: Int, is_helped: Bool }

// `start` is the world as it was when a tide was last let go, and `tries` are the finished ones at
// that tide. While it `is_rewound`, it's that same tide that the world waits for.
// `has_used_bucket` and `has_called_shower` tell of the time since the tide was let go.
pub type Session {
  pub readonly seashore: World,
  pub readonly is_waiting: Bool = true,
  pub readonly report: TideReport? = none,
  pub readonly tries: List<Try> = [],
  pub readonly is_rewound: Bool = false,
  pub readonly has_used_bucket: Bool = false,
  start: World? = none,
  has_called_shower: Bool = false,
}
  claim @tries.size <= 5
  claim @is_waiting or (@report is none and @start is not none and not @is_rewound)
  // Nothing gets built without a touch, so going back to an untouched start loses nothing.
  claim if @start is some(first) {
    first.touches <= @seashore.touches
      and first.coast.columns.size == @seashore.coast.columns.size
      and (first.touches < @seashore.touches or world.keeps_building(first, @seashore))
  }

pub fn Session.new() -> Session { Session { seashore: World() } }

// Moves on by a sixtieth of a second. At high water it begins to wait, unless it `keeps_going`.
pub fn Session.step(edit self, keeps_going: Bool) {
  claim World.step.calls.size == (if old @is_waiting { 0 } else { 1 })
  claim World.wait.calls.size == (if old @is_waiting { 1 } else { 0 })
  claim @is_waiting == (old @is_waiting or (@seashore.sky.is_high_water() and not keeps_going))
  claim world.keeps_building(old @seashore, @seashore)

  // However long a wait or a tide goes on, it leaves the tide's start, the report and the tries.
  claim if old @is_waiting or not @seashore.sky.is_high_water() {
    identical(self, Session { ..old self, seashore: @seashore })
  }

  // A tide that's kept going starts afresh, as one that's let go does.
  claim if not old @is_waiting and @seashore.sky.is_high_water() and keeps_going {
    identical(@start, some(@seashore))
      and @tries.is_empty()
      and not @has_called_shower
      and not @has_used_bucket
  }

  // A tide's report counts what the tide did.
  claim if @is_waiting and not old @is_waiting {
    identical(@start, old @start)
      and @has_used_bucket == old @has_used_bucket
      and @report is some(shown)
      and shown.crab_count == old @seashore.driven_out.size
      and @tries.last() is some(latest)
      and latest.crab_count == shown.crab_count
      and latest.is_helped == ((old self).is_touched() or old @has_called_shower)
  }

  if @is_waiting {
    @seashore.wait()
    return
  }

  @seashore.step()
  if not @seashore.sky.is_high_water() { return }
  if keeps_going { @begin_tide() } else { @end_tide() }
}

fn Session.begin_tide(edit self) {
  if not @is_rewound { @tries = [] }
  @start = @seashore
  @report = none
  (@is_waiting, @is_rewound, @has_used_bucket, @has_called_shower) = (false, false, false, false)
}

fn Session.end_tide(edit self) {
  losses = @seashore.last_driven_out else panic("a tide has just ended")
  is_helped = @is_touched() or @has_called_shower
  if @tries.size == listed_tries { _ = @tries.remove(0) }
  @tries.push(Try { crab_count: losses.size, is_helped })
  @report = TideReport(losses.values())
  @is_waiting = true
}

pub fn Session.let_tide_go(edit self) {
  claim not @is_waiting and (if old @is_waiting { not @has_called_shower and not @has_used_bucket })
  claim world.keeps_building(old @seashore, @seashore)
  claim if old @is_waiting { identical(@start, some(@seashore)) } else { identical(self, old self) }

  // It's a fair test: with nothing touched, a try starts from exactly where the last one did.
  claim if old @is_rewound and old @start is some(first) and not (old self).is_touched() {
    identical(@seashore, first)
  } else {
    identical(@seashore, old @seashore)
  }

  if not @is_waiting { return }

  // Unless it has been touched, this takes back what has settled since the last try's start.
  if @is_rewound and not @is_touched() { @seashore = @start else panic("a tide was let go") }
  @begin_tide()
}

// Whether a tool has done anything since a tide was last let go.
pub fn Session.is_touched(self) -> Bool {
  @start is some(first) and first.touches != @seashore.touches
}

pub fn Session.can_try_again(self) -> Bool { @start is not none and not @is_rewound }

// Goes back to when the tide was let go, but keeps what has been built. The crabs go back too, so
// it does nothing if the bucket has been used since, unless it `may_undo` that.
pub fn Session.try_again(edit self, may_undo: Bool = false) {
  claim identical(@start, old @start) and identical(@report, old @report) and @tries == old @tries

  // Nothing that was chipped, filled, dragged, planted or pulled is lost, and it can still be
  // undone.
  claim world.keeps_building(old @seashore, @seashore)
  claim @is_touched() == (old self).is_touched()
  claim if @is_touched() { identical(@seashore.boulders, old @seashore.boulders) }

  claim if @start is some(first)
      and not old @is_rewound
      and (may_undo or not old @has_used_bucket) {
    @is_waiting
      and @is_rewound
      and hand.keeps_all_but_building(first, @seashore)
      and (if not (old self).is_touched() { identical(@seashore, first) })
  } else {
    identical(self, old self)
  }

  if not @can_try_again() or (@has_used_bucket and not may_undo) { return }
  var earlier = @start else return
  if @is_touched() { hand.rebuild(edit earlier, @seashore) }
  @seashore = earlier
  (@is_waiting, @is_rewound) = (true, true)
}

pub fn Session.can_undo_changes(self) -> Bool { @is_rewound and @is_touched() }

// In the wait after going back, puts the whole world as it was when the tide was last let go.
pub fn Session.undo_changes(edit self) {
  claim identical(self, Session { ..old self, seashore: @seashore })
  claim if @is_rewound and (old self).is_touched() {
    identical(some(@seashore), @start)
  } else {
    identical(@seashore, old @seashore)
  }

  if @can_undo_changes() { @seashore = @start else panic("a tide was let go") }
}

pub fn Session.can_call_shower(self) -> Bool { not @is_waiting and not @seashore.sky.is_showery() }

pub fn Session.call_shower(edit self) {
  claim identical(@start, old @start) and @has_used_bucket == old @has_used_bucket
  claim identical(self, old self) or (@has_called_shower and not old @is_waiting)

  if not @can_call_shower() { return }
  @seashore.sky.call_shower()
  @has_called_shower = true
}

pub fn Session.press(edit self, tool: Tool, at: Vec2) -> Grip {
  claim identical(self, Session {
    ..old self,
    seashore: @seashore,
    has_used_bucket: @has_used_bucket,
  })

  claim hand.counts_touch(old @seashore, @seashore)
  claim @has_used_bucket
    == (old @has_used_bucket or not identical(@seashore.crabs, old @seashore.crabs))

  crab_count = copy @seashore.crabs.size
  grip = hand.press(edit @seashore, tool, at)
  if @seashore.crabs.size != crab_count { @has_used_bucket = true }
  grip
}

pub fn Session.work(edit self, edit grip: Grip, at: Vec2) {
  claim identical(self, Session { ..old self, seashore: @seashore })
  claim hand.counts_touch(old @seashore, @seashore)

  grip.work(edit @seashore, at)
}

pub fn Session.list_of_tries(self) -> Text {
  counts = @tries.map(one => "{one.crab_count}{if one.is_helped { " (helped)" } else { "" }}")
  "Tries: {counts.join(", ")}"
}
