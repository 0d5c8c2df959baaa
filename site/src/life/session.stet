// A visit to the shore: the world, and its waits at high water.
import shading { Vec2 }
import ./hand { Grip, Tool }
import ./world { World }

pub type Session { pub readonly seashore: World, pub readonly is_waiting: Bool = true }

pub fn Session.new() -> Session { Session { seashore: World() } }

// Moves on by a sixtieth of a second. At high water it begins to wait, unless it `keeps_going`.
pub fn Session.step(edit self, keeps_going: Bool) {
  claim World.step.calls.size == (if old @is_waiting { 0 } else { 1 })
  claim World.settle.calls.size == (if old @is_waiting { 1 } else { 0 })
  claim @is_waiting == (old @is_waiting or (@seashore.sky.is_high_water() and not keeps_going))

  if @is_waiting {
    @seashore.settle()
    return
  }

  @seashore.step()
  if @seashore.sky.is_high_water() and not keeps_going { @is_waiting = true }
}

pub fn Session.let_tide_go(edit self) { @is_waiting = false }

pub fn Session.can_call_shower(self) -> Bool { not @is_waiting and not @seashore.sky.is_showery() }

pub fn Session.call_shower(edit self) {
  claim if old @is_waiting { identical(self, old self) }

  if @can_call_shower() { @seashore.sky.call_shower() }
}

pub fn Session.press(edit self, tool: Tool, at: Vec2) -> Grip {
  hand.press(edit @seashore, tool, at)
}

pub fn Session.work(edit self, grip: Grip, at: Vec2) { grip.work(edit @seashore, at) }
