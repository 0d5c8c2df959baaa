// The page's state: the visit, its signs, and what the children have chosen.
import shading { Vec2 }
import ./draw/framing
import ./draw/tint { Lens }
import ./life/hand { Grip, Tool }
import ./life/session { Session }
import ./life/slab
import ./life/survey { Sign }

pub table Pace | steps: Int {
  paused       | 0
  steady       | 1
  hurried      | 4
}

pub var visit = Session()
pub var signs: List<Sign> = []
pub var tool = Tool.chisel
pub var lens = Lens.refuges
pub var pace = Pace.steady
pub var keeps_going = false
pub var pan_percent = 30
var aspect: F32 = 1.6

pub live camera = framing.camera(@aspect, F32(@pan_percent) / 100)
pub live is_cropped = @camera.size.x < F32(slab.width) - 1

// ## Choices

pub fn choose_tool(chosen: Tool) { @tool = chosen }
pub fn choose_lens(chosen: Lens) { @lens = chosen }
pub fn keep_going(is_on: Bool) { @keeps_going = is_on }
pub fn pan_to(percent: Int) { @pan_percent = percent }
pub fn fit_to(window_aspect: F32) { @aspect = window_aspect }

pub fn toggle_pace(chosen: Pace) {
  @pace = if @pace == chosen { :steady } else { chosen }
}

// ## The visit

pub fn step() { @visit.step(@keeps_going) }
pub fn press(at: Vec2) -> Grip { @visit.press(@tool, at) }
pub fn work(edit grip: Grip, at: Vec2) { @visit.work(edit grip, at) }
pub fn call_shower() { @visit.call_shower() }
pub fn try_again(may_undo: Bool = false) { @visit.try_again(may_undo: may_undo) }
pub fn undo_changes() { @visit.undo_changes() }
pub fn renew_signs() { @signs = survey.signs(@visit.seashore) }

pub fn let_tide_go() {
  @visit.let_tide_go()
  if @pace == :paused { @pace = :steady }
}

pub fn start_over() {
  @visit = Session()
  renew_signs()
}
