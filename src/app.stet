// The state of the interface, and what each command does to it.
import ./clock { Instant }
import ./history { History }
import ./keys { Command }
import ./scene { Scene }
import ./timeline { Timeline }

pub data App { scene: Scene, has_quit: Bool = false }

pub fn App.new(take log: History) -> App { App { scene: Scene(Timeline(log)) } }

pub fn App.timeline(self) -> read Timeline { @scene.timeline.value }
pub fn App.log(self) -> read History { @scene.timeline.log }
pub fn App.cursor(self) -> Instant { @scene.view.cursor }

// `columns` is the width of a lane.
pub fn App.apply(edit self, command: Command, columns: Size) {
  require columns > 0

  view = @scene.view
  column_time = max(view.span() / columns, 1)
  match command {
    :earlier => @scene.look(view.moved_by(-column_time))
    :later => @scene.look(view.moved_by(column_time))
    :pan_earlier => @scene.look(view.panned_by(-view.span().ceil_div(2)))
    :pan_later => @scene.look(view.panned_by(view.span().ceil_div(2)))
    :previous_change => @jump_to_change(@log().step_at(view.cursor - 1) - 1)
    :next_change => @jump_to_change(@log().step_at(view.cursor))
    :start => @jump(view.first)
    :end => @jump(view.last)
    :worst => @jump(@timeline().waiting_count.peak(view.from, view.to + 1).at)
    :zoom_in => @scene.look(view.zoomed_in())
    :zoom_out => @scene.look(view.zoomed_out())
    :zoom_whole => @scene.look(view.whole())
    :quit => @has_quit = true
  }
}

fn App.jump(edit self, at: Int) { @scene.look(@scene.view.jumped_to(at)) }

fn App.jump_to_change(edit self, position: Int) {
  if @log().changes.get(position) is some(change) { @jump(change.at) }
}
