// The commands, and their keys.
import extra/tui

pub table Command   | keys: Str   | help: Str {
  earlier           | "← h"       | "move the cursor back a column"
  later             | "→ l"       | "move the cursor forward a column"
  pan_earlier       | "Shift-← H" | "scroll back half a screen"
  pan_later         | "Shift-→ L" | "scroll forward half a screen"
  previous_change   | ","         | "go to the previous change to a lock"
  next_change       | "."         | "go to the next change to a lock"
  go_to             | "g"         | "go to a time that you type"
  start             | "Home"      | "go to the start of the log"
  end               | "End"       | "go to the end of the log"
  next_deadlock     | "d"         | "go to the next deadlock"
  previous_deadlock | "D"         | "go to the previous deadlock"
  worst             | "w"         | "go to the worst pileup in view"
  zoom_in           | "+"         | "zoom in"
  zoom_out          | "-"         | "zoom out"
  zoom_whole        | "0"         | "show the whole log"
  fold              | "f"         | "fold or unfold the chain's rows that say the same thing"
  next_pane         | "Tab"       | "focus the next pane"
  previous_pane     | "Shift-Tab" | "focus the previous pane"
  up                | "↑ k"       | "select the row above"
  down              | "↓ j"       | "select the row below"
  page_up           | "PgUp"      | "go up ten rows"
  page_down         | "PgDn"      | "go down ten rows"
  open              | "Enter"     | "show a session's locks, or go to a ranked pileup"
  warnings          | "!"         | "list the warnings about the input"
  show_help         | "?"         | "list the keys"
  quit              | "q"         | "quit"
}

pub table command_for(key: tui.Key, mods: tui.Mods) -> Command? {
  :left or :char('h')      | :plain => :earlier
  :right or :char('l')     | :plain => :later
  :left                    | :shift => :pan_earlier
  :right                   | :shift => :pan_later
  :char('H')               | :plain => :pan_earlier
  :char('L')               | :plain => :pan_later
  :char(',')               | :plain => :previous_change
  :char('.')               | :plain => :next_change
  :char('g')               | :plain => :go_to
  :home                    | :plain => :start
  :end                     | :plain => :end
  :char('d')               | :plain => :next_deadlock
  :char('D')               | :plain => :previous_deadlock
  :char('w')               | :plain => :worst
  :char('+') or :char('=') | :plain => :zoom_in
  :char('-')               | :plain => :zoom_out
  :char('0')               | :plain => :zoom_whole
  :char('f')               | :plain => :fold
  :tab                     | :plain => :next_pane
  :tab                     | :shift => :previous_pane
  :up or :char('k')        | :plain => :up
  :down or :char('j')      | :plain => :down
  :page_up                 | :plain => :page_up
  :page_down               | :plain => :page_down
  :enter                   | :plain => :open
  :char('!')               | :plain => :warnings
  :char('?')               | :plain => :show_help
  :char('q')               | :plain => :quit
  _                        | _      => none
}
