// What each key does.
import extra/tui { Key }
import ./app { App }
import ./picture { Zoom }

pub table Command   | key: Char | help: Str {
  add_panel         | 'p'       | "add a panel"
  add_face          | 'f'       | "add a face"
  add_balloon       | 'b'       | "add a balloon"
  add_page          | 'P'       | "add a page"
  remove            | 'x'       | "remove the selection"
  move              | 'm'       | "arrows move"
  size              | 's'       | "arrows resize"
  tail              | 't'       | "arrows aim the tail"
  aim               | 'a'       | "aim at the next face"
  earlier           | '<'       | "earlier in the script"
  later             | '>'       | "later in the script"
  previous_page     | '['       | "previous page"
  next_page         | ']'       | "next page"
  next_language     | 'l'       | "next language"
  previous_language | 'L'       | "previous language"
  add_language      | 'A'       | "add a language"
  remove_language   | 'X'       | "remove this language"
  larger_type       | '+'       | "larger type"
  smaller_type      | '-'       | "smaller type"
  choose_font       | 'F'       | "choose a font"
  capitals          | 'C'       | "capitals on or off"
  closer_lines      | '{'       | "lines closer together"
  wider_lines       | '}'       | "lines further apart"
  whisper           | '('       | "whisper: smaller type"
  shout             | ')'       | "shout: larger type"
  growth            | 'g'       | "growth off or on"
  follow_original   | 'o'       | "back as in the original"
  next_flag         | 'n'       | "next flag"
  zoom              | 'z'       | "zoom"
  undo              | 'u'       | "undo"
  redo              | 'U'       | "redo"
  import_sheet      | 'i'       | "import script.csv"
  import_column     | 'I'       | "reimport this language"
  export            | 'e'       | "export all languages"
  list_keys         | '?'       | "this list"
  quit              | 'q'       | "quit"
}

// The keys that aren't a single character.
pub const other_keys: List<(Text, Text)> = [
  ("Tab", "select the next thing"),
  ("Shift-Tab", "select the one before"),
  ("Arrows", "move, resize or aim"),
  ("Enter", "edit the balloon's text"),
  ("1 to 9", "millimetres per arrow"),
]

fn run(edit state: App, command: Command) {
  match command {
    :add_panel => state.add_panel()
    :add_face => state.add_face()
    :add_balloon => state.add_balloon()
    :add_page => state.add_page()
    :remove => state.remove_selected()
    :move => state.tool = :move
    :size => state.tool = :size
    :tail => state.tool = :tail
    :aim => state.aim_tail()
    :earlier => state.reorder_selected(-1)
    :later => state.reorder_selected(1)
    :previous_page => state.turn_page(-1)
    :next_page => state.turn_page(1)
    :next_language => state.switch_language(1)
    :previous_language => state.switch_language(-1)
    :add_language => state.open(:new_language)
    :remove_language => state.remove_language()
    :larger_type => state.change_type_size(0.5)
    :smaller_type => state.change_type_size(-0.5)
    :choose_font => state.open(:font_name)
    :capitals => state.toggle_capitals()
    :closer_lines => state.change_line_spacing(-0.05)
    :wider_lines => state.change_line_spacing(0.05)
    :whisper => state.change_type_percent(-10)
    :shout => state.change_type_percent(10)
    :growth => state.toggle_growth()
    :follow_original => state.follow_original()
    :next_flag => state.go_to_next_flag()
    :zoom => state.zoom = Zoom.all[(Int(state.zoom) + 1) % Zoom.all.size]
    :undo => state.undo()
    :redo => state.redo()
    :list_keys => state.open(:help)
    :import_sheet => state.request_import(:new_wordings)
    :import_column => state.request_import(:whole_column)
    :export => state.request = :export
    :quit => state.request = :quit
  }
}

// Returns false if the key does nothing.
pub fn press(edit state: App, key: Key, has_shift: Bool) -> Bool {
  state.notice.clear()
  match key {
    :tab => state.select_next(if has_shift { -1 } else { 1 })
    :enter => state.begin_wording()
    :left => state.nudge(-1, 0)
    :right => state.nudge(1, 0)
    :up => state.nudge(0, -1)
    :down => state.nudge(0, 1)
    :page_up => state.turn_page(-1)
    :page_down => state.turn_page(1)
    :char(char) if char is '1'..='9' => state.step = Int(char) - Int('0')
    :char(char) =>
      run(edit state, Command.all.first_where(command => command.key == char) else return false)
    else => return false
  }

  true
}
