// What f does. It reads the map file again, and says what came of that.
import io
import ./app { App, MapMode, Stranded }
import ./level { Landmark }
import ./map_file

const max_gone_named = 3

pub fn reload_map(edit app: App, map_path: Path) {
  claim never uses files except [files.read]

  // What's loaded is the file as it was just read.
  claim before App.reload(_, level) {
    last io.read_text(path, _) returned text
      and path == map_path
      and (last map_file.parse(parsed) returned found
        and parsed == text
        and identical(found, level))
  }

  claim after io.read_text returned _ { map_file.parse called }
  claim after map_file.parse returned _ { App.reload called }
  claim (App.reload returned _) or app.is_only_notified(old app)

  gone = app.reload(map_file.parse(read_again(map_path))) catch e {
    reason = match e {
      io.Error(problem) => "the map can't be read: {problem}"
      map_file.MapError(mistake) => "{mistake}"
      Stranded(stranded) => stranded_reason(stranded, app.map_mode)
    }

    app.notice = "Not reloaded: {reason}"
    return
  }

  if not gone.is_empty() {
    app.notice.add(" The file no longer has {gone_names(gone, app.map_mode)}.")
  }
}

fn gone_names(gone: [Landmark], map_mode: MapMode) -> Text {
  var names = gone.last_items(max_gone_named).reversed().map(landmark => {
    "{landmark.feature.label()}{if map_mode == :hidden { "" } else { " at {landmark.cell}" }}"
  })

  if gone.size > names.size {
    names.push("and {(gone.size - names.size).with_commas()} more")
  }

  names.join("; ")
}

fn stranded_reason(stranded: Stranded, map_mode: MapMode) -> Text {
  // The walker may be standing there.
  place = if map_mode == :hidden { "" } else { ", at {stranded.landmark.cell}" }
  way_out = if stranded.newer_count == 0 {
    "take that landmark away with u"
  } else {
    newer = stranded.newer_count.with_noun("newer landmark", "newer landmarks")
    "quit: u would take away {newer} first, but quitting prints them all"
  }

  "there's nowhere to stand where you put {stranded.landmark.feature.label()}{place}. Change the map, or {way_out}."
}

fn read_again(map_path: Path) -> Text {
  // Reading a pipe could wait for good, and not even Ctrl-C would get the unsaved landmarks out.
  if io.stat(map_path) is some(stat) and stat.kind != :file { fail io.error(map_path, :not_file) }
  io.read_text(map_path)
}
