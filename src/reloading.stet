// What f does. It reads the map file again, and says what came of that.
import io
import ./app { App, MapMode, Reloaded, Stranded }
import ./level { Landmark }
import ./map_file

const max_gone_named = 3

pub fn reload_map(edit app: App, map_path: Path) {
  claim never uses files except [files.read]

  // What's loaded is the file as it was just read.
  claim before App.reload(_, level) {
    last io.read_text(path, _) returned text
      and path == map_path
      and (last map_file.parse(parsed) returned found
        and parsed == text
        and identical(found, level))
  }

  claim after io.read_text returned _ { map_file.parse called }
  claim after map_file.parse returned _ { App.reload called }
  claim (App.reload returned _) or app.is_only_notified(old app)

  reloaded = app.reload(map_file.parse(read_again(map_path))) catch e {
    reason = match e {
      io.Error(problem) => "the map can't be read: {problem}"
      map_file.MapError(mistake) => "{mistake}"
      Stranded(stranded) => stranded_reason(stranded, app.map_mode)
    }

    app.notice = "Not reloaded: {reason}"
    return
  }

  app.notice = reloaded_notice(reloaded, app.map_mode)
}

fn read_again(map_path: Path) -> Text {
  // Reading a pipe could wait for good, and not even Ctrl-C would get the unsaved landmarks out.
  if io.stat(map_path) is some(stat) and stat.kind != :file { fail io.error(map_path, :not_file) }
  io.read_text(map_path)
}

fn reloaded_notice(reloaded: Reloaded, map_mode: MapMode) -> Text {
  var notice = "Map reloaded. Score before: {reloaded.earlier_score}."
  match reloaded.walk_change {
    :kept => {}
    :cut_short(step) => notice.add(" Step {step} is blocked now, so your walk ends before it.")
    :begun_anew =>
      notice.add(" There's nowhere to stand where your walk began, so this is a new one.")
  }

  if not reloaded.gone.is_empty() {
    notice.add(" The file no longer has {gone_names(reloaded.gone, map_mode)}.")
  }

  notice
}

fn gone_names(gone: [Landmark], map_mode: MapMode) -> Text {
  newest = gone.last_items(max_gone_named).reversed()
  var names = newest.map(landmark => name_and_place(landmark, " at ", map_mode))
  if gone.size > names.size {
    names.push("and {(gone.size - names.size).with_commas()} more")
  }

  names.join("; ")
}

fn stranded_reason(stranded: Stranded, map_mode: MapMode) -> Text {
  landmark = name_and_place(stranded.landmark, ", at ", map_mode)
  way_out = if stranded.newer_count == 0 {
    "take that landmark away with u"
  } else {
    newer = stranded.newer_count.with_noun("newer landmark", "newer landmarks")
    "quit: u would take away {newer} first, but quitting prints them all"
  }

  "there's nowhere to stand where you put {landmark}. Change the map, or {way_out}."
}

// With the map hidden this leaves out the place, since the walker may be standing there.
fn name_and_place(landmark: Landmark, separator: Str, map_mode: MapMode) -> Text {
  name = landmark.feature.label()
  if map_mode == :hidden { name } else { "{name}{separator}{landmark.cell}" }
}
