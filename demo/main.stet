// Releases the homes of a made-up survey's respondents into the folder that it's given. Run it with
// --first after the folder, and then without, and the points stay where they were.

import geomask { Atlas, Entry, Memory, Policy }
import io
import json
import system { unquoted_line }
import ./picture
import ./valley

const policy = Policy { neighbors: 15, min_distance: 50, max_distance: 1000 }

// A memory is only started if that was asked for, and nothing at all is in its place.
claim before geomask.new_memory() {
  (any Env.args() returned args { args.size == 2 and args[1] == "--first" })
    and last io.stat_no_follow(_) returned none
}

// Nothing is saved where others can read it if the release has a flagged entry.
claim before io.save(_, _, _) {
  last geomask.release(_, _, _, _) returned release and every entry in release.report {
    if entry.outcome is :released(hiding) { not hiding.place_has_other_position }
  }
}

fn main() -> u8 {
  (folder, is_first) = match Env.args() {
    [name] if name != "--first" => (name, false)
    [name, "--first"] => (name, true)
    else => return io.report(2, "usage: demo FOLDER [--first]")
  }

  private: Path = "{folder}/private"
  saved: Path = "{private}/memory.json"
  if not is_first and not io.exists(saved) {
    return io.report(
      1,
      "there's no memory at {saved}. Restore it, or give --first for a first release",
    )
  }

  io.make_private_folders(private)
  _lock = io.lock("{private}/")  // Two runs at once would each forget the other's sites.

  // A broken link counts, since its memory may be on a drive that isn't mounted.
  if is_first and io.stat_no_follow(saved) is not none {
    return io.report(1, "there's a memory at {saved} already, so this isn't a first release")
  }

  land = valley.make()
  atlas = Atlas(land.parishes, land.lakes, land.homes)
  var memory = if is_first { geomask.new_memory() } else { Memory.decode(io.read(saved)) }
  release = geomask.release(atlas, land.respondents, policy, edit memory)

  // The memory is saved first, so that no point is ever published and then forgotten.
  io.save_private(saved, memory.encode())
  io.save_private("{private}/report.json", json.encode(release.report))
  io.save_private("{private}/map.svg", picture.draw(land, release.report).text())

  flagged = release.report.filter(is_flagged).map(entry => entry.id)
  if not flagged.is_empty() {
    ids = unquoted_line(flagged.join(", "))
    return io.report(1, "nothing is published, since these sites are flagged: {ids}")
  }

  io.save("{folder}/points.json", json.encode(release.points))

  for entry in release.report { Console.print(summary(entry)) }
  0
}

fn is_flagged(entry: Entry) -> Bool {
  entry.outcome is :released(hiding) and hiding.place_has_other_position
}

fn summary(entry: Entry) -> Text {
  match entry.outcome {
    :released(hiding) => {
      how = if hiding.was_remembered { "remembered" } else { "new" }
      lookalikes = hiding.lookalikes.with_noun("lookalike", "lookalikes")
      "{entry.id} moved {hiding.distance.to_fixed(0)} m in {hiding.district}, with {lookalikes} ({how})"
    }
    :withheld(reason) => "{entry.id} is withheld: {reason.explanation}"
  }
}
