// Releases the homes of a made-up survey's respondents into the folder that it's given. Run it
// twice, and the points stay where they were.

import geomask { Atlas, Entry, Memory, Policy }
import io
import json
import ./picture
import ./valley

const policy = Policy { neighbors: 15, min_distance: 50, max_distance: 1000 }

// A memory is only started if that was asked for, and nothing at all is in its place.
claim before geomask.new_memory() {
  (any Env.args() returned args { args.size == 2 and args[1] == "--first" })
    and last io.stat_no_follow(_) returned none
}

fn main() -> u8 {
  [folder] = Env.args() else return io.report(2, "usage: demo FOLDER")
  private: Path = "{folder}/private"
  io.make_private_folders(private)
  _lock = io.lock("{private}/")  // Two runs at once would each forget the other's sites.

  land = valley.make()
  atlas = Atlas(land.parishes, land.lakes, land.homes)
  var memory = load_memory("{private}/memory.json")
  release = geomask.release(atlas, land.respondents, policy, edit memory)

  // The memory is saved first, so that no point is ever published and then forgotten.
  io.save_private("{private}/memory.json", memory.encode())
  io.save_private("{private}/report.json", json.encode(release.report))
  io.save_private("{private}/map.svg", picture.draw(land, release.report).text())
  io.save("{folder}/points.json", json.encode(release.points))

  for entry in release.report { Console.print(summary(entry)) }
  0
}

// Only a missing file starts a new memory. Doing so for a damaged one would move every site again.
fn load_memory(file: Path) -> Memory {
  saved = io.read(file) catch io.Error { reason: :missing, .. } { return geomask.new_memory() }
  Memory.decode(saved)
}

fn summary(entry: Entry) -> Text {
  match entry.outcome {
    :released(hiding) => {
      how = if hiding.was_remembered { "remembered" } else { "new" }
      lookalikes = hiding.lookalikes.with_noun("lookalike", "lookalikes")
      "{entry.id} moved {hiding.distance.to_fixed(0)} m in {hiding.district}, with {lookalikes} ({how})"
    }
    :withheld(reason) => "{entry.id} is withheld: {reason.explanation}"
  }
}
