// Remembers the filler of a folder's last --collect, since one that forgot it would lower the
// top-ups.
import io
import json { Json }
import ./units { Filler }

data LastCollect { filler: Filler }
LastCollect is Json { is_saved = true }

pub type Refusal = needs_filler(last: Filler) | damaged(json.Error)

// Makes this run the last --collect, or refuses it. The caller has to keep other runs out.
pub fn begin(file: Path, given: Filler?) {
  // A filler that's given is saved. Without one, nothing is, and the last mustn't have had any.
  claim if succeeds and given is some(filler) {
    any io.save(path, contents, _) returned _ {
      path == file and json.spells(contents, LastCollect { filler })
    }
  }

  claim if given is none { io.save never called }
  claim if succeeds and given is none {
    io.read failed io.Error { reason: :missing, .. }
      or any json.decode_saved<LastCollect>(_) returned last { last.filler == 0 }
  }

  if given is some(filler) { return io.save(file, json.encode(LastCollect { filler })) }
  saved = io.read(file) catch io.Error { reason: :missing, .. } { return }
  last = json.decode_saved<LastCollect>(saved) catch e { fail Refusal.damaged(e) }
  if last.filler > 0 { fail Refusal.needs_filler(last.filler) }
}
