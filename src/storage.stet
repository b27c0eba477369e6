// The plan's file.
import io
import json
import ./plan { Plan }

pub fn encode(plan: Plan) -> Text { "{json.pretty(json.encode(plan))}\n" }

// A plan that breaks any of its types' rules is refused, so a file that was edited by hand is as
// trustworthy as one that wasn't.
pub fn decode(contents: [u8]) -> Plan { json.decode_saved<Plan>(contents) }

// **Nothing lost.** Every plan reads back from its file's contents just as it was.
pub proof fn reads_back(plan: Plan) { claim decode(encode(plan)) == plan }

// What this run knows about the file.
pub type Storage {
  pub readonly saved: Plan,
  // This is none while there's no file.
  contents: List<u8>?,
  // A save that reported a failure may still have replaced the file.
  doubtful: List<List<u8>> = [],
}

// A missing file is an empty plan, and isn't created until there's something to save.
pub fn open(path: Path) -> Storage {
  contents = io.read(path) catch io.Error { reason: :missing, .. } {
    return Storage { saved: Plan.new(), contents: none }
  }

  Storage { saved: decode(contents), contents }
}

pub fn Storage.needs_saving(self, plan: Plan) -> Bool { plan != @saved or not @doubtful.is_empty() }

// Fails with `changed` if someone else has saved the file, since their work would be lost.
pub fn Storage.save(edit self, path: Path, plan: Plan) {
  // A plan counts as saved only once the write has succeeded.
  claim if succeeds {
    not @needs_saving(plan)
  } else {
    @needs_saving(plan) and @saved == old @saved
  }

  claim if succeeds and (old self).needs_saving(plan) { io.update returned _ }

  if not @needs_saving(plan) { return }

  contents = encode(plan).into_bytes()
  @doubtful.push_unique(contents)
  io.update(path, current => {
    if current is some(found) and not @is_known(found) { fail io.error(path, :changed) }
    copy contents
  })

  self = Storage { saved: plan, contents }
}

fn Storage.is_known(self, found: [u8]) -> Bool {
  (@contents is some(known) and known == found) or @doubtful.any(tried => tried == found)
}
