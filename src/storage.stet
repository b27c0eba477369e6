// The plan's file.
import io
import json
import ./plan { Plan }

pub fn encode(plan: Plan) -> Text { "{json.pretty(json.encode(plan))}\n" }

// A plan that breaks any of its types' rules is refused, so a file that was edited by hand is as
// trustworthy as one that wasn't.
pub fn decode(contents: [u8]) -> Plan { json.decode_saved<Plan>(contents) }

// **Nothing lost.** Every plan reads back from its file's contents just as it was.
pub proof fn reads_back(plan: Plan) { claim decode(encode(plan)) == plan }

// What this run knows about the file.
pub type Storage {
  pub readonly saved: Plan,
  // What this run last read or wrote. There's more than one only if it couldn't find out whether a
  // failed save had replaced the file.
  own_contents: List<List<u8>>,
  // The file may not have that plan, since a save has failed or someone else has been at it.
  is_in_doubt: Bool = false,
}

// A missing file is an empty plan, and isn't created until there's something to save.
pub fn open(path: Path) -> Storage {
  contents = io.read(path) catch io.Error { reason: :missing, .. } {
    return Storage { saved: Plan.new(), own_contents: [] }
  }

  Storage { saved: decode(contents), own_contents: [contents] }
}

pub fn Storage.needs_saving(self, plan: Plan) -> Bool { plan != @saved or @is_in_doubt }

// Fails with `changed` if someone else has saved the file, since their work would be lost.
pub fn Storage.save(edit self, path: Path, plan: Plan) {
  // A plan counts as saved only once the write has succeeded.
  claim if succeeds {
    not @needs_saving(plan)
  } else {
    @needs_saving(plan) and @saved == old @saved
  }

  claim if succeeds and (old self).needs_saving(plan) { io.update returned _ }

  if not @needs_saving(plan) { return }

  contents = encode(plan).into_bytes()
  var has_begun_writing = false
  @is_in_doubt = true
  io.update(path, current => {
    if current is some(found) {
      if found == contents { return copy contents }
      if not @own_contents.has(found) { fail io.error(path, :changed) }
    }

    has_begun_writing = true
    copy contents
  }) catch e {
    if has_begun_writing { @check_failed_write(path, contents) }
    fail e
  }

  self = Storage { saved: plan, own_contents: [contents] }
}

// Saves for the last time. The file may have been deleted or changed since it was last seen, so
// this looks at it even if no change is waiting.
pub fn Storage.close(edit self, path: Path, plan: Plan, has_made_changes: Bool) {
  if not @needs_saving(plan) { @is_in_doubt = not @can_leave_file(path, has_made_changes) }
  @save(path, plan)
}

// This only reads, so a plan that's just looked at can be in a folder that can't be written.
fn Storage.can_leave_file(self, path: Path, has_made_changes: Bool) -> Bool {
  stat = io.stat(path) else return @own_contents.is_empty()
  if stat.kind is not :file { return false }  // Reading a pipe could wait forever.
  found = io.read(path)
  @own_contents.has(found) or not has_made_changes and is_plan(found)
}

fn is_plan(contents: [u8]) -> Bool {
  _ = decode(contents) catch _ { return false }
  true
}

// A write that reported a failure may still have replaced the file. If it didn't, then a file with
// these contents would be someone else's work.
fn Storage.check_failed_write(edit self, path: Path, contents: [u8]) {
  found = io.read(path) catch e {
    if e.reason is not :missing { @own_contents.push_unique(copy contents) }
    return
  }

  if found == contents { @own_contents = [found] }
}
