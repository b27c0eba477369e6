// The plan's file.
import io
import json
import ./plan { Plan }

pub fn encode(plan: Plan) -> Text { "{json.pretty(json.encode(plan))}\n" }

// A plan that breaks any of its types' rules is refused, so a file that was edited by hand is as
// trustworthy as one that wasn't.
pub fn decode(contents: [u8]) -> Plan { json.decode_saved<Plan>(contents) }

// **Nothing lost.** Every plan reads back from its file's contents just as it was.
pub proof fn reads_back(plan: Plan) { claim decode(encode(plan)) == plan }

// What this run knows about the file.
pub type Storage {
  pub readonly saved: Plan,
  // What this run last read or wrote. There's more than one only if it couldn't find out whether a
  // failed save had replaced the file.
  own_contents: List<List<u8>>,
  // The last write failed, perhaps after it had replaced the file, which may then not have `saved`.
  has_write_failed: Bool = false,
}

// A missing file is an empty plan, and isn't created until there's something to save.
pub fn open(path: Path) -> Storage {
  contents = io.read(path) catch io.Error { reason: :missing, .. } {
    return Storage { saved: Plan.new(), own_contents: [] }
  }

  Storage { saved: decode(contents), own_contents: [contents] }
}

pub fn Storage.needs_saving(self, plan: Plan) -> Bool { plan != @saved or @has_write_failed }

pub fn Storage.save(edit self, path: Path, plan: Plan) {
  // A plan counts as saved only once the write has succeeded.
  claim if succeeds {
    not @needs_saving(plan)
  } else {
    @needs_saving(plan) and @saved == old @saved
  }

  claim if succeeds and (old self).needs_saving(plan) { io.update returned _ }

  if @needs_saving(plan) { @write(path, plan) }
}

// Fails with `changed` if someone else has saved the file, since their work would be lost.
fn Storage.write(edit self, path: Path, plan: Plan) {
  contents = encode(plan).into_bytes()
  var has_begun_writing = false
  io.update(path, current => {
    if current is some(found) {
      if found == contents { return copy contents }
      if not @own_contents.has(found) { fail io.error(path, :changed) }
    }

    has_begun_writing = true
    copy contents
  }) catch e {
    @has_write_failed = true
    if has_begun_writing { @check_failed_write(path, contents) }
    fail e
  }

  self = Storage { saved: plan, own_contents: [contents] }
}

// A write that reported a failure may still have replaced the file. If it didn't, then a file with
// these contents would be someone else's work.
fn Storage.check_failed_write(edit self, path: Path, contents: [u8]) {
  found = io.read(path) catch e {
    if e.reason is not :missing { @own_contents.push_unique(copy contents) }
    return
  }

  if found == contents { @own_contents = [found] }
}

// Saves for the last time. The file may have been deleted or changed since it was last seen, so
// this looks at it even if no change is waiting. Writing then brings back a file that's gone, and
// fails for one that's someone else's. If this fails, the caller has the only copy of the plan.
pub fn Storage.close(edit self, path: Path, plan: Plan, has_made_changes: Bool) {
  if @needs_saving(plan) or @needs_restoring(path, has_made_changes) { @write(path, plan) }
}

// Whether ending with the file as it is now would lose a plan that was already saved.
fn Storage.needs_restoring(self, path: Path, has_made_changes: Bool) -> Bool {
  match @look_at(path) {
    :own => false
    :never_created => false
    :deleted => true
    :not_a_file => true
    // A run that only looked at its plan has no work to lose, so another plan may take its place.
    :foreign(contents) => has_made_changes or not is_plan(contents)
  }
}

// What's under the plan's name.
type Found =
  | own                // what this run last read or wrote
  | never_created      // nothing, for a new plan that was never saved
  | deleted            // nothing, where there was a file
  | not_a_file         // a folder or a pipe, say
  | foreign(List<u8>)  // what someone else wrote

// This only reads, so a plan that's just looked at can be in a folder that can't be written. It
// fails if the file can't be read.
fn Storage.look_at(self, path: Path) -> Found {
  stat = io.stat(path) else return if @own_contents.is_empty() { :never_created } else { :deleted }
  if stat.kind is not :file { return :not_a_file }  // Reading a pipe could wait forever.
  contents = io.read(path)
  if @own_contents.has(contents) { :own } else { :foreign(contents) }
}

fn is_plan(contents: [u8]) -> Bool {
  _ = decode(contents) catch _ { return false }
  true
}
