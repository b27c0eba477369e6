// Hanging strings, one hook at a time, and choosing among those that are up.
part of app

// Returns the chain that a new string from this anchor would plug into. An outlet needs none,
// and nor does an extension's end.
fn App.chain_ending_at(self, anchor: Anchor) -> Size? {
  if @plan.is_source(anchor.point) { return none }
  if @selected is some(id) and @plan.chains[id.chain].end() == anchor.point { return id.chain }
  @plan.chains.find_where(chain => chain.end() == anchor.point)
}

pub fn App.start_string(edit self) {
  from = @anchor_here() else return
  @mode = if @chain_ending_at(@plan.anchors[from]) is some(chain) {
    :chaining(chain)
  } else {
    :starting(from)
  }
}

// Goes back to adding hooks at the end of the selected string's chain.
pub fn App.resume_string(edit self) {
  id = @selected_string() else return
  @resume_chain(id.chain)
}

fn App.resume_chain(edit self, chain: Size) {
  @extend(chain)
  @cursor = @plan.chains[chain].end().spot
}

fn App.extend(edit self, chain: Size) {
  @mode = :extending(chain)
  @select(@plan.last_of(chain))
}

pub fn App.hook_here(edit self) {
  to = @anchor_here() else return
  match @mode {
    :starting(from) => if @change((edit draft) => draft.start_chain(from, to)) {
      @extend(@plan.chains.size - 1)
    }
    :chaining(chain) => if @change((edit draft) => draft.chain_string(chain, to)) { @extend(chain) }
    :extending(chain) => _ = @change((edit draft) => draft.add_hook(chain, to), notices.new_hook)
    :browsing | :paving(_) | :laying(_, _) => {}
  }
}

pub fn App.unhook(edit self) {
  match @mode {
    :extending(chain) => {
      chain_count = @plan.chains.size
      @cursor = @plan.chains[chain].start().spot
      _ = @change((edit draft) => draft.remove_last_hook(chain))
      if @plan.chains.size < chain_count { @mode = :browsing } else { @resume_chain(chain) }
    }
    :chaining(chain) => @extend(chain)
    :starting(_) | :browsing | :paving(_) | :laying(_, _) => @mode = :browsing
  }
}

pub fn App.plug_in(edit self) {
  id = @selected_string() else return
  var joined = id.chain
  if @change((edit draft) => joined = draft.plug_in(id.chain)) {
    @select(@plan.last_of(joined))
    @say("Plugged in.")
  }
}

// Returns the hook that the next span would start from.
pub fn App.loose_end(self) -> Point? {
  match @mode {
    :starting(from) => @plan.anchors[from].point
    :chaining(chain) | :extending(chain) => @plan.chains[chain].end()
    :browsing | :paving(_) | :laying(_, _) => none
  }
}

pub fn App.cycle_strings(edit self, by: Int) {
  id = @selected_string() else return
  ids = @plan.string_ids()
  at = ids.find(id) else panic("the selected string is in the plan")
  @select(ids[(at + by).floor_mod(ids.size)])
}

// Swaps the selected string for the next longer or shorter one.
pub fn App.swap_length(edit self, is_longer: Bool) {
  id = @selected_string() else return
  current = @plan.string(id).length
  stock = @plan.site.stock
  next = if is_longer {
    stock.first_where(length => length > current)
  } else {
    stock.last_where(length => length < current)
  }

  length = next else return @say("There's no other length that way.")

  // allow(slow-guard): the shop has only a few lengths.
  _ = @change((edit draft) => draft.set_length(id, length), notices.tightening)
}

pub fn App.take_down_string(edit self) {
  id = @selected_string() else return
  _ = @change((edit draft) => draft.remove_string(id))
}
