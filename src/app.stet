// The state of the interface, and what the engineer can do to it. It knows nothing of the screen.
import ./change { Change, Preview, Version }
import ./form { Form }
import ./night { Night }
import ./plan { Stage }
import ./proposal { Proposal }
import ./recipe { Position, Recipe, Refusal, Settings }
import ./snapshot { Snapshot }
import ./step { Kind }
import ./workload { Totals }

// What the last key led to, if that isn't plain from the screen.
pub type Notice = news(Text) | problem(Text)

// The caller has the file, so it does the saving.
pub data SaveRequest { then_quits: Bool = false, overwrites: Bool = false }

// A number is the position that's selected in the dialog.
pub type Dialog =
  | merge(Size)
  | swaps(Size)
  | kinds(Position)
  | form(Form)
  | proposal(title: Text, Frozen<Proposal>)
  | help
  | quit
  | overwrite(SaveRequest)

// The state is copied at every key, so its large parts are frozen.
pub type App {
  pub readonly current: Version,
  pub readonly previews: List<Preview> = [],
  pub readonly saved: Frozen<Night>,
  past: List<Frozen<Snapshot>> = [],
  undone: List<Frozen<Snapshot>> = [],
  pub dialog: Dialog? = none,
  pub notice: Notice? = none,
  pub save_request: SaveRequest? = none,
}

pub fn App.new(take night: Night) -> App {
  saved = Frozen.of(night)
  App { current: Version { night: saved, selected: 0 }, saved }
}

pub fn App.night(self) -> read Night { @current.night.value }

pub fn App.stage(self) -> read Stage { @night().stages[@current.selected] }

pub fn App.totals_before_last_change(self) -> Totals? { (try @past.last()).totals }

pub fn App.select(edit self, row: Size) {
  if row != @current.selected { @show(Version { ..@current, selected: row }) }
}

fn App.show(edit self, take version: Version) {
  @previews = version.previews()
  @current = version
  @close_dialog()
}

pub fn App.open(edit self, take dialog: Dialog) { (@dialog, @notice) = (dialog, none) }

pub fn App.close_dialog(edit self) { (@dialog, @notice) = (none, none) }

fn App.refuse(edit self, reason: Str) { @notice = :problem("Not changed: {reason}.") }

// Makes the change at the selected row, or says why it can't be made.
pub fn App.make(edit self, change: Change) {
  next = @current.after(change) catch refused { return @refuse(refused.reason) }

  if next.night.recipe == @night().recipe { return @close_dialog() }

  @advance_to(next)
}

fn App.advance_to(edit self, take next: Version) {
  @past.push(Snapshot.of(@current, @past.last()))
  @undone.clear()
  @show(next)
}

// Opens a dialog with a better arrangement, or says why there's none.
pub fn App.propose(edit self) {
  claim identical(self, App { ..old self, dialog: @dialog, notice: @notice })

  answer = proposal.propose(@current)
  verdict = answer.verdict(@night().recipe.pins())
  match take answer {
    :better(found) => @open(:proposal(title: verdict, Frozen.of(found)))
    :none_exists | :none_found => @notice = :news(verdict)
    :too_large => @notice = :problem(verdict)
  }
}

pub fn App.take_proposal(edit self, taken: Proposal) {
  // The night that was shown is the one that's taken, as one change.
  claim identical(@current, taken.version)
  claim @past.last() is some(left)
    and identical(@past, old @past + [left])
    and left.holds(old @current)
    and left.totals == (old @current).night.workload.totals

  @advance_to(taken.version)
}

pub fn App.undo(edit self) {
  earlier = @past.pop() else {
    @notice = :problem("There's nothing to undo.")
    return
  }

  @undone.push(Snapshot.of(@current, earlier))
  @show(earlier.restored())
}

pub fn App.redo(edit self) {
  later = @undone.pop() else {
    @notice = :problem("There's nothing to redo.")
    return
  }

  @past.push(Snapshot.of(@current, later))
  @show(later.restored())
}

// Merges the selected step with its match, or asks which one if it has several.
pub fn App.merge(edit self) {
  match @current.merge_offers() {
    [] => @refuse(Refusal.no_match.reason())
    [other] => @make(:merge(other))
    else => @open(:merge(0))
  }
}

// Opens a form with the selected row's settings.
pub fn App.edit_row(edit self) {
  @open(:form(Form.to_edit(@stage().row.item, @night().recipe.settings.source)))
}

pub fn App.edit_limit(edit self) {
  @open(:form(Form.to_set_limit(@night().recipe.settings.storage_limit_mb)))
}

pub fn App.start_step(edit self, position: Position, kind: Kind) {
  @open(:form(Form.to_add_step(position, kind, @night().recipe.settings.source)))
}

pub fn App.start_product(edit self) {
  branches = @night().recipe.branches
  taken = Set.of(branches.map(branch => "{branch.product.name}"))
  var number = branches.size + 1
  while taken.has("Product {number}") { number += 1 }
  @open(:form(Form.to_add_product("Product {number}")))
}

// The form stays open if its change is refused.
pub fn App.submit(edit self, form: Form) {
  @make(form.change() catch refused { return @refuse(refused.reason) })
}

pub fn App.remove_row(edit self) {
  match @stage().row.item {
    :source => @refuse("the source can't be removed")
    :step(_) => @make(:remove_step)
    :product(_) => @make(:remove_product)
  }
}

pub fn App.has_unsaved_changes(self) -> Bool {
  // Any difference that the engineer could see counts, and no other.
  claim result == not is_same_recipe(@current.night.recipe, @saved.recipe)

  (now, was) = (@night().recipe, @saved.recipe)
  not now.has_same_settings(was) or now.branches != was.branches
}

spec fn is_same_recipe(now: Recipe, was: Recipe) -> Bool {
  now.settings == Settings { ..was.settings, safe_swaps: now.settings.safe_swaps }
    and now.branches == was.branches
    and every a: Kind, b: Kind { now.is_safe_to_swap(a, b) == was.is_safe_to_swap(a, b) }
}

pub fn App.mark_saved(edit self) {
  @saved = @current.night
  (@dialog, @notice) = (none, :news("Saved."))
}
