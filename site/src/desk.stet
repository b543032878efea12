// The page's state, and what follows from it.
import json { Json }
import storage
import extra/undo
import ./design { Design }
import ./offer { Offer }
import ./proposal { Proposal }
import ./shares { Piece }

// A run of changes in one of these is undone as a single step.
pub type Field = word | first_line | second_line | dedication | emphasis

var history = undo.History<Design>.new()
var last_field: Field? = none

live saved = storage.slot("scroll", Design {}, on.outside_change: forget_history())

pub live current: Design = @saved.value
pub live can_undo = @history.can_undo()
pub live can_redo = @history.can_redo()

live proposal = Proposal(@current)

pub live script = @proposal.script
pub live first_line: List<Text> = @script.first.map(syllable => syllable.text)
pub live second_line: List<Text> = @script.second.map(syllable => syllable.text)

pub live offers: List<Offer> = @proposal.offers()
pub live is_pair = @proposal.main.purpose == :strips
pub live pieces: List<Piece> = @proposal.pieces()

pub fn change(make_change: fn(edit Design), field: Field? = none) {
  var design = copy @current
  make_change(edit design)
  if design == @current { return }
  if field is none or field != @last_field { @history.record(@current) }
  @last_field = field
  @saved.set(design)
}

pub fn undo_change() {
  var design = copy @current
  if @history.undo(edit design) { @saved.set(design) }
  @last_field = none
}

pub fn redo_change() {
  var design = copy @current
  if @history.redo(edit design) { @saved.set(design) }
  @last_field = none
}

// Once another tab has made a change, Undo here would erase it.
fn forget_history() {
  @history.clear()
  @last_field = none
}

// Work that can't be read stays saved until her next change. The warning may be dismissed before
// that or after it, so it's saved by itself.
type UnreadWarning = unneeded | showing | dismissed
UnreadWarning is Json

live unread_warning = storage.slot("unread-warning", UnreadWarning.unneeded, shows_notice: false)

pub live is_warned_of_unread_work = @unread_warning.value == :showing

task warn_of_unread_work {
  restart on @saved.is_unreadable, @unread_warning.value

  match (@saved.is_unreadable, @unread_warning.value) {
    (true, :unneeded) => @unread_warning.set(:showing)
    (false, :dismissed) => @unread_warning.set(:unneeded)
    else => {}
  }
}

pub fn dismiss_unread_warning() { @unread_warning.set(:dismissed) }
