// Holds the restorer against a plain model of carrying, which is written from README.md's rules and
// shares no code with it.
import /src/home { Home }
import /src/requests
import /src/session
import /src/tests/helpers/fake_desktop { End, FakeDesktop, Fate }
import /src/tests/helpers/fake_disk {
  accept_session, has_copy_of, has_copy_of_items, stored_session, text_of, withheld_ids,
  write_session,
}
import /src/tests/helpers/sessions {
  Damage, Id, Window, bad_mark, file_with, newer_session, with_id, without_repeats,
}

with home

type Step =
  | log_in(List<Window>?)
  | edit_to(List<Window>)
  | retry
  | revert
  | forget(Id)
  | revert_and_forget(Id)
  | damage(Damage)
  | damage_in_desktop(Damage, End)
  | accept_and_damage(List<Window>, Damage)

type Steps = List<Step> where it.size <= 10

data Model {
  stored: List<Window>,
  carried: List<Window>? = none,
  is_blame_known: Bool = false,
  to_forget: List<Id> = [],
}

fn Model.session(self) -> List<Window> { @carried else @stored }

fn Model.save(edit self, saved: [Window]) {
  withheld = @session().filter(item => item.mark == 0)
  if withheld.is_empty() {
    self = Model { stored: saved }
  } else {
    @carried = saved + withheld.filter(item => with_id(saved, item.id) is none)
    @is_blame_known = saved.all(item => item.mark != 0)
  }
}

fn Model.edit_to(edit self, edited: [Window]) {
  if edited == @stored { return }
  if @carried is some(carried) {
    var merged = List<Window>()
    for item in carried {
      (was, now) = (with_id(@stored, item.id), with_id(edited, item.id))
      if was == now {
        merged.push(item)
      } else if was is not none and now is some(it_is) {
        merged.push(it_is)
      }
    }

    @carried = merged + edited.filter(item => not @stored.has(item) and not merged.has(item))
  }

  @stored = edited
  @is_blame_known = false
}

fn Model.ask_revert(edit self) {
  if @carried is not none { self = Model { stored: @stored } }
  @to_forget = []
  requests.ask_revert(Home.open("home"))
}

fn Model.ask_forget(edit self, id: Id) {
  @to_forget.push(id)
  requests.ask_forget(Home.open("home"), id.name)
}

// Returns the items that a run takes out.
fn Model.forget(edit self) -> List<Window> {
  taken = @session().filter(item => @to_forget.has(item.id))
  if not taken.is_empty() { @carried = @session().filter(item => not taken.has(item)) }
  @to_forget = []
  taken
}

fn damage_in_desktop(damage: Damage, end: End) {
  var desktop = FakeDesktop {
    flaw: :chokes_on(bad_mark),
    saves_at_end: damage.text,
    saves_in_place: true,
    end,
  }

  _ = desktop.log_in_or_reboot()
}

test "through any saves, edits, requests and damage, each desktop is the model's" (
  first: List<Window>,
  steps: Steps,
  fate: Fate,
) {
  set_time_limit(120s)
  var model = Model { stored: without_repeats(first) }
  write_session(file_with(model.stored))
  var is_known = false
  for step in steps + [Step.log_in(none)] {
    var saved: List<Window>? = none, damaged: Damage? = none
    match step {
      :log_in(items) => saved = items.map(drawn => without_repeats(drawn))
      :edit_to(items) => {
        model.edit_to(without_repeats(items))
        write_session(file_with(model.stored))
      }
      :retry => {
        model.is_blame_known = false
        requests.ask_retry(Home.open("home"))
      }
      :revert => model.ask_revert()
      :forget(id) => {
        model.ask_forget(id)
        continue
      }
      :revert_and_forget(id) => {
        model.ask_revert()
        model.ask_forget(id)
      }
      :damage(damage) => {
        write_session(damage.text)
        if is_known {
          damaged = damage
        } else {
          expect FakeDesktop {}.is_refused() and stored_session() == damage.text
          write_session(file_with(model.stored))
        }
      }
      :damage_in_desktop(damage, end) => {
        damage_in_desktop(damage, end)
        damaged = damage
      }
      :accept_and_damage(items, damage) => {
        model.edit_to(without_repeats(items))
        write_session(file_with(model.stored))
        accept_session()
        write_session(damage.text)
        damaged = damage
      }
    }

    // Each other step is followed by a login. If its desktop saves, so does every other trial.
    var desktop = FakeDesktop { flaw: :chokes_on(bad_mark), fates: [fate] }
    if saved is some(items) {
      desktop.saves = newer_session
      desktop.saves_at_end = file_with(items)
    }

    desktop.boot_until_restored()
    is_known = true
    if damaged is some(damage) { expect has_copy_of(damage.text) }
    taken = model.forget()
    expect taken.is_empty() or has_copy_of_items(file_with(taken))
    (good, bad) =
      (model.session().filter(w => w.mark != 0), model.session().filter(w => w.mark == 0))
    expect session.contents_of(desktop.seen.loaded) == session.contents_of(file_with(good))
    expect withheld_ids() == bad.map(item => item.id.name).join(" ")
    if model.is_blame_known { expect desktop.seen.starts.size == 1 }

    model.is_blame_known = true
    if saved is some(items) { model.save(items) }
    expect stored_session() == file_with(model.stored)
    expect (text_of("unloop/carried") is none) == (model.carried is none)
  }
}
