// Sessions that several of main's tests share.
import server/scenarios { write_file }
import /src/tests/helpers/machine { log_in }

with scenarios

pub const one_screen = `{"items":[{"id":"s","kind":"screen"}]}`

pub const screen_and_plugin = `{"items":[{"id":"s","kind":"screen"},{"id":"p","kind":"plugin"}]}`

// The list of what's withheld shows which of the screens are forgotten.
pub const three_screens = `{"items":[{"id":"a","kind":"screen"},{"id":"b","kind":"screen"},`
  + `{"id":"c","kind":"screen"},{"id":"wa","kind":"window","needs":["a"]},`
  + `{"id":"wb","kind":"window","needs":["b"]},{"id":"wc","kind":"window","needs":["c"]}]}`

pub const with_no_columns = `{"items":[{"id":"s","kind":"screen","mode":"800x600"},`
  + `{"id":"w","kind":"workspace","needs":["s"],"columns":0},`
  + `{"id":"x","kind":"window","needs":["w"]},{"id":"m","kind":"window","needs":["s"]}]}`

pub const w_and_x = """
  withheld workspace "w": trial 6 failed with it, and trial 5 started without it
  withheld window "x": it needs "w", which is withheld

  """

pub const days_work = `{"zoom":2,"items":[{"id":"b","kind":"plugin"},`
  + `{"id":"s","kind":"screen","mode":"1920x1080"},{"id":"a","kind":"window","needs":["s"]}]}`

pub fn carry_a_days_work() {
  write_file("home/session.json", with_no_columns)
  result = log_in(bad: "w", saves: days_work)
  expect result.exit_code == 0 and result.stdout == w_and_x
}

pub const with_lost_need = `{"items":[{"id":"n","kind":"window","scale":NaN},`
  + `{"id":"s","kind":"screen","mode":"800x600"},{"id":"w","kind":"workspace","needs":["gone"]},`
  + `{"id":"x","kind":"window","needs":["w"]}]}`

pub const n_w_and_x = """
  withheld item 1: it isn't valid JSON
  withheld workspace "w": it needs "gone", which isn't in the session
  withheld window "x": it needs "w", which is withheld

  """

pub const with_new_w = `{"items":[{"id":"s","kind":"screen","mode":"800x600"},`
  + `{"id":"a","kind":"window","needs":["s"]},{"id":"w","kind":"workspace","needs":["s"]}]}`
