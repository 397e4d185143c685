// Changes the clock, the files and the disk of a scene's machine.
import io
import time
import server/scenarios
import ./fixtures { announced, assertion_file, filter_file, one_origin_roas }

pub fn set_clock(text: Str) {
  move_clock_to(time.parse(text) else panic("a test's time is well formed"))
}

// A scene's clock moves by whole milliseconds, and mustn't stop short.
pub fn move_clock_to(moment: Moment) { scenarios.move_clock(moment - Clock.now().round_down(1ms)) }

// Each of the server's files, with some good contents for it and its member of a status.
pub table Target | file: Str     | good: Str       | state_member: Str? {
  export         | "roas.json"   | one_origin_roas | "authorizationsState"
  local          | "local.json"  | assertion_file  | "exceptionsState"
  routing        | "routes.json" | announced       | "routesState"
  proposal       | "next.json"   | filter_file     | none
}

// The pending file is read for each request instead.
pub const reloaded = [Target.export, Target.local, Target.routing]

pub type Version = good | cut_short | empty | removed | folder

pub fn Target.replace_with(self, version: Version) {
  scenarios.main_host().run_function(() => {
    io.remove_tree("./{@file}") catch _ { panic("the disk works") }
  })

  match version {
    :good => scenarios.write_file(@file, @good)
    :cut_short => scenarios.write_file(@file, @good.trim_suffix("\}"))
    :empty => scenarios.write_file(@file, "")
    :removed => {}
    :folder => scenarios.write_file("{@file}/inside", "")
  }
}

// Each use of the file waits until `mend_disk`. The test fails if the server never runs into that,
// unless it's `optional`.
pub fn Target.hang_disk(self, optional: Bool = false) {
  scenarios.set_disk_fault(:stalled(@file), optional)
}

pub fn mend_disk() { scenarios.set_disk_fault(:ok) }
