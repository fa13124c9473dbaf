// Reads the plan and the register, and names the file that's at fault.
import io
import ./exits { invalid_file, unreadable }
import ./lines { Invalid }
import ./plan as plans { Plan }
import ./report { Resolver }
import ./watched { WatchedFile }

pub fn read_plan(path: Path) -> Plan {
  file = io.read(path) catch e { fail unreadable(e) }
  parse_plan(path, file)
}

fn parse_plan(path: Path, file: [u8]) -> Plan {
  plans.parse(file) catch Invalid(e) { fail invalid_file(path, e) }
}

pub data StudyFiles { plan: WatchedFile, register: WatchedFile }

pub fn StudyFiles.read(edit self) -> Resolver {
  @plan.read() catch e { fail unreadable(e) }
  plan = parse_plan(@plan.path, @plan.contents)
  @register.read() catch e { fail unreadable(e) }
  Resolver.new(plan, @register.contents) catch Invalid(e) { fail invalid_file(@register.path, e) }
}

pub fn StudyFiles.have_changed(edit self) -> Bool { @plan.has_changed() or @register.has_changed() }
