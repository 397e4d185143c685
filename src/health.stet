// Whether each installed file is loading, as `status` reports it.
import system { LogRecord }

pub table Source | option: Literal {
  authorizations | "--authorizations"
  exceptions     | "--exceptions"
}

pub type State = ok | failed

pub data States { authorizations: State, exceptions: State }

pub locked port Health = Board { states, set_failed }

data Progress { has_failed: Bool = false }

fn Progress.state(self) -> State {
  if @has_failed { :failed } else { :ok }
}

pub type Board { files: [Progress; 2] = [Progress {}; 2] }

pub fn Board.new() -> Board { Board {} }

pub fn Board.states(self) -> States {
  States {
    authorizations: @files[Int(Source.authorizations)].state(),
    exceptions: @files[Int(Source.exceptions)].state(),
  }
}

pub fn Board.set_failed(edit self, source: Source, has_failed: Bool) {
  @files[Int(source)].has_failed = has_failed
}

// Follows `settings.on_reload` by the ports that it calls. It fails some reloads without asking for
// the file to be read, as when the file is newly empty or keeps changing, and only its log says so.
pub data Observer { source: Source }

pub Observer is Log {
  forward line, is_enabled

  fn record(self, record: LogRecord) {
    if record.level is some(:error) { Health.set_failed(@source, true) }
    Log.record(record)
  }
}
