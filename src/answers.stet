// What one database's answers say about it. These are terms for claims, and look only at the calls
// of the driver, so they share nothing with the code that keeps a Migration up to date.
import ./driver { Driver }

pub spec fn is_last_reply_lost() -> Bool {
  last Driver.change returned :lost | :timed_out | :canceled | :malformed
}

// The database's latest answer puts it at this version. If the reply to a change was lost, that's
// the history that was read afterward.
pub spec fn was_last_answer(version: Int) -> Bool {
  if not Driver.change called or is_last_reply_lost() {
    last Driver.read_history returned :history(recorded) and recorded.size == version
  } else {
    last_reply_gave(version)
  }
}

pub spec fn last_reply_gave(version: Int) -> Bool {
  last Driver.change(_, change, _) returned reply and match reply {
    :done => version == change.version_after()
    :busy | :failed(_) => version == change.version_before()
    :other_history(recorded) => version == recorded.size
    :lost | :timed_out | :canceled | :malformed => false
  }
}

// No history has had more steps than this, and no later step has been reported as applied.
pub spec fn no_answer_is_past(version: Int) -> Bool {
  histories_stop_there = every Driver.read_history(_, _) returned reply {
    if reply is :history(recorded) { recorded.size <= version }
  }

  histories_stop_there
    and every Driver.change(_, change, _) returned reply {
      if reply is :done { change.earlier.size < version }
    }
}
