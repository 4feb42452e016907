// What a corrected site file means for an instrument's settings and waiting actions.
import ../commands { Action }
import ../dialogue { Dialogue }
import ../ledger { Ledger }
import ../reports { Report }
import ../site { Instrument }

pub spec fn heeds_unsafe_actions(dialogue: Dialogue, instrument: Instrument) -> Bool {
  every entry in dialogue.backlog.waiting() {
    if entry.command.task is :run(waiting) and waiting.safe_to_repeat {
      every _, action in instrument.actions { action.code != waiting.code or action.safe_to_repeat }
    }
  }
}

// Whether an action was queued with every setting that the site file now says its code depends on.
spec fn has_dependencies(queued: Action, instrument: Instrument) -> Bool {
  every _, action in instrument.actions {
    action.code != queued.code or every name, code in instrument.settings {
      queued.depends_on.has(code) or (action.depends_on is some(names) and not names.has(name))
    }
  }
}

pub spec fn heeds_dependencies(dialogue: Dialogue, instrument: Instrument) -> Bool {
  every entry in dialogue.backlog.waiting() {
    if entry.command.task is :run(waiting) and entry.withdrawal is none {
      has_dependencies(waiting, instrument)
    }
  }
}

// Brings a dialogue into line with the site file at the start of a run. `now_ms` is by the
// LimitClock.
pub fn apply(
  edit dialogue: Dialogue,
  instrument: Instrument,
  ledger: Ledger,
  now_ms: Int,
  edit reports: List<Report>,
) {
  claim heeds_unsafe_actions(dialogue, instrument) and heeds_dependencies(dialogue, instrument)
  claim dialogue.past().covers(old dialogue.past())
  claim dialogue.past().heeds_new_codes(old dialogue.past(), instrument.settings)

  dialogue.mark_unsafe(instrument.unsafe_codes(), edit reports)
  changed_codes = dialogue.adopt_codes(instrument.settings)

  // The first withdrawal gives the reason, and a limit that ran out during the stop came first.
  _ = dialogue.sweep(:time(now_ms), edit reports)
  outdated = outdated_actions(dialogue, instrument, ledger, changed_codes)
  _ = dialogue.sweep(:site_change(outdated), edit reports)
}

// An action as the site file has it now, with the codes of the settings that it depends on.
data ListedAction { name: Text, code: u8, depends_on: List<u8> }

// Returns the ids of the waiting actions that have gained a dependency, or that depend on one of
// the changed codes.
fn outdated_actions(
  dialogue: Dialogue,
  instrument: Instrument,
  ledger: Ledger,
  changed_codes: Set<u8>,
) -> Set<Text> {
  claim every entry in dialogue.backlog.waiting() {
    if entry.command.task is :run(waiting) {
      has_dependencies(waiting, instrument) or result.has(entry.command.id)
    }
  }

  listed_actions = instrument.actions.map((name, action) => ListedAction {
    name,
    code: action.code,
    depends_on: instrument.dependencies(action),
  })

  var ids = Set<Text>()
  for entry in dialogue.backlog.entries {
    :run(action) = entry.command.task else continue

    // Its name says what was meant, and its code what would run. Either may have been corrected.
    name = ledger.action_name(entry.command.id)
    has_gained = listed_actions.any(listed => {
      (listed.code == action.code or name == listed.name)
        and listed.depends_on != action.depends_on  // This is far quicker than the next test.
        and listed.depends_on.any(setting => not action.depends_on.has(setting))
    })

    if has_gained or changed_codes.any(setting => action.depends_on.has(setting)) {
      ids.add(entry.command.id)
    }
  }

  ids
}
