// Which waiting actions a corrected site file rules out.
import ./dialogue { Dialogue }
import ./ledger { Ledger }
import ./site { Instrument }

// What the site file says that an action depends on.
data Needs { name: Text, code: u8, settings: List<u8> }

// Returns the ids of the waiting actions that have gained a dependency, or that depend on a setting
// whose code has changed. The dialogue mustn't have adopted the new codes yet.
pub fn outdated_actions(dialogue: Dialogue, instrument: Instrument, ledger: Ledger) -> Set<Text> {
  changed = changed_codes(dialogue.codes, instrument.settings)
  all_needs = instrument.actions.map((name, action) => Needs {
    name,
    code: action.code,
    settings: instrument.dependencies(action),
  })

  var ids = Set<Text>()
  for entry in dialogue.backlog.entries {
    :run(action) = entry.command.task else continue

    // Its name says what was meant, and its code what would run. Either may have been corrected.
    name = ledger.action_name(entry.command.id)
    has_gained = all_needs.any(needs => {
      (needs.code == action.code or name == needs.name)
        and needs.settings != action.depends_on  // This is far quicker than the next test.
        and needs.settings.any(setting => not action.depends_on.has(setting))
    })

    if has_gained or changed.any(setting => action.depends_on.has(setting)) {
      ids.add(entry.command.id)
    }
  }

  ids
}

// Returns the codes that a setting has just moved from or to.
fn changed_codes(earlier: Set<(Text, u8)>, settings: Map<Text, u8>) -> Set<u8> {
  var changed = Set<u8>()
  for (name, last) in earlier {
    code = settings.get(name) else continue
    if code == last { continue }
    changed.add(code)

    // While this name was out of the site file, another may have settled at its code.
    is_kept = settings.any((other, kept) => kept == last and earlier.has((copy other, last)))
    if not is_kept { changed.add(last) }
  }

  changed
}
