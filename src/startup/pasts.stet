// What each instrument keeps from earlier runs, whatever its name and address were then.
import ../site { Site }
import ../snapshot { SavedInstrument }

// What still counts against an instrument once its commands have finished.
pub data Past {
  spent_mj: Int = 0,
  failed_settings: Set<u8> = Set(),
  missing_settings: Set<u8> = Set(),
  codes: Set<(Text, u8)> = Set(),
}

// Whether all that counts in the other past counts in this one too.
pub spec fn Past.covers(self, other: Past) -> Bool {
  @spent_mj >= other.spent_mj
    and (every setting in other.failed_settings { @failed_settings.has(setting) })
    and (every setting in other.missing_settings { @missing_settings.has(setting) })
}

pub spec fn Past.has_codes_of(self, other: Past) -> Bool {
  every pair in other.codes { @codes.has(pair) }
}

// Whether each of these settings is missing that had another code in the earlier past.
pub spec fn Past.heeds_new_codes(self, earlier: Past, settings: Map<Text, u8>) -> Bool {
  every pair in earlier.codes {
    if settings.get(pair.0) is some(code) and code != pair.1 { @missing_settings.has(code) }
  }
}

pub fn Past.add(edit self, other: Past) {
  require @spent_mj >= 0 and other.spent_mj >= 0
  claim @covers(old self) and @covers(other)
  claim @has_codes_of(old self) and @has_codes_of(other)

  @spent_mj += other.spent_mj
  @failed_settings.add_all(other.failed_settings)
  @missing_settings.add_all(other.missing_settings)
  @codes.add_all(other.codes)
}

// An address has several names if it was renamed under a version that kept their pasts apart.
pub fn pasts_by_address(instruments: Map<Text, SavedInstrument>) -> Map<u8, Past> {
  claim every _, saved in instruments {
    result.get(saved.address) is some(past)
      and past.covers(saved.dialogue.past())
      and past.has_codes_of(saved.dialogue.past())
  }

  var pasts = Map<u8, Past>()
  for _, saved in instruments {
    pasts.get_or_insert(saved.address, Past {}).add(saved.dialogue.past())
  }

  pasts
}

// Returns the values that an instrument is still known to have. A wrong one would spoil its
// actions, so there are none unless it has kept its address, and either kept its name or plainly
// been renamed.
pub fn values_kept(site: Site, saved: Map<Text, SavedInstrument>, name: Str) -> Map<u8, i32> {
  for old_name, earlier in saved {
    if earlier.address != site.instruments[name].address { continue }
    is_renamed = not site.instruments.has(old_name) and not saved.has(name)
    if old_name == name or is_renamed { return earlier.known_values() }
  }

  Map()
}
