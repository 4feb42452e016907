// Sample data that the other tests share.
import json
import ./commands { Action, Command }
import ./site { Site }

pub const site_json: [u8] = embed "../demo/site.json"
pub const demo_commands: [u8] = embed "../demo/commands.jsonl"

pub fn demo_site() -> Site { json.decode_strict<Site>(site_json) }

pub fn setting(id: Str, code: u8, value: i32) -> Command { Command { id, task: :set(code, value) } }

// Returns an action that's safe to repeat.
pub fn reading(id: Str, depends_on: [u8] = []) -> Command {
  Command { id, task: :run(Action { code: 1, argument: 0, safe_to_repeat: true, depends_on }) }
}

// Returns an action that isn't.
pub fn release(id: Str, depends_on: [u8] = []) -> Command {
  Command { id, task: :run(Action { code: 2, argument: 0, safe_to_repeat: false, depends_on }) }
}

pub fn hurried(command: Command) -> Command { Command { ..command, is_urgent: true } }

pub fn unless_known(command: Command) -> Command { Command { ..command, if_changed: true } }

pub fn action_line(id: Str, instrument: Str, action: Str) -> Text {
  json.object().put("id", id).put("instrument", instrument).put("run", action).finish()
}

// `value` is JSON.
pub fn setting_line(id: Str, instrument: Str, setting: Str, value: Str) -> Text {
  line = json.object().put("id", id).put("instrument", instrument).put("set", setting)
  line.raw("value", value).finish()
}

// These are lines for the demo's probe and lander.
pub fn gain(id: Str, value: Str) -> Text { setting_line(id, "probe", "gain", value) }
pub fn interval(id: Str, value: Str) -> Text { setting_line(id, "probe", "interval", value) }
pub fn sample(id: Str) -> Text { action_line(id, "probe", "sample") }
pub fn delay(id: Str, value: Str) -> Text { setting_line(id, "lander", "delay", value) }
pub fn voltage(id: Str) -> Text { action_line(id, "lander", "voltage") }
pub fn drop_weight(id: Str) -> Text { action_line(id, "lander", "drop_weight") }

// Adds a field to a line. `value` is JSON.
pub fn with_field(line: Str, name: Str, value: Str) -> Text {
  "{line.trim_suffix("}")},{json.quote(name)}:{value}}"
}

pub fn cancel_line(id: Str) -> Text { json.object().put("cancel", id).finish() }

pub fn urgent(line: Str) -> Text { with_field(line, "urgent", "true") }
pub fn if_changed(line: Str) -> Text { with_field(line, "if_changed", "true") }
pub fn limited(line: Str, seconds: Int) -> Text { with_field(line, "expires_in_s", "{seconds}") }
