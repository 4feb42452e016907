// Sample data that the other tests share.
import json
import ./site { Site }

pub const site_json: [u8] = embed "../demo/site.json"

pub fn demo_site() -> Site { json.decode_strict<Site>(site_json) }
