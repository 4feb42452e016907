{
  "modem": { "bits_per_second": 2400, "preamble_ms": 100 },
  "instruments": {
    "probe": {
      "address": 1,
      "range_m": 600,
      "turnaround_ms": 200,
      "battery": { "allowance_mj": 500000, "wake_mj": 300, "reply_byte_mj": 40 },
      "settings": { "gain": 1, "interval": 2 },
      "actions": {
        "sample": { "code": 1, "safe_to_repeat": true, "depends_on": ["gain"] }
      }
    },
    "lander": {
      "address": 2,
      "range_m": 3000,
      "turnaround_ms": 200,
      "battery": { "allowance_mj": 500000, "wake_mj": 300, "reply_byte_mj": 90 },
      "settings": { "delay": 1 },
      "actions": {
        "voltage": { "code": 1, "safe_to_repeat": true, "depends_on": [] },
        "drop_weight": { "code": 2 }
      }
    }
  }
}
