# Protocol
This is what the modem and the instruments' firmware have to do.

## Frames
Numbers are big-endian. A frame is for one instrument, and has one or more items.

| Bytes | Field |
|-|-|
| 1 | The instrument's address |
| 4 | The frame's number. A reply repeats its request's. Each request to an instrument has a new one, even a retry. They aren't in order, since each run of the worker starts at random |
| 6 each, or 5 in a reply | The items |
| 4 | The CRC-32 of all that comes before it |

| A request's item | Byte 0 | Byte 1 | Bytes 2 to 5 |
|-|-|-|-|
| Change a setting | 0x01 | The setting's code | The value, signed |
| Run an action that's safe to repeat | 0x02 | The action's code | Its argument, signed |
| Run an action that isn't | 0x03 | The action's code | Its argument, signed |
| Status query | 0x04 | 0 | The number of the frame that held such an action |

| A reply's item | Byte 0 | Bytes 1 to 4 |
|-|-|-|
| Done | 0x81 | An action's result, signed, or 0 for a setting |
| Refused, with no effect | 0x82 | The instrument's error code, signed |
| Not run (only to a query) | 0x83 | 0 |
| Forgotten (only to a query) | 0x84 | 0 |

## Instruments
- An instrument ignores a damaged frame, and starts its reply a fixed *turnaround* after a good one ends.
- It **ignores a frame whose number is that of the last frame that it accepted**, and sends no reply, since that's an echo.
- It carries out the items in order, answers each, and **stops at the first that it refuses**.
- It remembers the frame number and the answer of its latest 0x03 item. It gives that answer to a query for that number, and "not run" to a query for any other.
- If it may have lost that memory, as after a reset, it answers "forgotten" until it next gets a 0x03 item.
- Its **settings have to survive a reset**, since the worker won't send them again.

## The modem
The worker connects to the modem by TCP. Each line holds one frame, in hex.

- `TX 07000001…` tells the modem to transmit that frame at once. It takes `preamble_ms`, and then the time for its bits at `bits_per_second`.
- `RX 07000001…` says that the modem has just finished receiving that frame. The worker skips any other line.

The link may delay a line by up to half of `guard_ms`, in each direction.
