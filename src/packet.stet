// What devices send each other to sync.
import ./save { Save }
import ./tally { Count, DeviceName }

// Counts the changes to one device's disk.
pub type Revision = Count

pub type Message = offer(Revision, Frozen<Save>) | confirm(Revision)
pub data Packet { from: DeviceName, to: DeviceName, message: Message }
