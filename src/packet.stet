// What devices send each other to sync.
import ./basics { Count, DeviceName }
import ./save { Save }

// Counts the changes to one device's disk.
pub type Revision = Count

pub type Message = offer(Revision, Frozen<Save>) | confirm(Revision)
pub data Packet { from: DeviceName, to: DeviceName, message: Message }
