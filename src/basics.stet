// Small types that the whole program uses.

pub type DeviceName = Text
pub type Count = Int where it >= 0
