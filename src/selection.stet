// Which records a listing or a copy has.

import ./records { Record }

pub data Selection { prefix: List<u8> = [] }

pub fn Selection.has(self, record: Record) -> Bool { record.key.starts_with(@prefix) }
