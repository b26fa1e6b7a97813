// Which records a listing or a copy has.

import ./records { Record }

pub type Kind = public | sealed | both

pub data Selection { kind: Kind, prefix: List<u8> }

pub fn Selection.has(self, record: Record) -> Bool {
  is_of_kind = match @kind {
    :public => not record.is_sealed
    :sealed => record.is_sealed
    :both => true
  }

  is_of_kind and record.key.starts_with(@prefix)
}
