// What a kit's firmware does. The service and the kits have to agree on all of this.
import codec
import server/store

// The key that the factory puts in one kit. It's private, so no other module can print or send it.
pub type Secret { key: List<u8> } where 16 <= key.size <= 64
pub Secret is store.Row
Secret is Equal

pub fn Secret.from_hex(hex: Str) -> Secret? {
  key = try codec.from_hex(hex)
  if 16 <= key.size <= 64 { Secret { key } } else { none }
}
