// The encodings that a scan is recognized in, so that it isn't written over. Only UTF-8 is packed.

pub type Encoding = utf8 | utf16_little_endian | utf16_big_endian

pub fn Encoding.bytes(self, text: Str) -> List<u8> {
  if self is :utf8 { return copy text.bytes }
  var units = List<u16>(), bytes = List<u8>()
  units.extend_utf16(text)
  for unit in units {
    if self is :utf16_big_endian { bytes.put_be16(unit) } else { bytes.put_le16(unit) }
  }

  bytes
}
